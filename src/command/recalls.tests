// What `--faulty` prints.
import server/scenarios { CommandResult }
import ../fixtures { stock, work }
import ../main { recalls_in, run_files, run_program }
import ../source { Source }

const through_silos = Source {
  name: "silos",
  text: """
    lot mouldy: 1 g from "M"
    lot early: 9999 g from "E"
    lot late: 5 kg from "L"
    silo tank: mixing holding mouldy, early
    sacks, none = bag(draw(tank, 100%), 2500 g)
    first, kept = pick(sacks, 1)
    ship("Oslo", first, none)
    fill(tank, late)
    ship("Kyoto", draw(tank, 1 kg))
    """,
}

test "a recall lists what a lot touched, however little, and nothing else" with scenarios {
  expect recalls_in(run_files([through_silos], "--faulty mouldy")) == """
    mouldy
      1 g loose (lot 1), uncertified
        mouldy  M  1 g  100.00%
      Shipment 1 to Oslo
        2 500 g in 1 bag (lot 6), uncertified
        has been in contact with mouldy, but has 0 g of it
      Stock: kept
        7 500 g in 3 bags (lots 7-9), uncertified
        has 1 g of mouldy
      Silos that it has been in: tank
      Used up on the way: 3 lots, including mouldy

    """
}

test "a trace is shown as under 0.01%, and its recall finds the sample that got none of it"
    with scenarios {
  program = """
    lot trace: 1 g from "Trace"
    lot bulk: 59_999 g from "Bulk"
    sample, rest = split(blend(trace, bulk), 300 g)
    waste("cupping", sample)
    ship("Kobe", rest)
    """
  report = """
    Shipment 1 to Kobe
      59 700 g loose (lot 5), uncertified
        trace  Trace       1 g   <0.01%
        bulk   Bulk   59 699 g  >99.99%

    Waste: cupping
      300 g loose (lot 4), uncertified
        bulk  Bulk  300 g  100.00%

    Balance
      origin   opening   shipped  waste  stock
      trace        1 g       1 g    0 g    0 g
      bulk    59 999 g  59 699 g  300 g    0 g
      (all)   60 000 g  59 700 g  300 g    0 g

    Recall of trace
      1 g loose (lot 1), uncertified
        trace  Trace  1 g  100.00%
      Shipment 1 to Kobe
        59 700 g loose (lot 5), uncertified
        has 1 g of trace
      Waste: cupping
        300 g loose (lot 4), uncertified
        has been in contact with trace, but has 0 g of it
      Used up on the way: 2 lots, including trace

    """
  expect run_program(program, "--faulty trace") == CommandResult { stdout: report }
}

test "a blend or a single bag can be the faulty lot" with scenarios {
  expect recalls_in(run_files([stock, work], "--faulty good")) == """
    good
      146 000 g loose (lot 7), certified organic
        a  Sítio A    96 000 g  65.75%
        b  Fazenda B  50 000 g  34.25%
      Shipment 1 to Hamburg
        120 000 g in 2 bags (lots 8-9), certified organic
      Stock: leftover
        26 000 g loose (lot 10), certified organic
      Used up on the way: 1 lot, including good
      To find the rest of that coffee, recall its origins: a, b

    """
  expect recalls_in(run_files([through_silos], "--faulty 9 --faulty none")) == """
    lot 9
      2 500 g in 1 bag (lot 9), uncertified
        mouldy  M      1 g   0.04%
        early   E  2 499 g  99.96%
      Stock: kept
        2 500 g in 1 bag (lot 9), uncertified
      Silos that it has been in: tank
      To find the rest of that coffee, recall its origins: mouldy, early

    Recall of none
      empty, so it touched nothing

    """
}

test "an unknown faulty lot is an error, and not an empty recall" with scenarios {
  lot = each("mouldi", "tank", "0", "15")
  expect run_files([through_silos], "--faulty {lot}") == CommandResult {
    exit_code: 2,
    stderr: "coffee: --faulty {lot}: no lot has that number, or had that name outside a procedure\n",
  }
}

test "an opening lot's recall leaves out other coffee that once had its name" with scenarios {
  program = """
    lot cerrado: 600 kg from "Cerrado"
    silo tower: fifo holding cerrado
    repeat 1 \{
      sul = draw(tower, 60 kg)
      ship("Oslo", sul)
    }
    lot sul: 100 kg from "Sul de Minas"
    ship("Kobe", sul)
    """
  recall = """
    sul (named at a.coffee:4:3)
      60 000 g loose (lot 6), uncertified
        cerrado  Cerrado  60 000 g  100.00%
      Shipment 1 to Oslo
        60 000 g loose (lot 6), uncertified
      Silos that it has been in: tower
      To find the rest of that coffee, recall its origins: cerrado

    Recall of sul (named at a.coffee:7:5)
      100 000 g loose (lot 2), uncertified
        sul  Sul de Minas  100 000 g  100.00%
      Shipment 2 to Kobe
        100 000 g loose (lot 2), uncertified
        has 100 000 g of sul

    """
  expect recalls_in(run_program(program, "--faulty sul")) == recall
}

test "bags that get the same name twice aren't counted twice in a recall" with scenarios {
  program = """
    lot cerrado: 600 kg from "Cerrado"
    sacks, leftover = bag(cerrado, 60 kg)
    if weight(sacks) > 300 kg \{
      order, rest = pick(sacks, 2)
      ship("Oslo", order)
      kept = rest
    } else \{ kept = sacks }
    order, rest = pick(kept, 3)
    ship("Kobe", order)
    """
  recall = """
    rest (named at a.coffee:4:10)
      480 000 g in 8 bags (lots 4-11), uncertified
        cerrado  Cerrado  480 000 g  100.00%
      Shipment 2 to Kobe
        180 000 g in 3 bags (lots 4-6), uncertified
      Stock: rest
        300 000 g in 5 bags (lots 7-11), uncertified
      To find the rest of that coffee, recall its origins: cerrado

    Recall of rest (named at a.coffee:8:8)
      300 000 g in 5 bags (lots 7-11), uncertified
        cerrado  Cerrado  300 000 g  100.00%
      Stock: rest
        300 000 g in 5 bags (lots 7-11), uncertified
      To find the rest of that coffee, recall its origins: cerrado

    """
  expect recalls_in(run_program(program, "--faulty rest")) == recall
}

test "a name that's given on several days gets a recall for each" with scenarios {
  program = """
    day 2027-01-11
    lot cerrado: 60 kg from "Cerrado"
    order = blend(cerrado)
    ship("Oslo", order)
    day 2027-01-12
    lot sul: 60 kg from "Sul"
    order = sul
    ship("Kobe", order)
    """
  recall = """
    order (named at a.coffee:3:1)
      60 000 g loose (lot 2), uncertified
        cerrado  Cerrado  60 000 g  100.00%
      Shipment 1 to Oslo on 2027-01-11
        60 000 g loose (lot 2), uncertified
      To find the rest of that coffee, recall its origins: cerrado

    Recall of order (named at a.coffee:7:1)
      60 000 g loose (lot 3), uncertified
        sul  Sul  60 000 g  100.00%
      Shipment 2 to Kobe on 2027-01-12
        60 000 g loose (lot 3), uncertified
        has 60 000 g of sul

    """
  expect recalls_in(run_program(program, "--faulty order")) == recall
}

test "coffee that comes round again in a repeat isn't added to itself in a recall" with scenarios {
  program = """
    lot cerrado: 600 kg from "Cerrado"
    lot sul: 100 kg from "Sul"
    silo tank: mixing holding cerrado
    silo tower: fifo holding sul
    repeat 2 \{
      order, rest = split(draw(tank, 100%), 100 kg)
      ship("Oslo", order)
      fill(tank, rest, draw(tower, 100%))
    }
    """
  recall = """
    rest
      500 000 g loose (lot 7), uncertified
        cerrado  Cerrado  500 000 g  100.00%
      then, reusing some of that: 500 000 g loose (lot 12), uncertified
        cerrado  Cerrado  416 667 g  83.33%
        sul      Sul       83 333 g  16.67%
      Shipment 2 to Oslo
        100 000 g loose (lot 11), uncertified
      Silo: tank (mixes completely)
        500 000 g loose (lot 14), uncertified
      Silos that it has been in: tank, tower
      Used up on the way: 4 lots, including rest
      To find the rest of that coffee, recall its origins: cerrado, sul

    """
  expect recalls_in(run_program(program, "--faulty rest")) == recall
}

test "a name that's given in a repeat and again below it gets two recalls" with scenarios {
  program = """
    lot a: 400 kg from "A"
    silo tank: mixing holding a
    repeat 2 \{
      order, rest = split(draw(tank, 100%), 100 kg)
      ship("Oslo", order)
      fill(tank, rest)
    }
    rest = draw(tank, 50 kg)
    """
  report = """
    Shipment 1 to Oslo
      100 000 g loose (lot 4), uncertified
        a  A  100 000 g  100.00%

    Shipment 2 to Oslo
      100 000 g loose (lot 8), uncertified
        a  A  100 000 g  100.00%

    Stock: rest
      50 000 g loose (lot 13), uncertified
        a  A  50 000 g  100.00%

    Silo: tank (mixes completely)
      150 000 g loose (lot 12), uncertified
        a  A  150 000 g  100.00%

    Balance
      origin    opening    shipped  waste      stock
      a       400 000 g  200 000 g    0 g  200 000 g
      (all)   400 000 g  200 000 g    0 g  200 000 g

    Recall of rest (named at a.coffee:4:10)
      300 000 g loose (lot 5), uncertified
        a  A  300 000 g  100.00%
      then, reusing some of that: 200 000 g loose (lot 9), uncertified
        a  A  200 000 g  100.00%
      Shipment 2 to Oslo
        100 000 g loose (lot 8), uncertified
      Stock: rest
        50 000 g loose (lot 13), uncertified
      Silo: tank (mixes completely)
        150 000 g loose (lot 12), uncertified
      Silos that it has been in: tank
      Used up on the way: 6 lots, including rest
      To find the rest of that coffee, recall its origins: a

    Recall of rest (named at a.coffee:8:1)
      50 000 g loose (lot 13), uncertified
        a  A  50 000 g  100.00%
      Stock: rest
        50 000 g loose (lot 13), uncertified
      Silos that it has been in: tank
      To find the rest of that coffee, recall its origins: a

    """
  expect run_program(program, "--faulty rest") == CommandResult { stdout: report }
}

test "the heaviest stock can come round again, and still be recalled" with scenarios {
  program = """
    lot all: 9223372036854775807 g from "All"
    silo tank: mixing holding all
    repeat 2 \{
      aired = draw(tank, 100%)
      fill(tank, aired)
    }
    """
  recall = """
    aired
      9 223 372 036 854 775 807 g loose (lot 3), uncertified
        all  All  9 223 372 036 854 775 807 g  100.00%
      then, reusing some of that: 9 223 372 036 854 775 807 g loose (lot 5), uncertified
        all  All  9 223 372 036 854 775 807 g  100.00%
      Silo: tank (mixes completely)
        9 223 372 036 854 775 807 g loose (lot 6), uncertified
      Silos that it has been in: tank
      Used up on the way: 3 lots, including aired
      To find the rest of that coffee, recall its origins: all

    """
  expect recalls_in(run_program(program, "--faulty aired")) == recall
}

test "a bad sample's recall says which origin to recall next, and that finds the shipment"
    with scenarios {
  program = """
    lot a: 120300 g from "A"
    sample, rest = split(a, 300 g)
    waste("cupping", sample)
    ship("Kobe", rest)
    """
  report = """
    Shipment 1 to Kobe
      120 000 g loose (lot 3), uncertified
        a  A  120 000 g  100.00%

    Waste: cupping
      300 g loose (lot 2), uncertified
        a  A  300 g  100.00%

    Balance
      origin    opening    shipped  waste  stock
      a       120 300 g  120 000 g  300 g    0 g
      (all)   120 300 g  120 000 g  300 g    0 g

    Recall of sample
      300 g loose (lot 2), uncertified
        a  A  300 g  100.00%
      Waste: cupping
        300 g loose (lot 2), uncertified
      To find the rest of that coffee, recall its origins: a

    Recall of a
      120 300 g loose (lot 1), uncertified
        a  A  120 300 g  100.00%
      Shipment 1 to Kobe
        120 000 g loose (lot 3), uncertified
        has 120 000 g of a
      Waste: cupping
        300 g loose (lot 2), uncertified
        has 300 g of a
      Used up on the way: 1 lot, including a

    """
  expect run_program(program, "--faulty sample --faulty a") == CommandResult { stdout: report }
}

test "a recall names an origin that has rounded to 0 g, but not a lot that weighed nothing"
    with scenarios {
  program = """
    lot trace: 1 g from "Trace"
    lot nothing: 0 g from "N"
    lot bahia: 60 kg from "Bahia"
    sample, rest = split(blend(bahia, nothing, trace), 300 g)
    """
  recall = """
    sample
      300 g loose (lot 5), uncertified
        bahia  Bahia  300 g  100.00%
      Stock: sample
        300 g loose (lot 5), uncertified
      To find the rest of that coffee, recall its origins: trace, bahia

    """
  expect recalls_in(run_program(program, "--faulty sample")) == recall
}

test "a recall names each silo that the coffee came through, in the order declared" with scenarios {
  program = """
    lot sul: 60 kg from "Sul"
    lot bahia: 39999 g from "Bahia"
    lot trace: 1 g from "Trace"
    silo bin: fifo
    silo spare: mixing
    silo tower: mixing holding trace, bahia, sul
    fill(bin, draw(tower, 10 kg))
    x = draw(bin, 100%)
    ship("Kobe", x)
    """
  recall = """
    x
      10 000 g loose (lot 9), uncertified
        sul    Sul    6 000 g  60.00%
        bahia  Bahia  4 000 g  40.00%
      Shipment 1 to Kobe
        10 000 g loose (lot 9), uncertified
      Silos that it has been in: bin, tower
      To find the rest of that coffee, recall its origins: sul, bahia, trace

    """
  expect recalls_in(run_program(program, "--faulty x")) == recall
}

test "a blend's recall names the silo of an ingredient, but another ingredient's doesn't"
    with scenarios {
  program = """
    lot a: 100 kg from "A"
    lot b: 100 kg from "B"
    lot d: 10 kg from "D"
    silo bin: fifo holding a, b

    day 2027-01-11
    lot c: 30 kg from "C"
    nothing, kept = split(d, 0 g)
    sacks, _ = bag(blend(c, nothing, draw(bin, 90 kg)), 60 kg)
    ship("Kobe", sacks)
    """
  recalls = """
    sacks
      120 000 g in 2 bags (lots 13-14), uncertified
        a  A  90 000 g  75.00%
        c  C  30 000 g  25.00%
      Shipment 1 to Kobe on 2027-01-11
        120 000 g in 2 bags (lots 13-14), uncertified
      Silos that it has been in: bin
      To find the rest of that coffee, recall its origins: a, c

    Recall of c
      30 000 g loose (lot 6), uncertified
        c  C  30 000 g  100.00%
      Shipment 1 to Kobe on 2027-01-11
        120 000 g in 2 bags (lots 13-14), uncertified
        has 30 000 g of c
      Used up on the way: 2 lots, including c

    Recall of nothing
      empty, so it touched nothing

    """
  expect recalls_in(run_program(program, "--faulty sacks --faulty c --faulty nothing")) == recalls
}
