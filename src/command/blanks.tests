// Results that are given to `_`.
import server/scenarios { CommandResult }
import ../main { mistake_in, recalls_in, run_program }

const exact_draws = """
  lot a: 300 kg from "A"
  lot b: 100 kg from "B"
  silo tower: mixing holding a, b
  day 2027-01-11
  sacks, _ = bag(draw(tower, 120 kg), 60 kg)
  ship("Kobe", sacks)
  day 2027-01-12
  sacks, _ = bag(draw(tower, 60 kg), 60 kg)
  ship("Oslo", sacks)
  """

const two_bags = """
  lot a: 120 kg from "A"
  sacks, _ = bag(a, 60 kg)
  ship("Kobe", sacks)
  """

test "an empty leftover can go to `_` every day, and still takes its number" with scenarios {
  report = """
    Shipment 1 to Kobe on 2027-01-11
      120 000 g in 2 bags (lots 7-8), uncertified
        a  A  90 000 g  75.00%
        b  B  30 000 g  25.00%

    Shipment 2 to Oslo on 2027-01-12
      60 000 g in 1 bag (lot 13), uncertified
        a  A  45 000 g  75.00%
        b  B  15 000 g  25.00%

    Silo: tower (mixes completely)
      220 000 g loose (lot 11), uncertified
        a  A  165 000 g  75.00%
        b  B   55 000 g  25.00%

    Balance
      origin    opening  received    shipped  waste      stock
      a       300 000 g       0 g  135 000 g    0 g  165 000 g
      b       100 000 g       0 g   45 000 g    0 g   55 000 g
      (all)   400 000 g       0 g  180 000 g    0 g  220 000 g

    """
  expect run_program(exact_draws) == CommandResult { stdout: report }
}

test "neither a day's report nor a recall mentions `_`" with scenarios {
  report = """
    Day 2027-01-12

    Shipment 2 to Oslo on 2027-01-12
      60 000 g in 1 bag (lot 13), uncertified
        a  A  45 000 g  75.00%
        b  B  15 000 g  25.00%

    Silo: tower (mixes completely)
      220 000 g loose (lot 11), uncertified
        a  A  165 000 g  75.00%
        b  B   55 000 g  25.00%

    Balance
      origin    opening  received   shipped  waste      stock
      a       210 000 g       0 g  45 000 g    0 g  165 000 g
      b        70 000 g       0 g  15 000 g    0 g   55 000 g
      (all)   280 000 g       0 g  60 000 g    0 g  220 000 g

    Recall of b
      100 000 g loose (lot 2), uncertified
        b  B  100 000 g  100.00%
      Shipment 1 to Kobe on 2027-01-11
        120 000 g in 2 bags (lots 7-8), uncertified
        has 30 000 g of b
      Shipment 2 to Oslo on 2027-01-12
        60 000 g in 1 bag (lot 13), uncertified
        has 15 000 g of b
      Silo: tower (mixes completely)
        220 000 g loose (lot 11), uncertified
        has 55 000 g of b
      Silos that it has been in: tower
      Used up on the way: 7 lots, including b

    """
  expect run_program(exact_draws, "--day 2027-01-12 --faulty b") == CommandResult { stdout: report }
}

test "`_` works in a procedure, an if and a repeat" with scenarios {
  program = """
    grades defects
    certifications organic
    lot a: 250 kg from "A" certified organic
    silo bin: fifo holding a
    procedure pack(raw: lot) -> bags \{
      _, good = sort(raw, defects)
      sacks, _ = bag(good, 60 kg)
      return sacks
    }
    repeat 2 \{
      sacks = pack(draw(bin, 120 kg))
      if is_certified(sacks, organic) \{
        order, _ = pick(sacks, 2)
        ship("Kobe", order)
      } else \{
        ship("Oslo", sacks)
      }
    }
    """
  report = """
    Shipment 1 to Kobe
      120 000 g in 2 bags (lots 8-9), certified organic
        a  A  120 000 g  100.00%

    Shipment 2 to Kobe
      120 000 g in 2 bags (lots 16-17), certified organic
        a  A  120 000 g  100.00%

    Silo: bin (empties oldest first)
      10 000 g loose (lot 12), certified organic
        a  A  10 000 g  100.00%

    Balance
      origin    opening    shipped  waste     stock
      a       250 000 g  240 000 g    0 g  10 000 g
      (all)   250 000 g  240 000 g    0 g  10 000 g

    """
  expect run_program(program) == CommandResult { stdout: report }
}

test "`_` takes a procedure's results of any type, and `_spare` is a name" with scenarios {
  program = """
    lot a: 120 kg from "A"
    lot b: 5 kg from "B"
    procedure pack(raw: lot) -> weight, bags, lot \{
      before = weight(raw)
      sacks, rest = bag(raw, 60 kg)
      return before, sacks, rest
    }
    _, sacks, _ = pack(a)
    _ = weight(sacks)
    ship("Kobe", sacks)
    _spare, _ = split(b, 100%)
    """
  report = """
    Shipment 1 to Kobe
      120 000 g in 2 bags (lots 3-4), uncertified
        a  A  120 000 g  100.00%

    Stock: _spare
      5 000 g loose (lot 6), uncertified
        b  B  5 000 g  100.00%

    Balance
      origin    opening    shipped  waste    stock
      a       120 000 g  120 000 g    0 g      0 g
      b         5 000 g        0 g    0 g  5 000 g
      (all)   125 000 g  120 000 g    0 g  5 000 g

    """
  expect run_program(program) == CommandResult { stdout: report }
}

test "`_` is no value and no declared name, and counts as one result" with scenarios {
  not_a_name = "error: `_` isn't a name, and can only stand to the left of `=`"
  (program, first_line) = each(
    ("{two_bags}\nwaste(\"sweepings\", _)", "a.coffee:4:20: {not_a_name}"),
    ("lot a: 120 kg from \"A\"\nlot _: 5 kg from \"B\"", "a.coffee:2:5: {not_a_name}"),
    (
      two_bags.replace("_", "_, _"),
      "a.coffee:2:15: error: this gives bags and a lot, so it needs 2 names and has 3",
    ),
  )
  expect mistake_in(run_program(program)) == first_line
}

test "`_` can't be recalled, and its lot's number stands for an empty lot" with scenarios {
  expect run_program(two_bags, "--faulty _") == CommandResult {
    exit_code: 2,
    stderr: "coffee: --faulty _: no lot has that number, or had that name outside a procedure\n",
  }

  expect recalls_in(run_program(two_bags, "--faulty 4"))
    == "lot 4\n  empty, so it touched nothing\n"
}

test "a leftover that weighs something can't disappear into `_`" with scenarios {
  expect mistake_in(run_program(two_bags.replace("120 kg", "130 kg")))
    == "a.coffee:2:8: error: 10 000 g of coffee would disappear into `_`: give it a name, then keep it, ship it, waste it or put it in a silo"
}
