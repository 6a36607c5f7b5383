// The report of a whole program.
import server/scenarios { CommandResult }
import ../fixtures { stock, work }
import ../main { run_files, run_program }

test "the report gives each shipment's origins, the waste, the stock and the balance"
    with scenarios {
  expect run_files([stock, work]) == CommandResult {
    stdout: """
      Shipment 1 to Hamburg
        120 000 g in 2 bags (lots 8-9), certified organic
          a  Sítio A    78 904 g  65.75%
          b  Fazenda B  41 096 g  34.25%

      Waste: defects
        4 000 g loose (lot 6), certified organic
          a  Sítio A  4 000 g  100.00%

      Stock: leftover
        26 000 g loose (lot 10), certified organic
          a  Sítio A    17 096 g  65.75%
          b  Fazenda B   8 904 g  34.25%

      Silo: s (empties oldest first)
        10 000 g loose (lot 4), uncertified
          c  C  10 000 g  100.00%

      Balance
        origin    opening    shipped    waste     stock
        a       100 000 g   78 904 g  4 000 g  17 096 g
        b        50 000 g   41 096 g      0 g   8 904 g
        c        10 000 g        0 g      0 g  10 000 g
        (all)   160 000 g  120 000 g  4 000 g  36 000 g

      """,
  }
}

test "an empty program balances" with scenarios {
  expect run_program("").stdout.ends_with("(all)       0 g      0 g    0 g    0 g\n")
}

test "a lot that's declared below some work is still opening stock, and is numbered first"
    with scenarios {
  program = """
    lot a: 100 kg from "A"
    x, y = split(a, 40 kg)
    repeat 1 \{ tower = 5 kg }
    lot b: 60 kg from "B"
    silo tower: fifo holding b, y
    ship("Kobe", draw(tower, 90 kg))
    """
  report = """
    Shipment 1 to Kobe
      90 000 g loose (lot 9), uncertified
        a  A  30 000 g  33.33%
        b  B  60 000 g  66.67%

    Stock: x
      40 000 g loose (lot 3), uncertified
        a  A  40 000 g  100.00%

    Silo: tower (empties oldest first)
      30 000 g loose (lot 8), uncertified
        a  A  30 000 g  100.00%

    Balance
      origin    opening   shipped  waste     stock
      a       100 000 g  30 000 g    0 g  70 000 g
      b        60 000 g  60 000 g    0 g       0 g
      (all)   160 000 g  90 000 g    0 g  70 000 g

    """
  expect run_program(program) == CommandResult { stdout: report }
}

test "a shipment of bags and loose lots has just the certifications that they all have"
    with scenarios {
  program = """
    certifications organic, fairtrade
    lot a: 130 kg from "A" certified fairtrade, organic
    lot b: 20 kg from "B" certified organic
    sacks, rest = bag(a, 60 kg)
    if weight(rest) > weight(b) - 10 kg \{
      ship("Oslo", sacks, rest, b)
    } else if weight(rest) + weight(b) == 30 kg \{
      ship("Kobe", sacks, rest, b)
    } else \{
      waste("unsold", sacks, rest, b)
    }
    """
  report = """
    Shipment 1 to Kobe
      150 000 g in 2 bags and loose (lots 2-5), certified organic
        a  A  130 000 g  86.67%
        b  B   20 000 g  13.33%
      60 000 g in 1 bag (lot 3), certified organic + fairtrade: a 60 000 g
      60 000 g in 1 bag (lot 4), certified organic + fairtrade: a 60 000 g
      10 000 g loose (lot 5), certified organic + fairtrade: a 10 000 g
      20 000 g loose (lot 2), certified organic: b 20 000 g

    Balance
      origin    opening    shipped  waste  stock
      a       130 000 g  130 000 g    0 g    0 g
      b        20 000 g   20 000 g    0 g    0 g
      (all)   150 000 g  150 000 g    0 g    0 g

    """
  expect run_program(program, "--bags") == CommandResult { stdout: report }
}

test "counts of bags and lots are grouped with spaces, and lot numbers aren't grouped"
    with scenarios {
  program = """
    lot a: 1250 kg from "A"
    sacks, _ = bag(a, 250 g)
    opened, sold = pick(sacks, 1000)
    ship("Kobe", sold)
    loose = blend(opened)
    """
  report = """
    Shipment 1 to Kobe
      1 000 000 g in 4 000 bags (lots 1002-5001), uncertified
        a  A  1 000 000 g  100.00%

    Stock: loose
      250 000 g loose (lot 5003), uncertified
        a  A  250 000 g  100.00%

    Balance
      origin      opening      shipped  waste      stock
      a       1 250 000 g  1 000 000 g    0 g  250 000 g
      (all)   1 250 000 g  1 000 000 g    0 g  250 000 g

    Recall of a
      1 250 000 g loose (lot 1), uncertified
        a  A  1 250 000 g  100.00%
      Shipment 1 to Kobe
        1 000 000 g in 4 000 bags (lots 1002-5001), uncertified
        has 1 000 000 g of a
      Stock: loose
        250 000 g loose (lot 5003), uncertified
        has 250 000 g of a
      Used up on the way: 1 001 lots, including a, sacks, opened

    """
  expect run_program(program, "--faulty a") == CommandResult { stdout: report }
}
