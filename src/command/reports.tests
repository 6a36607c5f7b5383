// The report of a whole program.
import server/scenarios { CommandResult }
import ../fixtures { stock, work }
import ../main { run_files, run_program }

test "the report gives each shipment's origins, the waste, the stock and the balance"
    with scenarios {
  expect run_files([stock, work]) == CommandResult {
    stdout: """
      Shipment 1 to Hamburg
        120 000 g in 2 bags (lots 8-9), certified organic
          a  Sítio A    78 904 g  65.75%
          b  Fazenda B  41 096 g  34.25%

      Waste: defects
        4 000 g loose (lot 6), certified organic
          a  Sítio A  4 000 g  100.00%

      Stock: leftover
        26 000 g loose (lot 10), certified organic
          a  Sítio A    17 096 g  65.75%
          b  Fazenda B   8 904 g  34.25%

      Silo: s (empties oldest first)
        10 000 g loose (lot 4), uncertified
          c  C  10 000 g  100.00%

      Balance
        origin    opening    shipped    waste     stock
        a       100 000 g   78 904 g  4 000 g  17 096 g
        b        50 000 g   41 096 g      0 g   8 904 g
        c        10 000 g        0 g      0 g  10 000 g
        (all)   160 000 g  120 000 g  4 000 g  36 000 g

      """,
  }
}

test "an empty program balances" with scenarios {
  expect run_program("").stdout.ends_with("(all)       0 g      0 g    0 g    0 g\n")
}

test "counts of bags and lots are grouped with spaces, and lot numbers aren't grouped"
    with scenarios {
  program = """
    lot a: 1250 kg from "A"
    sacks, _ = bag(a, 250 g)
    opened, sold = pick(sacks, 1000)
    ship("Kobe", sold)
    loose = blend(opened)
    """
  report = """
    Shipment 1 to Kobe
      1 000 000 g in 4 000 bags (lots 1002-5001), uncertified
        a  A  1 000 000 g  100.00%

    Stock: loose
      250 000 g loose (lot 5003), uncertified
        a  A  250 000 g  100.00%

    Balance
      origin      opening      shipped  waste      stock
      a       1 250 000 g  1 000 000 g    0 g  250 000 g
      (all)   1 250 000 g  1 000 000 g    0 g  250 000 g

    Recall of a
      1 250 000 g loose (lot 1), uncertified
        a  A  1 250 000 g  100.00%
      Shipment 1 to Kobe
        1 000 000 g in 4 000 bags (lots 1002-5001), uncertified
        has 1 000 000 g of a
      Stock: loose
        250 000 g loose (lot 5003), uncertified
        has 250 000 g of a
      Used up on the way: 1 001 lots, including a, sacks, opened

    """
  expect run_program(program, "--faulty a") == CommandResult { stdout: report }
}
