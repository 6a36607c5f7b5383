// These tests run the real main on a simulated machine.
import server/scenarios { CommandResult, run_command, start_command }

const stock = """
  grades defects
  certifications organic, fairtrade
  lot a: 100 kg from "Sítio A" certified fairtrade, organic graded 4% defects
  lot b: 50 kg from "Fazenda B" certified organic
  lot c: 10 kg from "C"
  silo s: fifo holding c
  """

const work = """
  bad, good = sort(blend(a, b), defects)
  waste("defects", bad)
  sacks, leftover = bag(good, 60 kg)
  ship("Hamburg", sacks)
  """

const through_silos = """
  lot mouldy: 1 g from "M"
  lot early: 9999 g from "E"
  lot late: 5 kg from "L"
  silo tank: mixing holding mouldy, early
  sacks, none = bag(draw(tank, 100%), 2500 g)
  first, kept = pick(sacks, 1)
  ship("Oslo", first, none)
  fill(tank, late)
  ship("Kyoto", draw(tank, 1 kg))
  """

const procedures: [u8] = embed "../examples/procedures.coffee"
const monday: [u8] = embed "../examples/monday.coffee"

fn recall_of(arguments: Str) -> Text {
  (_, some(recall)) = run_command(arguments).stdout.cut_text("\nRecall of ") else return "nothing"
  recall
}

fn with_files(scene: fn()) {
  files: List<(Str, [u8])> = [
    ("stock", stock.bytes),
    ("work", work.bytes),
    ("again", "\u{feff}# Saved on Windows\r\nship(\"Oslo\", good)\r\n".bytes),
    ("greedy", "x = draw(s, 11 kg)".bytes),
    ("silos", through_silos.bytes),
    ("procedures", procedures),
    ("monday", monday),
    ("empty", "".bytes),
  ]
  scenarios.run(main, autostart: false, files: files, scene)
}

test "the report gives each shipment's origins, the waste, the stock and the balance"
    with scenarios {
  with_files(() => {
    expect run_command("stock work") == CommandResult {
      stdout: """
        Shipment 1 to Hamburg
          120 000 g in 2 bags (lots 8-9), certified organic
            a  Sítio A    78 904 g  65.75%
            b  Fazenda B  41 096 g  34.25%

        Waste: defects
          4 000 g loose (lot 6), certified organic
            a  Sítio A  4 000 g  100.00%

        Stock: leftover
          26 000 g loose (lot 10), certified organic
            a  Sítio A    17 096 g  65.75%
            b  Fazenda B   8 904 g  34.25%

        Silo: s (empties oldest first)
          10 000 g loose (lot 4), uncertified
            c  C  10 000 g  100.00%

        Balance
          origin    opening    shipped    waste     stock
          a       100 000 g   78 904 g  4 000 g  17 096 g
          b        50 000 g   41 096 g      0 g   8 904 g
          c        10 000 g        0 g      0 g  10 000 g
          (all)   160 000 g  120 000 g  4 000 g  36 000 g

        """,
    }
  })
}

test "--bags gives each bag's own origins" with scenarios {
  with_files(() => {
    expect run_command("stock work --bags").stdout.contains("""
        60 000 g in 1 bag (lot 8), certified organic: a 39 452 g, b 20 548 g
        60 000 g in 1 bag (lot 9), certified organic: a 39 452 g, b 20 548 g
      """)
  })
}

test "a mistake is shown where it is, and there's no report" with scenarios {
  with_files(() => {
    expect run_command("stock work again") == CommandResult {
      exit_code: 1,
      stderr: """
        again:2:14: error: `good` has been consumed, and can't be used again
            ship("Oslo", good)
                         ^
        work:3:23: note: it was consumed here
            sacks, leftover = bag(good, 60 kg)
                                  ^

        """,
    }

    expect run_command("stock work greedy") == CommandResult {
      exit_code: 1,
      stderr: """
        greedy:1:5: error: this needs 11 000 g, but silo `s` has only 10 000 g
            x = draw(s, 11 kg)
                ^

        """,
    }
  })
}

test "an empty program balances, and a bad command exits with 2" with scenarios {
  with_files(() => {
    expect run_command("empty").stdout.ends_with("(all)       0 g      0 g    0 g    0 g\n")
    expect run_command("x")
      == CommandResult { exit_code: 2, stderr: "coffee: \"x\": no such file or folder\n" }
    expect run_command("").exit_code == 2
    expect run_command("--help").stdout.contains("usage")
  })
}

test "a reader that goes away ends the tool with 141" with scenarios {
  with_files(() => {
    process = start_command("stock")
    process.close_output()
    expect process.wait_for_exit(1m) == 141
  })
}

test "a recall lists what a lot touched, however little, and nothing else" with scenarios {
  with_files(() => {
    expect recall_of("silos --faulty mouldy") == """
      mouldy
        1 g loose (lot 1), uncertified
          mouldy  M  1 g  100.00%
        Shipment 1 to Oslo
          2 500 g in 1 bag (lot 6), uncertified
          has been in contact with mouldy, but has 0 g of it
        Stock: kept
          7 500 g in 3 bags (lots 7-9), uncertified
          has 1 g of mouldy
        Silos that it has been in: tank
        Used up on the way: 3 lots, including mouldy

      """
  })
}

test "a blend or a single bag can be the faulty lot" with scenarios {
  with_files(() => {
    expect recall_of("stock work --faulty good") == """
      good
        146 000 g loose (lot 7), certified organic
          a  Sítio A    96 000 g  65.75%
          b  Fazenda B  50 000 g  34.25%
        Shipment 1 to Hamburg
          120 000 g in 2 bags (lots 8-9), certified organic
        Stock: leftover
          26 000 g loose (lot 10), certified organic
        Used up on the way: 1 lot, including good

      """
    expect recall_of("silos --faulty 9 --faulty none") == """
      lot 9
        2 500 g in 1 bag (lot 9), uncertified
          early  E  2 500 g  100.00%
        Stock: kept
          2 500 g in 1 bag (lot 9), uncertified

      Recall of none
        empty, so it touched nothing

      """
  })
}

test "an unknown faulty lot is an error, and not an empty recall" with scenarios {
  lot = each("mouldi", "tank", "0", "15")
  with_files(() => {
    expect run_command("silos --faulty {lot}") == CommandResult {
      exit_code: 2,
      stderr: "coffee: --faulty {lot}: no lot has that number, or had that name outside a procedure\n",
    }
  })
}

test "the example's faulty lot reaches only the last shipment" with scenarios {
  with_files(() => {
    recall = recall_of("procedures monday --faulty cerrado")
    expect recall.contains("Shipment 3 to Kobe") and recall.contains("has 672 000 g of cerrado")
    expect recall.count("Shipment") == 1
  })
}
