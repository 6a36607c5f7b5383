// These tests run the real main on a simulated machine.
import server/scenarios { CommandResult, run_command, start_command }

const stock = """
  grades defects
  certifications organic, fairtrade
  lot a: 100 kg from "Sítio A" certified fairtrade, organic graded 4% defects
  lot b: 50 kg from "Fazenda B" certified organic
  lot c: 10 kg from "C"
  silo s: fifo holding c
  """

const work = """
  bad, good = sort(blend(a, b), defects)
  waste("defects", bad)
  sacks, leftover = bag(good, 60 kg)
  ship("Hamburg", sacks)
  """

fn with_files(scene: fn()) {
  files: List<(Str, [u8])> = [
    ("stock", stock.bytes),
    ("work", work.bytes),
    ("again", "\u{feff}# Saved on Windows\r\nship(\"Oslo\", good)\r\n".bytes),
    ("greedy", "x = draw(s, 11 kg)".bytes),
    ("empty", "".bytes),
  ]
  scenarios.run(main, autostart: false, files: files, scene)
}

test "the report gives each shipment's origins, the waste, the stock and the balance"
    with scenarios {
  with_files(() => {
    expect run_command("stock work") == CommandResult {
      stdout: """
        Shipment 1 to Hamburg
          120 000 g in 2 bags (lots 8-9), certified organic
            a  Sítio A    78 904 g  65.75%
            b  Fazenda B  41 096 g  34.25%

        Waste: defects
          4 000 g loose (lot 6), certified organic
            a  Sítio A  4 000 g  100.00%

        Stock: leftover
          26 000 g loose (lot 10), certified organic
            a  Sítio A    17 096 g  65.75%
            b  Fazenda B   8 904 g  34.25%

        Silo: s (empties oldest first)
          10 000 g loose (lot 4), uncertified
            c  C  10 000 g  100.00%

        Balance
          origin    opening    shipped    waste     stock
          a       100 000 g   78 904 g  4 000 g  17 096 g
          b        50 000 g   41 096 g      0 g   8 904 g
          c        10 000 g        0 g      0 g  10 000 g
          (all)   160 000 g  120 000 g  4 000 g  36 000 g

        """,
    }
  })
}

test "--bags gives each bag's own origins" with scenarios {
  with_files(() => {
    expect run_command("stock work --bags").stdout.contains("""
        60 000 g in 1 bag (lot 8), certified organic: a 39 452 g, b 20 548 g
        60 000 g in 1 bag (lot 9), certified organic: a 39 452 g, b 20 548 g
      """)
  })
}

test "a mistake is shown where it is, and there's no report" with scenarios {
  with_files(() => {
    expect run_command("stock work again") == CommandResult {
      exit_code: 1,
      stderr: """
        again:2:14: error: `good` has been consumed, and can't be used again
            ship("Oslo", good)
                         ^
        work:3:23: note: it was consumed here
            sacks, leftover = bag(good, 60 kg)
                                  ^

        """,
    }

    expect run_command("stock work greedy") == CommandResult {
      exit_code: 1,
      stderr: """
        greedy:1:5: error: this needs 11 000 g, but silo `s` has only 10 000 g
            x = draw(s, 11 kg)
                ^

        """,
    }
  })
}

test "an empty program balances, and a bad command exits with 2" with scenarios {
  with_files(() => {
    expect run_command("empty").stdout.ends_with("(all)       0 g      0 g    0 g    0 g\n")
    expect run_command("x")
      == CommandResult { exit_code: 2, stderr: "coffee: \"x\": no such file or folder\n" }
    expect run_command("").exit_code == 2
    expect run_command("--help").stdout.contains("usage")
  })
}

test "a reader that goes away ends the tool with 141" with scenarios {
  with_files(() => {
    process = start_command("stock")
    process.close_output()
    expect process.wait_for_exit(1m) == 141
  })
}
