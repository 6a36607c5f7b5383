// Runs the real main on a simulated machine.
import server/scenarios { CommandResult, run_command, start_command }
import ./fixtures { stock, work }

fn on_machine(files: [Source], scene: fn()) {
  disk: List<(Str, [u8])> = files.map(source => (source.name[..], source.text.bytes))
  scenarios.run(main, autostart: false, files: disk, scene)
}

// Runs `coffee` on these files, in this order, with those options after them.
pub fn run_files(files: [Source], options: Str = "") -> CommandResult {
  var result = CommandResult {}
  on_machine(files, () => {
    result = run_command("{files.map(source => source.name).join(" ")} {options}")
  })

  result
}

// Runs it on one file, called a.coffee.
pub fn run_program(text: Str, options: Str = "") -> CommandResult {
  run_files([file("a.coffee", text)], options)
}

pub fn file(name: Str, text: Str) -> Source { Source { name, text } }

// The recalls that a successful command printed, from just after the first "Recall of ".
pub fn recalls_in(result: CommandResult) -> Text {
  expect result.exit_code == 0 and result.stderr == ""
  (_, some(recalls)) = result.stdout.cut_text("\nRecall of ") else return "nothing"
  recalls
}

// The first line that a command printed about a mistake in its program.
pub fn mistake_in(result: CommandResult) -> Text {
  expect result.exit_code == 1 and result.stdout == ""
  result.stderr.lines()[0]
}

const procedures: Str = embed "../examples/procedures.coffee"
const monday: Str = embed "../examples/monday.coffee"
const two_days: Str = embed "../examples/two_days.coffee"

test "the report gives each shipment's origins, the waste, the stock and the balance"
    with scenarios {
  expect run_files([stock, work]) == CommandResult {
    stdout: """
      Shipment 1 to Hamburg
        120 000 g in 2 bags (lots 8-9), certified organic
          a  Sítio A    78 904 g  65.75%
          b  Fazenda B  41 096 g  34.25%

      Waste: defects
        4 000 g loose (lot 6), certified organic
          a  Sítio A  4 000 g  100.00%

      Stock: leftover
        26 000 g loose (lot 10), certified organic
          a  Sítio A    17 096 g  65.75%
          b  Fazenda B   8 904 g  34.25%

      Silo: s (empties oldest first)
        10 000 g loose (lot 4), uncertified
          c  C  10 000 g  100.00%

      Balance
        origin    opening    shipped    waste     stock
        a       100 000 g   78 904 g  4 000 g  17 096 g
        b        50 000 g   41 096 g      0 g   8 904 g
        c        10 000 g        0 g      0 g  10 000 g
        (all)   160 000 g  120 000 g  4 000 g  36 000 g

      """,
  }
}

test "a mistake is shown where it is, and there's no report" with scenarios {
  again = file("again", "\u{feff}# Saved on Windows\r\nship(\"Oslo\", good)\r\n")
  expect run_files([stock, work, again]) == CommandResult {
    exit_code: 1,
    stderr: """
      again:2:14: error: `good` has been consumed, and can't be used again
          ship("Oslo", good)
                       ^
      work:3:23: note: it was consumed here
          sacks, leftover = bag(good, 60 kg)
                                ^

      """,
  }

  expect run_files([stock, work, file("greedy", "x = draw(s, 11 kg)")]) == CommandResult {
    exit_code: 1,
    stderr: """
      greedy:1:5: error: this needs 11 000 g, but silo `s` has only 10 000 g
          x = draw(s, 11 kg)
              ^

      """,
  }
}

test "an empty program balances, and a bad command exits with 2" with scenarios {
  expect run_program("").stdout.ends_with("(all)       0 g      0 g    0 g    0 g\n")
  expect run_files([], "x")
    == CommandResult { exit_code: 2, stderr: "coffee: \"x\": no such file or folder\n" }
  expect run_files([]).exit_code == 2
  expect run_files([], "--help").stdout.contains("usage")
}

test "a reader that goes away ends the tool with 141" with scenarios {
  on_machine([stock], () => {
    process = start_command("stock")
    process.close_output()
    expect process.wait_for_exit(1m) == 141
  })
}

test "the example's faulty lot reaches only the last shipment" with scenarios {
  files = [file("procedures", procedures), file("monday", monday)]
  recall = recalls_in(run_files(files, "--faulty cerrado"))
  expect recall.contains("Shipment 3 to Kobe") and recall.contains("has 672 000 g of cerrado")
  expect recall.count("Shipment") == 1
}

test "a day's work isn't lost in a comment when its lines end in CR alone" with scenarios {
  result = run_files([stock, file("day", "# Monday\rship(\"Oslo\", a)\r")], "--faulty a")
  expect mistake_in(result)
    == "day:1:9: error: this line break (U+000D) doesn't end the comment, so save the file with LF or CR LF line ends"
}

test "the second day of the example has the report that README.md shows" with scenarios {
  report = """
    Day 2027-01-12

    Shipment 2 to Hamburg on 2027-01-12
      60 000 g in 1 bag (lot 11), uncertified
        cerrado  Chapadão      12 000 g  20.00%
        sul      Sul de Minas  48 000 g  80.00%

    Stock: leftover
      10 000 g loose (lot 12), uncertified
        cerrado  Chapadão      2 000 g  20.00%
        sul      Sul de Minas  8 000 g  80.00%

    Silo: tower (mixes completely)
      30 000 g loose (lot 9), uncertified
        cerrado  Chapadão       6 000 g  20.00%
        sul      Sul de Minas  24 000 g  80.00%

    Balance
      origin    opening  received   shipped  waste     stock
      cerrado  20 000 g       0 g  12 000 g    0 g   8 000 g
      sul           0 g  80 000 g  48 000 g    0 g  32 000 g
      (all)    20 000 g  80 000 g  60 000 g    0 g  40 000 g

    """
  expect run_program(two_days, "--day 2027-01-12") == CommandResult { stdout: report }
}

test "counts of bags and lots are grouped with spaces, and lot numbers aren't grouped"
    with scenarios {
  program = """
    lot a: 1250 kg from "A"
    sacks, _ = bag(a, 250 g)
    opened, sold = pick(sacks, 1000)
    ship("Kobe", sold)
    loose = blend(opened)
    """
  report = """
    Shipment 1 to Kobe
      1 000 000 g in 4 000 bags (lots 1002-5001), uncertified
        a  A  1 000 000 g  100.00%

    Stock: loose
      250 000 g loose (lot 5003), uncertified
        a  A  250 000 g  100.00%

    Balance
      origin      opening      shipped  waste      stock
      a       1 250 000 g  1 000 000 g    0 g  250 000 g
      (all)   1 250 000 g  1 000 000 g    0 g  250 000 g

    Recall of a
      1 250 000 g loose (lot 1), uncertified
        a  A  1 250 000 g  100.00%
      Shipment 1 to Kobe
        1 000 000 g in 4 000 bags (lots 1002-5001), uncertified
        has 1 000 000 g of a
      Stock: loose
        250 000 g loose (lot 5003), uncertified
        has 250 000 g of a
      Used up on the way: 1 001 lots, including a, sacks, opened

    """
  expect run_program(program, "--faulty a") == CommandResult { stdout: report }
}

test "so are those in a mistake" with scenarios {
  program = """
    lot a: 1 t from "A"
    sacks, _ = bag(a, 250 g)
    x, y = pick(sacks, 5000)
    """
  expect mistake_in(run_program(program)) == "a.coffee:3:8: error: can't pick 5 000 from 4 000 bags"
}
