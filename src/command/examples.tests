// The programs in examples/, and what README.md says of them.
import server/scenarios { CommandResult }
import ../main { file, mistake_in, recalls_in, run_files, run_program }

const readme: Str = embed "../../README.md"
const first: Str = embed "../../examples/first.coffee"
const procedures: Str = embed "../../examples/procedures.coffee"
const monday: Str = embed "../../examples/monday.coffee"
const two_days: Str = embed "../../examples/two_days.coffee"

// Whether README.md has the text as a whole block of its own.
fn is_shown(text: Str) -> Bool {
  lines = text.lines().map(line => if line.is_empty() { "" } else { "    {line}" })
  readme.contains("\n\n{lines.join("\n")}\n\n")
}

test "README.md shows the first example, its report and its recalls as they are" with scenarios {
  expect is_shown(first)

  result = run_program(first)
  expect result.exit_code == 0 and is_shown(result.stdout)

  lot = each("cerrado", "4")
  expect is_shown("Recall of {recalls_in(run_program(first, "--faulty {lot}"))}")
}

test "the first example is refused after either change that README.md suggests" with scenarios {
  expect mistake_in(run_program("{first}ship(\"Oslo\", sacks)"))
    .contains("`sacks` has been consumed")
  expect mistake_in(run_program(first.replace(`waste("defects", bad)`, "")))
    .contains("`bad` would disappear")
}

test "the Monday example's faulty lot reaches only the last shipment" with scenarios {
  files = [file("procedures", procedures), file("monday", monday)]
  recall = recalls_in(run_files(files, "--faulty cerrado"))
  expect recall.contains("Shipment 3 to Kobe") and recall.contains("has 672 000 g of cerrado")
  expect recall.count("Shipment") == 1
}

test "the second day of the example has the report that README.md shows" with scenarios {
  report = """
    Day 2027-01-12

    Shipment 2 to Hamburg on 2027-01-12
      60 000 g in 1 bag (lot 11), uncertified
        cerrado  Chapadão      12 000 g  20.00%
        sul      Sul de Minas  48 000 g  80.00%

    Stock: leftover
      10 000 g loose (lot 12), uncertified
        cerrado  Chapadão      2 000 g  20.00%
        sul      Sul de Minas  8 000 g  80.00%

    Silo: tower (mixes completely)
      30 000 g loose (lot 9), uncertified
        cerrado  Chapadão       6 000 g  20.00%
        sul      Sul de Minas  24 000 g  80.00%

    Balance
      origin    opening  received   shipped  waste     stock
      cerrado  20 000 g       0 g  12 000 g    0 g   8 000 g
      sul           0 g  80 000 g  48 000 g    0 g  32 000 g
      (all)    20 000 g  80 000 g  60 000 g    0 g  40 000 g

    """
  expect run_program(two_days, "--day 2027-01-12") == CommandResult { stdout: report }
  expect is_shown(two_days) and is_shown(report)
}
