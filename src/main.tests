// Runs the real main on a simulated machine.
import server/scenarios { CommandResult, run_command, start_command }
import ./fixtures { stock, work }

fn on_machine(files: [Source], scene: fn()) {
  disk: List<(Str, [u8])> = files.map(source => (source.name[..], source.text.bytes))
  scenarios.run(main, autostart: false, files: disk, scene)
}

// Runs `coffee` on these files, in this order, with those options after them.
pub fn run_files(files: [Source], options: Str = "") -> CommandResult {
  var result = CommandResult {}
  on_machine(files, () => {
    result = run_command("{files.map(source => source.name).join(" ")} {options}")
  })

  result
}

// Runs it on one file, called a.coffee.
pub fn run_program(text: Str, options: Str = "") -> CommandResult {
  run_files([file("a.coffee", text)], options)
}

pub fn file(name: Str, text: Str) -> Source { Source { name, text } }

// The recalls that a successful command printed, from just after the first "Recall of ".
pub fn recalls_in(result: CommandResult) -> Text {
  expect result.exit_code == 0 and result.stderr == ""
  (_, some(recalls)) = result.stdout.cut_text("\nRecall of ") else return "nothing"
  recalls
}

// The first line that a command printed about a mistake in its program.
pub fn mistake_in(result: CommandResult) -> Text {
  expect result.exit_code == 1 and result.stdout == ""
  result.stderr.lines()[0]
}

const procedures: Str = embed "../examples/procedures.coffee"
const monday: Str = embed "../examples/monday.coffee"
const two_days: Str = embed "../examples/two_days.coffee"

test "the report gives each shipment's origins, the waste, the stock and the balance"
    with scenarios {
  expect run_files([stock, work]) == CommandResult {
    stdout: """
      Shipment 1 to Hamburg
        120 000 g in 2 bags (lots 8-9), certified organic
          a  Sítio A    78 904 g  65.75%
          b  Fazenda B  41 096 g  34.25%

      Waste: defects
        4 000 g loose (lot 6), certified organic
          a  Sítio A  4 000 g  100.00%

      Stock: leftover
        26 000 g loose (lot 10), certified organic
          a  Sítio A    17 096 g  65.75%
          b  Fazenda B   8 904 g  34.25%

      Silo: s (empties oldest first)
        10 000 g loose (lot 4), uncertified
          c  C  10 000 g  100.00%

      Balance
        origin    opening    shipped    waste     stock
        a       100 000 g   78 904 g  4 000 g  17 096 g
        b        50 000 g   41 096 g      0 g   8 904 g
        c        10 000 g        0 g      0 g  10 000 g
        (all)   160 000 g  120 000 g  4 000 g  36 000 g

      """,
  }
}

test "a mistake is shown where it is, and there's no report" with scenarios {
  again = file("again", "\u{feff}# Saved on Windows\r\nship(\"Oslo\", good)\r\n")
  expect run_files([stock, work, again]) == CommandResult {
    exit_code: 1,
    stderr: """
      again:2:14: error: `good` has been consumed, and can't be used again
          ship("Oslo", good)
                       ^
      work:3:23: note: it was consumed here
          sacks, leftover = bag(good, 60 kg)
                                ^

      """,
  }

  expect run_files([stock, work, file("greedy", "x = draw(s, 11 kg)")]) == CommandResult {
    exit_code: 1,
    stderr: """
      greedy:1:5: error: this needs 11 000 g, but silo `s` has only 10 000 g
          x = draw(s, 11 kg)
              ^

      """,
  }
}

test "an empty program balances, and a bad command exits with 2" with scenarios {
  expect run_program("").stdout.ends_with("(all)       0 g      0 g    0 g    0 g\n")
  expect run_files([], "x")
    == CommandResult { exit_code: 2, stderr: "coffee: \"x\": no such file or folder\n" }
  expect run_files([]).exit_code == 2
  expect run_files([], "--help").stdout.contains("usage")
}

test "a reader that goes away ends the tool with 141" with scenarios {
  on_machine([stock], () => {
    process = start_command("stock")
    process.close_output()
    expect process.wait_for_exit(1m) == 141
  })
}

test "the example's faulty lot reaches only the last shipment" with scenarios {
  files = [file("procedures", procedures), file("monday", monday)]
  recall = recalls_in(run_files(files, "--faulty cerrado"))
  expect recall.contains("Shipment 3 to Kobe") and recall.contains("has 672 000 g of cerrado")
  expect recall.count("Shipment") == 1
}

test "a day's work isn't lost in a comment when its lines end in CR alone" with scenarios {
  result = run_files([stock, file("day", "# Monday\rship(\"Oslo\", a)\r")], "--faulty a")
  expect mistake_in(result)
    == "day:1:9: error: this line break (U+000D) doesn't end the comment, so save the file with LF or CR LF line ends"
}

test "the second day of the example has the report that README.md shows" with scenarios {
  report = """
    Day 2027-01-12

    Shipment 2 to Hamburg on 2027-01-12
      60 000 g in 1 bag (lot 11), uncertified
        cerrado  Chapadão      12 000 g  20.00%
        sul      Sul de Minas  48 000 g  80.00%

    Stock: leftover
      10 000 g loose (lot 12), uncertified
        cerrado  Chapadão      2 000 g  20.00%
        sul      Sul de Minas  8 000 g  80.00%

    Silo: tower (mixes completely)
      30 000 g loose (lot 9), uncertified
        cerrado  Chapadão       6 000 g  20.00%
        sul      Sul de Minas  24 000 g  80.00%

    Balance
      origin    opening  received   shipped  waste     stock
      cerrado  20 000 g       0 g  12 000 g    0 g   8 000 g
      sul           0 g  80 000 g  48 000 g    0 g  32 000 g
      (all)    20 000 g  80 000 g  60 000 g    0 g  40 000 g

    """
  expect run_program(two_days, "--day 2027-01-12") == CommandResult { stdout: report }
}

const exact_draws = """
  lot a: 300 kg from "A"
  lot b: 100 kg from "B"
  silo tower: mixing holding a, b
  day 2027-01-11
  sacks, _ = bag(draw(tower, 120 kg), 60 kg)
  ship("Kobe", sacks)
  day 2027-01-12
  sacks, _ = bag(draw(tower, 60 kg), 60 kg)
  ship("Oslo", sacks)
  """

test "an empty leftover can go to `_` every day, and still takes its number" with scenarios {
  report = """
    Shipment 1 to Kobe on 2027-01-11
      120 000 g in 2 bags (lots 7-8), uncertified
        a  A  90 000 g  75.00%
        b  B  30 000 g  25.00%

    Shipment 2 to Oslo on 2027-01-12
      60 000 g in 1 bag (lot 13), uncertified
        a  A  45 000 g  75.00%
        b  B  15 000 g  25.00%

    Silo: tower (mixes completely)
      220 000 g loose (lot 11), uncertified
        a  A  165 000 g  75.00%
        b  B   55 000 g  25.00%

    Balance
      origin    opening  received    shipped  waste      stock
      a       300 000 g       0 g  135 000 g    0 g  165 000 g
      b       100 000 g       0 g   45 000 g    0 g   55 000 g
      (all)   400 000 g       0 g  180 000 g    0 g  220 000 g

    """
  expect run_program(exact_draws) == CommandResult { stdout: report }
}

test "neither a day's report nor a recall mentions `_`" with scenarios {
  report = """
    Day 2027-01-12

    Shipment 2 to Oslo on 2027-01-12
      60 000 g in 1 bag (lot 13), uncertified
        a  A  45 000 g  75.00%
        b  B  15 000 g  25.00%

    Silo: tower (mixes completely)
      220 000 g loose (lot 11), uncertified
        a  A  165 000 g  75.00%
        b  B   55 000 g  25.00%

    Balance
      origin    opening  received   shipped  waste      stock
      a       210 000 g       0 g  45 000 g    0 g  165 000 g
      b        70 000 g       0 g  15 000 g    0 g   55 000 g
      (all)   280 000 g       0 g  60 000 g    0 g  220 000 g

    Recall of b
      100 000 g loose (lot 2), uncertified
        b  B  100 000 g  100.00%
      Shipment 1 to Kobe on 2027-01-11
        120 000 g in 2 bags (lots 7-8), uncertified
        has 30 000 g of b
      Shipment 2 to Oslo on 2027-01-12
        60 000 g in 1 bag (lot 13), uncertified
        has 15 000 g of b
      Silo: tower (mixes completely)
        220 000 g loose (lot 11), uncertified
        has 55 000 g of b
      Silos that it has been in: tower
      Used up on the way: 7 lots, including b

    """
  expect run_program(exact_draws, "--day 2027-01-12 --faulty b") == CommandResult { stdout: report }
}

test "`_` works in a procedure, an if and a repeat" with scenarios {
  program = """
    grades defects
    certifications organic
    lot a: 250 kg from "A" certified organic
    silo bin: fifo holding a
    procedure pack(raw: lot) -> bags \{
      _, good = sort(raw, defects)
      sacks, _ = bag(good, 60 kg)
      return sacks
    }
    repeat 2 \{
      sacks = pack(draw(bin, 120 kg))
      if is_certified(sacks, organic) \{
        order, _ = pick(sacks, 2)
        ship("Kobe", order)
      } else \{
        ship("Oslo", sacks)
      }
    }
    """
  report = """
    Shipment 1 to Kobe
      120 000 g in 2 bags (lots 8-9), certified organic
        a  A  120 000 g  100.00%

    Shipment 2 to Kobe
      120 000 g in 2 bags (lots 16-17), certified organic
        a  A  120 000 g  100.00%

    Silo: bin (empties oldest first)
      10 000 g loose (lot 12), certified organic
        a  A  10 000 g  100.00%

    Balance
      origin    opening    shipped  waste     stock
      a       250 000 g  240 000 g    0 g  10 000 g
      (all)   250 000 g  240 000 g    0 g  10 000 g

    """
  expect run_program(program) == CommandResult { stdout: report }
}

test "`_` takes a procedure's results of any type, and `_spare` is a name" with scenarios {
  program = """
    lot a: 120 kg from "A"
    lot b: 5 kg from "B"
    procedure pack(raw: lot) -> weight, bags, lot \{
      before = weight(raw)
      sacks, rest = bag(raw, 60 kg)
      return before, sacks, rest
    }
    _, sacks, _ = pack(a)
    _ = weight(sacks)
    ship("Kobe", sacks)
    _spare, _ = split(b, 100%)
    """
  report = """
    Shipment 1 to Kobe
      120 000 g in 2 bags (lots 3-4), uncertified
        a  A  120 000 g  100.00%

    Stock: _spare
      5 000 g loose (lot 6), uncertified
        b  B  5 000 g  100.00%

    Balance
      origin    opening    shipped  waste    stock
      a       120 000 g  120 000 g    0 g      0 g
      b         5 000 g        0 g    0 g  5 000 g
      (all)   125 000 g  120 000 g    0 g  5 000 g

    """
  expect run_program(program) == CommandResult { stdout: report }
}

const two_bags = """
  lot a: 120 kg from "A"
  sacks, _ = bag(a, 60 kg)
  ship("Kobe", sacks)
  """

test "`_` is no value and no declared name, and counts as one result" with scenarios {
  not_a_name = "error: `_` isn't a name, and can only stand to the left of `=`"
  (program, first_line) = each(
    ("{two_bags}\nwaste(\"sweepings\", _)", "a.coffee:4:20: {not_a_name}"),
    ("lot a: 120 kg from \"A\"\nlot _: 5 kg from \"B\"", "a.coffee:2:5: {not_a_name}"),
    (
      two_bags.replace("_", "_, _"),
      "a.coffee:2:15: error: this gives bags and a lot, so it needs 2 names and has 3",
    ),
  )
  expect mistake_in(run_program(program)) == first_line
}

test "`_` can't be recalled, and its lot's number stands for an empty lot" with scenarios {
  expect run_program(two_bags, "--faulty _") == CommandResult {
    exit_code: 2,
    stderr: "coffee: --faulty _: no lot has that number, or had that name outside a procedure\n",
  }

  expect recalls_in(run_program(two_bags, "--faulty 4"))
    == "lot 4\n  empty, so it touched nothing\n"
}

test "a leftover that weighs something can't disappear into `_`" with scenarios {
  expect mistake_in(run_program(two_bags.replace("120 kg", "130 kg")))
    == "a.coffee:2:8: error: 10 000 g of coffee would disappear into `_`: give it a name, then keep it, ship it, waste it or put it in a silo"
}

const monday_file = Source {
  name: "mon.coffee",
  text: """
    lot a: 120 kg from "A"

    day 2027-01-11
    x, rest = split(a, 60 kg)
    ship("Kobe", x)
    """,
}

test "a delivery above its file's `day` line isn't booked on the day before" with scenarios {
  tuesday = file("tue.coffee", "lot b: 80 kg from \"B\"\nday 2027-01-12\nship(\"Oslo\", b)\n")
  expect run_files([monday_file, tuesday], "--day 2027-01-11") == CommandResult {
    exit_code: 1,
    stderr: """
      tue.coffee:1:1: error: this would be booked on 2027-01-11, so move it below the `day` line
          lot b: 80 kg from "B"
          ^
      tue.coffee:2:5: note: this file's first day starts here
          day 2027-01-12
              ^

      """,
  }
}

test "of several lines that belong below the `day` line, the first is reported" with scenarios {
  tuesday = """
    # Tuesday
    grades defects
    silo bin: fifo
    ship("Oslo", rest)
    day 2027-01-12
    """
  result = run_files([monday_file, file("tue.coffee", tuesday)])
  expect mistake_in(result).starts_with("tue.coffee:3:1: error: ")
}

test "a file with no `day` line continues the day, and the next may begin with its procedures"
    with scenarios {
  tuesday = """
    # Tuesday
    grades defects
    certifications organic
    procedure send(y: lot) \{
      ship("Trieste", y)
    }

    day 2027-01-12
    send(b)
    """
  report = """
    Day 2027-01-11

    Shipment 1 to Kobe on 2027-01-11
      60 000 g loose (lot 2), uncertified
        a  A  60 000 g  100.00%

    Shipment 2 to Oslo on 2027-01-11
      60 000 g loose (lot 3), uncertified
        a  A  60 000 g  100.00%

    Stock: b
      80 000 g loose (lot 4), uncertified
        b  B  80 000 g  100.00%

    Balance
      origin    opening  received    shipped  waste     stock
      a       120 000 g       0 g  120 000 g    0 g       0 g
      b             0 g  80 000 g        0 g    0 g  80 000 g
      (all)   120 000 g  80 000 g  120 000 g    0 g  80 000 g

    """
  late = file("late", "lot b: 80 kg from \"B\"\nship(\"Oslo\", rest)\n")
  expect run_files([monday_file, late, file("tue", tuesday)], "--day 2027-01-11")
    == CommandResult { stdout: report }
}

test "counts of bags and lots are grouped with spaces, and lot numbers aren't grouped"
    with scenarios {
  program = """
    lot a: 1250 kg from "A"
    sacks, _ = bag(a, 250 g)
    opened, sold = pick(sacks, 1000)
    ship("Kobe", sold)
    loose = blend(opened)
    """
  report = """
    Shipment 1 to Kobe
      1 000 000 g in 4 000 bags (lots 1002-5001), uncertified
        a  A  1 000 000 g  100.00%

    Stock: loose
      250 000 g loose (lot 5003), uncertified
        a  A  250 000 g  100.00%

    Balance
      origin      opening      shipped  waste      stock
      a       1 250 000 g  1 000 000 g    0 g  250 000 g
      (all)   1 250 000 g  1 000 000 g    0 g  250 000 g

    Recall of a
      1 250 000 g loose (lot 1), uncertified
        a  A  1 250 000 g  100.00%
      Shipment 1 to Kobe
        1 000 000 g in 4 000 bags (lots 1002-5001), uncertified
        has 1 000 000 g of a
      Stock: loose
        250 000 g loose (lot 5003), uncertified
        has 250 000 g of a
      Used up on the way: 1 001 lots, including a, sacks, opened

    """
  expect run_program(program, "--faulty a") == CommandResult { stdout: report }
}

test "so are those in a mistake" with scenarios {
  program = """
    lot a: 1 t from "A"
    sacks, _ = bag(a, 250 g)
    x, y = pick(sacks, 5000)
    """
  expect mistake_in(run_program(program)) == "a.coffee:3:8: error: can't pick 5 000 from 4 000 bags"
}
