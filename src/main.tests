// Runs the real main on a simulated machine.
import server/scenarios { CommandResult, run_command, start_command }
import ./fixtures { stock, work }

fn on_machine(files: [Source], scene: fn()) {
  disk: List<(Str, [u8])> = files.map(source => (source.name[..], source.text.bytes))
  scenarios.run(main, autostart: false, files: disk, scene)
}

// Runs `coffee` on these files, in this order, with those options after them.
pub fn run_files(files: [Source], options: Str = "") -> CommandResult {
  var result = CommandResult {}
  on_machine(files, () => {
    result = run_command("{files.map(source => source.name).join(" ")} {options}")
  })

  result
}

// Runs it on one file, called a.coffee.
pub fn run_program(text: Str, options: Str = "") -> CommandResult {
  run_files([file("a.coffee", text)], options)
}

pub fn file(name: Str, text: Str) -> Source { Source { name, text } }

// The recalls that a successful command printed, from just after the first "Recall of ".
pub fn recalls_in(result: CommandResult) -> Text {
  expect result.exit_code == 0 and result.stderr == ""
  (_, some(recalls)) = result.stdout.cut_text("\nRecall of ") else return "nothing"
  recalls
}

// The first line that a command printed about a mistake in its program.
pub fn mistake_in(result: CommandResult) -> Text {
  expect result.exit_code == 1 and result.stdout == ""
  result.stderr.lines()[0]
}

const procedures: Str = embed "../examples/procedures.coffee"
const monday: Str = embed "../examples/monday.coffee"
const two_days: Str = embed "../examples/two_days.coffee"

test "the report gives each shipment's origins, the waste, the stock and the balance"
    with scenarios {
  expect run_files([stock, work]) == CommandResult {
    stdout: """
      Shipment 1 to Hamburg
        120 000 g in 2 bags (lots 8-9), certified organic
          a  Sítio A    78 904 g  65.75%
          b  Fazenda B  41 096 g  34.25%

      Waste: defects
        4 000 g loose (lot 6), certified organic
          a  Sítio A  4 000 g  100.00%

      Stock: leftover
        26 000 g loose (lot 10), certified organic
          a  Sítio A    17 096 g  65.75%
          b  Fazenda B   8 904 g  34.25%

      Silo: s (empties oldest first)
        10 000 g loose (lot 4), uncertified
          c  C  10 000 g  100.00%

      Balance
        origin    opening    shipped    waste     stock
        a       100 000 g   78 904 g  4 000 g  17 096 g
        b        50 000 g   41 096 g      0 g   8 904 g
        c        10 000 g        0 g      0 g  10 000 g
        (all)   160 000 g  120 000 g  4 000 g  36 000 g

      """,
  }
}

test "a mistake is shown where it is, and there's no report" with scenarios {
  again = file("again", "\u{feff}# Saved on Windows\r\nship(\"Oslo\", good)\r\n")
  expect run_files([stock, work, again]) == CommandResult {
    exit_code: 1,
    stderr: """
      again:2:14: error: `good` has been consumed, and can't be used again
          ship("Oslo", good)
                       ^
      work:3:23: note: it was consumed here
          sacks, leftover = bag(good, 60 kg)
                                ^

      """,
  }

  expect run_files([stock, work, file("greedy", "x = draw(s, 11 kg)")]) == CommandResult {
    exit_code: 1,
    stderr: """
      greedy:1:5: error: this needs 11 000 g, but silo `s` has only 10 000 g
          x = draw(s, 11 kg)
              ^

      """,
  }
}

test "an empty program balances, and a bad command exits with 2" with scenarios {
  expect run_program("").stdout.ends_with("(all)       0 g      0 g    0 g    0 g\n")
  expect run_files([], "x")
    == CommandResult { exit_code: 2, stderr: "coffee: \"x\": no such file or folder\n" }
  expect run_files([]).exit_code == 2
  expect run_files([], "--help").stdout.contains("usage")
}

test "a reader that goes away ends the tool with 141" with scenarios {
  on_machine([stock], () => {
    process = start_command("stock")
    process.close_output()
    expect process.wait_for_exit(1m) == 141
  })
}

test "the example's faulty lot reaches only the last shipment" with scenarios {
  files = [file("procedures", procedures), file("monday", monday)]
  recall = recalls_in(run_files(files, "--faulty cerrado"))
  expect recall.contains("Shipment 3 to Kobe") and recall.contains("has 672 000 g of cerrado")
  expect recall.count("Shipment") == 1
}

test "a day's work isn't lost in a comment when its lines end in CR alone" with scenarios {
  result = run_files([stock, file("day", "# Monday\rship(\"Oslo\", a)\r")], "--faulty a")
  expect mistake_in(result)
    == "day:1:9: error: this line break (U+000D) doesn't end the comment, so save the file with LF or CR LF line ends"
}

test "a shipment is dated by its day, which lasts across files" with scenarios {
  first = file("first", "day 2027-01-11\nship(\"Oslo\", a)\nday 2027-01-12\nday 2027-01-14")
  second = file("second", "ship(\"Kobe\", b)")
  lines = run_files([stock, first, second], "--faulty b").stdout
  expect lines.lines().filter(line => line.contains("Shipment")) == [
    "Shipment 1 to Oslo on 2027-01-11",
    "Shipment 2 to Kobe on 2027-01-14",
    "  Shipment 2 to Kobe on 2027-01-14",
  ]
}

const week_stock = Source {
  name: "stock",
  text: """
    certifications organic
    lot cerrado: 200 kg from "Chapadão" certified organic
    lot mogiana: 100 kg from "Alta Mogiana"
    silo tower: mixing
    """,
}

const week_monday = Source {
  name: "mon",
  text: """
    day 2027-01-11
    sacks, rest = bag(cerrado, 60 kg)
    first, others = pick(sacks, 1)
    ship("Oslo", first)
    ship("Kobe", others)
    fill(tower, rest)
    """,
}

const week_tuesday = Source {
  name: "tue",
  text: """
    day 2027-01-12
    lot sul: 80 kg from "Sul de Minas"
    fill(tower, sul)
    waste("samples", draw(tower, 1 kg))
    sacks, rest = bag(draw(tower, 70 kg), 60 kg)
    ship("Hamburg", sacks)
    """,
}

const week_thursday = Source {
  name: "thu",
  text: """
    day 2027-01-14
    sample, kept = split(rest, 500 g)
    waste("samples", sample)
    lot bahia: 50.5 kg from "Bahia"
    silo bin: fifo holding mogiana
    sacks = blend(kept, bahia)
    ship("Trieste", sacks)
    """,
}

// Three days of work, each in a file of its own.
const week = [week_stock, week_monday, week_tuesday, week_thursday]

test "a delivery takes the next lot number, and leaves those of earlier bags alone" with scenarios {
  report = """
    Shipment 1 to Oslo on 2027-01-11
      60 000 g in 1 bag (lot 3), certified organic
        cerrado  Chapadão  60 000 g  100.00%

    Shipment 2 to Kobe on 2027-01-11
      120 000 g in 2 bags (lots 4-5), certified organic
        cerrado  Chapadão  120 000 g  100.00%

    Shipment 3 to Hamburg on 2027-01-12
      60 000 g in 1 bag (lot 16), uncertified
        cerrado  Chapadão      12 000 g  20.00%
        sul      Sul de Minas  48 000 g  80.00%

    Shipment 4 to Trieste on 2027-01-14
      60 000 g loose (lot 22), uncertified
        cerrado  Chapadão       1 900 g   3.17%
        sul      Sul de Minas   7 600 g  12.67%
        bahia    Bahia         50 500 g  84.17%

    Waste: samples
      1 500 g loose (lots 12, 18), uncertified
        cerrado  Chapadão        300 g  20.00%
        sul      Sul de Minas  1 200 g  80.00%

    Silo: tower (mixes completely)
      29 000 g loose (lot 14), uncertified
        cerrado  Chapadão       5 800 g  20.00%
        sul      Sul de Minas  23 200 g  80.00%

    Silo: bin (empties oldest first)
      100 000 g loose (lot 21), uncertified
        mogiana  Alta Mogiana  100 000 g  100.00%

    Balance
      origin     opening   received    shipped    waste      stock
      cerrado  200 000 g        0 g  193 900 g    300 g    5 800 g
      mogiana  100 000 g        0 g        0 g      0 g  100 000 g
      sul            0 g   80 000 g   55 600 g  1 200 g   23 200 g
      bahia          0 g   50 500 g   50 500 g      0 g        0 g
      (all)    300 000 g  130 500 g  300 000 g  1 500 g  129 000 g

    Recall of lot 4
      60 000 g in 1 bag (lot 4), certified organic
        cerrado  Chapadão  60 000 g  100.00%
      Shipment 2 to Kobe on 2027-01-11
        60 000 g in 1 bag (lot 4), certified organic
      To find the rest of that coffee, recall its origins: cerrado

    """
  expect run_files(week, "--faulty 4") == CommandResult { stdout: report }
}

const first_day = """
  lot cerrado: 130 kg from "Chapadão"
  lot sul: 70 kg from "Sul de Minas"
  day 2027-01-11
  sacks, remainder = bag(cerrado, 60 kg)
  ship("Oslo", sacks)
  """

test "a name that still holds coffee can't be given on the next day" with scenarios {
  expect mistake_in(
    run_program("{first_day}\nday 2027-01-12\nsacks, remainder = bag(sul, 60 kg)\n")
  ) == "a.coffee:7:8: error: the name `remainder` is taken"
}

test "a date that doesn't exist is a mistake" with scenarios {
  expect mistake_in(run_program("{first_day}\nday 2027-02-29\nship(\"Kobe\", sul)\n"))
    == "a.coffee:6:5: error: this isn't a real date, written YYYY-MM-DD"
}

test "a day's report has nothing from later days, but its recall does" with scenarios {
  report = """
    Day 2027-01-11

    Shipment 1 to Oslo on 2027-01-11
      60 000 g in 1 bag (lot 3), certified organic
        cerrado  Chapadão  60 000 g  100.00%

    Shipment 2 to Kobe on 2027-01-11
      120 000 g in 2 bags (lots 4-5), certified organic
        cerrado  Chapadão  120 000 g  100.00%

    Stock: mogiana
      100 000 g loose (lot 2), uncertified
        mogiana  Alta Mogiana  100 000 g  100.00%

    Silo: tower (mixes completely)
      20 000 g loose (lot 7), certified organic
        cerrado  Chapadão  20 000 g  100.00%

    Balance
      origin     opening  received    shipped  waste      stock
      cerrado  200 000 g       0 g  180 000 g    0 g   20 000 g
      mogiana  100 000 g       0 g        0 g    0 g  100 000 g
      (all)    300 000 g       0 g  180 000 g    0 g  120 000 g

    Recall of bahia
      50 500 g loose (lot 20), uncertified
        bahia  Bahia  50 500 g  100.00%
      Shipment 4 to Trieste on 2027-01-14
        60 000 g loose (lot 22), uncertified
        has 50 500 g of bahia
      Used up on the way: 1 lot, including bahia

    """
  days = each("2027-01-11", "2027-01-11..2027-01-11", "2026-01-01..2027-01-11")
  expect run_files(week, "--day {days} --faulty bahia") == CommandResult { stdout: report }
}

test "a span of days opens with the stock that's brought forward" with scenarios {
  report = """
    Days 2027-01-12 to 2027-01-14

    Shipment 3 to Hamburg on 2027-01-12
      60 000 g in 1 bag (lot 16), uncertified
        cerrado  Chapadão      12 000 g  20.00%
        sul      Sul de Minas  48 000 g  80.00%

    Shipment 4 to Trieste on 2027-01-14
      60 000 g loose (lot 22), uncertified
        cerrado  Chapadão       1 900 g   3.17%
        sul      Sul de Minas   7 600 g  12.67%
        bahia    Bahia         50 500 g  84.17%

    Waste: samples
      1 500 g loose (lots 12, 18), uncertified
        cerrado  Chapadão        300 g  20.00%
        sul      Sul de Minas  1 200 g  80.00%

    Silo: tower (mixes completely)
      29 000 g loose (lot 14), uncertified
        cerrado  Chapadão       5 800 g  20.00%
        sul      Sul de Minas  23 200 g  80.00%

    Silo: bin (empties oldest first)
      100 000 g loose (lot 21), uncertified
        mogiana  Alta Mogiana  100 000 g  100.00%

    Balance
      origin     opening   received    shipped    waste      stock
      cerrado   20 000 g        0 g   13 900 g    300 g    5 800 g
      mogiana  100 000 g        0 g        0 g      0 g  100 000 g
      sul            0 g   80 000 g   55 600 g  1 200 g   23 200 g
      bahia          0 g   50 500 g   50 500 g      0 g        0 g
      (all)    120 000 g  130 500 g  120 000 g  1 500 g  129 000 g

    """
  expect run_files(week, "--day 2027-01-12..2027-01-31") == CommandResult { stdout: report }
}

test "an empty day has its stock, and leaves out the origins that have gone or are to come"
    with scenarios {
  program = """
    lot cerrado: 10 kg from "Chapadão"
    day 2028-02-28
    ship("Oslo", cerrado)
    lot day: 130 kg from "Dia"
    sacks, rest = bag(day, 60 kg)
    waste("sweepings", rest)
    day 2028-02-29
    day 2028-03-01
    ship("Kobe", sacks)
    lot late: 5 kg from "Tarde"
    """
  report = """
    Day 2028-02-29

    Stock: sacks
      120 000 g in 2 bags (lots 3-4), uncertified
        day  Dia  120 000 g  100.00%
      60 000 g in 1 bag (lot 3), uncertified: day 60 000 g
      60 000 g in 1 bag (lot 4), uncertified: day 60 000 g

    Balance
      origin    opening  received  shipped  waste      stock
      day     120 000 g       0 g      0 g    0 g  120 000 g
      (all)   120 000 g       0 g      0 g    0 g  120 000 g

    """
  expect run_program(program, "--day 2028-02-29 --bags") == CommandResult { stdout: report }
}

test "a mistake on a later day stops an earlier day's report" with scenarios {
  options = each("--day 2027-01-11", "--day 2030-01-01")
  expect mistake_in(run_program("{first_day}\nday 2027-01-12\nship(\"Kobe\", sacks)\n", options))
    == "a.coffee:7:14: error: nothing here is called `sacks`"
  expect mistake_in(
    run_program("{first_day}\nday 2027-01-12\nrequire weight(sul) > 1 t\n", options)
  ) == "a.coffee:7:21: error: this is required, but isn't so"
}

test "a --day that covers no day is an error" with scenarios {
  days = each("2027-01-13", "2027-01-10", "2027-01-15..2028-01-01", "2027-01-14..2027-01-11")
  stderr = "coffee: --day {days}: that covers no day of the program\n"
  expect run_files(week, "--day {days}") == CommandResult { exit_code: 2, stderr }
}

test "a program without days has none to report" with scenarios {
  result = run_files([stock, work], "--day 0001-01-01..9999-12-31")
  expect result.exit_code == 2 and result.stdout == ""
}

test "a bad date after --day is an error" with scenarios {
  days = each(
    "2027-02-29",
    "2027-1-11",
    "monday",
    "2027-01-11..",
    "..2027-01-11",
    "2027-01-11..2027-01-32",
    "2027-01-11...2027-01-12",
    "2027-01-11..2027-01-12..2027-01-14",
  )
  stderr = "coffee: --day {days}: expected a real date, written YYYY-MM-DD, or two as FIRST..LAST\n"
  expect run_files(week, "--day {days}") == CommandResult { exit_code: 2, stderr }
}

test "a day lists its own reasons for waste, even with nothing to weigh" with scenarios {
  program = """
    lot a: 10 g from "A"
    lot nothing: 0 g from "N"
    day 2027-01-11
    x, y = split(a, 4 g)
    waste("spilled", x)
    waste("samples", nothing)
    day 2027-01-12
    sacks, rest = bag(y, 60 kg)
    waste("samples", sacks)
    silo bin: fifo
    """
  report = """
    Day 2027-01-12

    Waste: samples
      empty

    Stock: rest
      6 g loose (lot 5), uncertified
        a  A  6 g  100.00%

    Silo: bin (empties oldest first)
      empty

    Balance
      origin  opening  received  shipped  waste  stock
      a           6 g       0 g      0 g    0 g    6 g
      (all)       6 g       0 g      0 g    0 g    6 g

    """
  expect run_program(program, "--day 2027-01-12") == CommandResult { stdout: report }
}

test "the second day of the example has the report that README.md shows" with scenarios {
  report = """
    Day 2027-01-12

    Shipment 2 to Hamburg on 2027-01-12
      60 000 g in 1 bag (lot 11), uncertified
        cerrado  Chapadão      12 000 g  20.00%
        sul      Sul de Minas  48 000 g  80.00%

    Stock: leftover
      10 000 g loose (lot 12), uncertified
        cerrado  Chapadão      2 000 g  20.00%
        sul      Sul de Minas  8 000 g  80.00%

    Silo: tower (mixes completely)
      30 000 g loose (lot 9), uncertified
        cerrado  Chapadão       6 000 g  20.00%
        sul      Sul de Minas  24 000 g  80.00%

    Balance
      origin    opening  received   shipped  waste     stock
      cerrado  20 000 g       0 g  12 000 g    0 g   8 000 g
      sul           0 g  80 000 g  48 000 g    0 g  32 000 g
      (all)    20 000 g  80 000 g  60 000 g    0 g  40 000 g

    """
  expect run_program(two_days, "--day 2027-01-12") == CommandResult { stdout: report }
}

const exact_draws = """
  lot a: 300 kg from "A"
  lot b: 100 kg from "B"
  silo tower: mixing holding a, b
  day 2027-01-11
  sacks, _ = bag(draw(tower, 120 kg), 60 kg)
  ship("Kobe", sacks)
  day 2027-01-12
  sacks, _ = bag(draw(tower, 60 kg), 60 kg)
  ship("Oslo", sacks)
  """

test "an empty leftover can go to `_` every day, and still takes its number" with scenarios {
  report = """
    Shipment 1 to Kobe on 2027-01-11
      120 000 g in 2 bags (lots 7-8), uncertified
        a  A  90 000 g  75.00%
        b  B  30 000 g  25.00%

    Shipment 2 to Oslo on 2027-01-12
      60 000 g in 1 bag (lot 13), uncertified
        a  A  45 000 g  75.00%
        b  B  15 000 g  25.00%

    Silo: tower (mixes completely)
      220 000 g loose (lot 11), uncertified
        a  A  165 000 g  75.00%
        b  B   55 000 g  25.00%

    Balance
      origin    opening  received    shipped  waste      stock
      a       300 000 g       0 g  135 000 g    0 g  165 000 g
      b       100 000 g       0 g   45 000 g    0 g   55 000 g
      (all)   400 000 g       0 g  180 000 g    0 g  220 000 g

    """
  expect run_program(exact_draws) == CommandResult { stdout: report }
}

test "neither a day's report nor a recall mentions `_`" with scenarios {
  report = """
    Day 2027-01-12

    Shipment 2 to Oslo on 2027-01-12
      60 000 g in 1 bag (lot 13), uncertified
        a  A  45 000 g  75.00%
        b  B  15 000 g  25.00%

    Silo: tower (mixes completely)
      220 000 g loose (lot 11), uncertified
        a  A  165 000 g  75.00%
        b  B   55 000 g  25.00%

    Balance
      origin    opening  received   shipped  waste      stock
      a       210 000 g       0 g  45 000 g    0 g  165 000 g
      b        70 000 g       0 g  15 000 g    0 g   55 000 g
      (all)   280 000 g       0 g  60 000 g    0 g  220 000 g

    Recall of b
      100 000 g loose (lot 2), uncertified
        b  B  100 000 g  100.00%
      Shipment 1 to Kobe on 2027-01-11
        120 000 g in 2 bags (lots 7-8), uncertified
        has 30 000 g of b
      Shipment 2 to Oslo on 2027-01-12
        60 000 g in 1 bag (lot 13), uncertified
        has 15 000 g of b
      Silo: tower (mixes completely)
        220 000 g loose (lot 11), uncertified
        has 55 000 g of b
      Silos that it has been in: tower
      Used up on the way: 7 lots, including b

    """
  expect run_program(exact_draws, "--day 2027-01-12 --faulty b") == CommandResult { stdout: report }
}

test "`_` works in a procedure, an if and a repeat" with scenarios {
  program = """
    grades defects
    certifications organic
    lot a: 250 kg from "A" certified organic
    silo bin: fifo holding a
    procedure pack(raw: lot) -> bags \{
      _, good = sort(raw, defects)
      sacks, _ = bag(good, 60 kg)
      return sacks
    }
    repeat 2 \{
      sacks = pack(draw(bin, 120 kg))
      if is_certified(sacks, organic) \{
        order, _ = pick(sacks, 2)
        ship("Kobe", order)
      } else \{
        ship("Oslo", sacks)
      }
    }
    """
  report = """
    Shipment 1 to Kobe
      120 000 g in 2 bags (lots 8-9), certified organic
        a  A  120 000 g  100.00%

    Shipment 2 to Kobe
      120 000 g in 2 bags (lots 16-17), certified organic
        a  A  120 000 g  100.00%

    Silo: bin (empties oldest first)
      10 000 g loose (lot 12), certified organic
        a  A  10 000 g  100.00%

    Balance
      origin    opening    shipped  waste     stock
      a       250 000 g  240 000 g    0 g  10 000 g
      (all)   250 000 g  240 000 g    0 g  10 000 g

    """
  expect run_program(program) == CommandResult { stdout: report }
}

test "`_` takes a procedure's results of any type, and `_spare` is a name" with scenarios {
  program = """
    lot a: 120 kg from "A"
    lot b: 5 kg from "B"
    procedure pack(raw: lot) -> weight, bags, lot \{
      before = weight(raw)
      sacks, rest = bag(raw, 60 kg)
      return before, sacks, rest
    }
    _, sacks, _ = pack(a)
    _ = weight(sacks)
    ship("Kobe", sacks)
    _spare, _ = split(b, 100%)
    """
  report = """
    Shipment 1 to Kobe
      120 000 g in 2 bags (lots 3-4), uncertified
        a  A  120 000 g  100.00%

    Stock: _spare
      5 000 g loose (lot 6), uncertified
        b  B  5 000 g  100.00%

    Balance
      origin    opening    shipped  waste    stock
      a       120 000 g  120 000 g    0 g      0 g
      b         5 000 g        0 g    0 g  5 000 g
      (all)   125 000 g  120 000 g    0 g  5 000 g

    """
  expect run_program(program) == CommandResult { stdout: report }
}

const two_bags = """
  lot a: 120 kg from "A"
  sacks, _ = bag(a, 60 kg)
  ship("Kobe", sacks)
  """

test "`_` is no value and no declared name, and counts as one result" with scenarios {
  not_a_name = "error: `_` isn't a name, and can only stand to the left of `=`"
  (program, first_line) = each(
    ("{two_bags}\nwaste(\"sweepings\", _)", "a.coffee:4:20: {not_a_name}"),
    ("lot a: 120 kg from \"A\"\nlot _: 5 kg from \"B\"", "a.coffee:2:5: {not_a_name}"),
    (
      two_bags.replace("_", "_, _"),
      "a.coffee:2:15: error: this gives bags and a lot, so it needs 2 names and has 3",
    ),
  )
  expect mistake_in(run_program(program)) == first_line
}

test "`_` can't be recalled, and its lot's number stands for an empty lot" with scenarios {
  expect run_program(two_bags, "--faulty _") == CommandResult {
    exit_code: 2,
    stderr: "coffee: --faulty _: no lot has that number, or had that name outside a procedure\n",
  }

  expect recalls_in(run_program(two_bags, "--faulty 4"))
    == "lot 4\n  empty, so it touched nothing\n"
}

test "a leftover that weighs something can't disappear into `_`" with scenarios {
  expect mistake_in(run_program(two_bags.replace("120 kg", "130 kg")))
    == "a.coffee:2:8: error: 10 000 g of coffee would disappear into `_`: give it a name, then keep it, ship it, waste it or put it in a silo"
}

const monday_file = Source {
  name: "mon.coffee",
  text: """
    lot a: 120 kg from "A"

    day 2027-01-11
    x, rest = split(a, 60 kg)
    ship("Kobe", x)
    """,
}

test "a delivery above its file's `day` line isn't booked on the day before" with scenarios {
  tuesday = file("tue.coffee", "lot b: 80 kg from \"B\"\nday 2027-01-12\nship(\"Oslo\", b)\n")
  expect run_files([monday_file, tuesday], "--day 2027-01-11") == CommandResult {
    exit_code: 1,
    stderr: """
      tue.coffee:1:1: error: this would be booked on 2027-01-11, so move it below the `day` line
          lot b: 80 kg from "B"
          ^
      tue.coffee:2:5: note: this file's first day starts here
          day 2027-01-12
              ^

      """,
  }
}

test "of several lines that belong below the `day` line, the first is reported" with scenarios {
  tuesday = """
    # Tuesday
    grades defects
    silo bin: fifo
    ship("Oslo", rest)
    day 2027-01-12
    """
  result = run_files([monday_file, file("tue.coffee", tuesday)])
  expect mistake_in(result).starts_with("tue.coffee:3:1: error: ")
}

test "a file with no `day` line continues the day, and the next may begin with its procedures"
    with scenarios {
  tuesday = """
    # Tuesday
    grades defects
    certifications organic
    procedure send(y: lot) \{
      ship("Trieste", y)
    }

    day 2027-01-12
    send(b)
    """
  report = """
    Day 2027-01-11

    Shipment 1 to Kobe on 2027-01-11
      60 000 g loose (lot 2), uncertified
        a  A  60 000 g  100.00%

    Shipment 2 to Oslo on 2027-01-11
      60 000 g loose (lot 3), uncertified
        a  A  60 000 g  100.00%

    Stock: b
      80 000 g loose (lot 4), uncertified
        b  B  80 000 g  100.00%

    Balance
      origin    opening  received    shipped  waste     stock
      a       120 000 g       0 g  120 000 g    0 g       0 g
      b             0 g  80 000 g        0 g    0 g  80 000 g
      (all)   120 000 g  80 000 g  120 000 g    0 g  80 000 g

    """
  late = file("late", "lot b: 80 kg from \"B\"\nship(\"Oslo\", rest)\n")
  expect run_files([monday_file, late, file("tue", tuesday)], "--day 2027-01-11")
    == CommandResult { stdout: report }
}

test "counts of bags and lots are grouped with spaces, and lot numbers aren't grouped"
    with scenarios {
  program = """
    lot a: 1250 kg from "A"
    sacks, _ = bag(a, 250 g)
    opened, sold = pick(sacks, 1000)
    ship("Kobe", sold)
    loose = blend(opened)
    """
  report = """
    Shipment 1 to Kobe
      1 000 000 g in 4 000 bags (lots 1002-5001), uncertified
        a  A  1 000 000 g  100.00%

    Stock: loose
      250 000 g loose (lot 5003), uncertified
        a  A  250 000 g  100.00%

    Balance
      origin      opening      shipped  waste      stock
      a       1 250 000 g  1 000 000 g    0 g  250 000 g
      (all)   1 250 000 g  1 000 000 g    0 g  250 000 g

    Recall of a
      1 250 000 g loose (lot 1), uncertified
        a  A  1 250 000 g  100.00%
      Shipment 1 to Kobe
        1 000 000 g in 4 000 bags (lots 1002-5001), uncertified
        has 1 000 000 g of a
      Stock: loose
        250 000 g loose (lot 5003), uncertified
        has 250 000 g of a
      Used up on the way: 1 001 lots, including a, sacks, opened

    """
  expect run_program(program, "--faulty a") == CommandResult { stdout: report }
}

test "so are those in a mistake" with scenarios {
  program = """
    lot a: 1 t from "A"
    sacks, _ = bag(a, 250 g)
    x, y = pick(sacks, 5000)
    """
  expect mistake_in(run_program(program)) == "a.coffee:3:8: error: can't pick 5 000 from 4 000 bags"
}
