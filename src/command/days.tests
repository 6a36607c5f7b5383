// Programs with days, and what `--day` reports of them.
import server/scenarios { CommandResult }
import ../fixtures { stock, work }
import ../main { mistake_in, run_files, run_program }
import ../source { Source }

const week_stock = Source {
  name: "stock",
  text: """
    certifications organic
    lot cerrado: 200 kg from "Chapadão" certified organic
    lot mogiana: 100 kg from "Alta Mogiana"
    silo tower: mixing
    """,
}

const week_monday = Source {
  name: "mon",
  text: """
    day 2027-01-11
    sacks, rest = bag(cerrado, 60 kg)
    first, others = pick(sacks, 1)
    ship("Oslo", first)
    ship("Kobe", others)
    fill(tower, rest)
    """,
}

const week_tuesday = Source {
  name: "tue",
  text: """
    day 2027-01-12
    lot sul: 80 kg from "Sul de Minas"
    fill(tower, sul)
    waste("samples", draw(tower, 1 kg))
    sacks, rest = bag(draw(tower, 70 kg), 60 kg)
    ship("Hamburg", sacks)
    """,
}

const week_thursday = Source {
  name: "thu",
  text: """
    day 2027-01-14
    sample, kept = split(rest, 500 g)
    waste("samples", sample)
    lot bahia: 50.5 kg from "Bahia"
    silo bin: fifo holding mogiana
    sacks = blend(kept, bahia)
    ship("Trieste", sacks)
    """,
}

// Three days of work, each in a file of its own.
const week = [week_stock, week_monday, week_tuesday, week_thursday]

const first_day = """
  lot cerrado: 130 kg from "Chapadão"
  lot sul: 70 kg from "Sul de Minas"
  day 2027-01-11
  sacks, remainder = bag(cerrado, 60 kg)
  ship("Oslo", sacks)
  """

test "a delivery takes the next lot number, and leaves those of earlier bags alone" with scenarios {
  report = """
    Shipment 1 to Oslo on 2027-01-11
      60 000 g in 1 bag (lot 3), certified organic
        cerrado  Chapadão  60 000 g  100.00%

    Shipment 2 to Kobe on 2027-01-11
      120 000 g in 2 bags (lots 4-5), certified organic
        cerrado  Chapadão  120 000 g  100.00%

    Shipment 3 to Hamburg on 2027-01-12
      60 000 g in 1 bag (lot 16), uncertified
        cerrado  Chapadão      12 000 g  20.00%
        sul      Sul de Minas  48 000 g  80.00%

    Shipment 4 to Trieste on 2027-01-14
      60 000 g loose (lot 22), uncertified
        cerrado  Chapadão       1 900 g   3.17%
        sul      Sul de Minas   7 600 g  12.67%
        bahia    Bahia         50 500 g  84.17%

    Waste: samples
      1 500 g loose (lots 12, 18), uncertified
        cerrado  Chapadão        300 g  20.00%
        sul      Sul de Minas  1 200 g  80.00%

    Silo: tower (mixes completely)
      29 000 g loose (lot 14), uncertified
        cerrado  Chapadão       5 800 g  20.00%
        sul      Sul de Minas  23 200 g  80.00%

    Silo: bin (empties oldest first)
      100 000 g loose (lot 21), uncertified
        mogiana  Alta Mogiana  100 000 g  100.00%

    Balance
      origin     opening   received    shipped    waste      stock
      cerrado  200 000 g        0 g  193 900 g    300 g    5 800 g
      mogiana  100 000 g        0 g        0 g      0 g  100 000 g
      sul            0 g   80 000 g   55 600 g  1 200 g   23 200 g
      bahia          0 g   50 500 g   50 500 g      0 g        0 g
      (all)    300 000 g  130 500 g  300 000 g  1 500 g  129 000 g

    Recall of lot 4
      60 000 g in 1 bag (lot 4), certified organic
        cerrado  Chapadão  60 000 g  100.00%
      Shipment 2 to Kobe on 2027-01-11
        60 000 g in 1 bag (lot 4), certified organic
      To find the rest of that coffee, recall its origins: cerrado

    """
  expect run_files(week, "--faulty 4") == CommandResult { stdout: report }
}

test "a name that still holds coffee can't be given on the next day" with scenarios {
  expect mistake_in(
    run_program("{first_day}\nday 2027-01-12\nsacks, remainder = bag(sul, 60 kg)\n")
  ) == "a.coffee:7:8: error: the name `remainder` is taken"
}

test "a date that doesn't exist is a mistake" with scenarios {
  expect mistake_in(run_program("{first_day}\nday 2027-02-29\nship(\"Kobe\", sul)\n"))
    == "a.coffee:6:5: error: this isn't a real date, written YYYY-MM-DD"
}

test "a statement above the first day is a mistake, though a silo's `holding` isn't"
    with scenarios {
  program = """
    lot a: 60 kg from "A"
    lot b: 60 kg from "B"
    silo bin: fifo holding a
    fill(bin, b)
    day 2027-01-11
    ship("Kobe", draw(bin, 100%))
    """
  expect mistake_in(run_program(program))
    == "a.coffee:4:1: error: only declarations may stand above the first day"
}

test "a day that's started twice is a mistake" with scenarios {
  program = """
    lot a: 60 kg from "A"
    day 2027-01-12
    ship("Kobe", a)
    day 2027-01-12
    """
  expect mistake_in(run_program(program))
    == "a.coffee:4:5: error: 2027-01-12 isn't later than the day before it, 2027-01-12"
}

test "a day's report has nothing from later days, but its recall does" with scenarios {
  report = """
    Day 2027-01-11

    Shipment 1 to Oslo on 2027-01-11
      60 000 g in 1 bag (lot 3), certified organic
        cerrado  Chapadão  60 000 g  100.00%

    Shipment 2 to Kobe on 2027-01-11
      120 000 g in 2 bags (lots 4-5), certified organic
        cerrado  Chapadão  120 000 g  100.00%

    Stock: mogiana
      100 000 g loose (lot 2), uncertified
        mogiana  Alta Mogiana  100 000 g  100.00%

    Silo: tower (mixes completely)
      20 000 g loose (lot 7), certified organic
        cerrado  Chapadão  20 000 g  100.00%

    Balance
      origin     opening  received    shipped  waste      stock
      cerrado  200 000 g       0 g  180 000 g    0 g   20 000 g
      mogiana  100 000 g       0 g        0 g    0 g  100 000 g
      (all)    300 000 g       0 g  180 000 g    0 g  120 000 g

    Recall of bahia
      50 500 g loose (lot 20), uncertified
        bahia  Bahia  50 500 g  100.00%
      Shipment 4 to Trieste on 2027-01-14
        60 000 g loose (lot 22), uncertified
        has 50 500 g of bahia
      Used up on the way: 1 lot, including bahia

    """
  days = each("2027-01-11", "2027-01-11..2027-01-11", "2026-01-01..2027-01-11")
  expect run_files(week, "--day {days} --faulty bahia") == CommandResult { stdout: report }
}

test "a span of days opens with the stock that's brought forward" with scenarios {
  report = """
    Days 2027-01-12 to 2027-01-14

    Shipment 3 to Hamburg on 2027-01-12
      60 000 g in 1 bag (lot 16), uncertified
        cerrado  Chapadão      12 000 g  20.00%
        sul      Sul de Minas  48 000 g  80.00%

    Shipment 4 to Trieste on 2027-01-14
      60 000 g loose (lot 22), uncertified
        cerrado  Chapadão       1 900 g   3.17%
        sul      Sul de Minas   7 600 g  12.67%
        bahia    Bahia         50 500 g  84.17%

    Waste: samples
      1 500 g loose (lots 12, 18), uncertified
        cerrado  Chapadão        300 g  20.00%
        sul      Sul de Minas  1 200 g  80.00%

    Silo: tower (mixes completely)
      29 000 g loose (lot 14), uncertified
        cerrado  Chapadão       5 800 g  20.00%
        sul      Sul de Minas  23 200 g  80.00%

    Silo: bin (empties oldest first)
      100 000 g loose (lot 21), uncertified
        mogiana  Alta Mogiana  100 000 g  100.00%

    Balance
      origin     opening   received    shipped    waste      stock
      cerrado   20 000 g        0 g   13 900 g    300 g    5 800 g
      mogiana  100 000 g        0 g        0 g      0 g  100 000 g
      sul            0 g   80 000 g   55 600 g  1 200 g   23 200 g
      bahia          0 g   50 500 g   50 500 g      0 g        0 g
      (all)    120 000 g  130 500 g  120 000 g  1 500 g  129 000 g

    """
  expect run_files(week, "--day 2027-01-12..2027-01-31") == CommandResult { stdout: report }
}

test "an empty day has its stock, and leaves out the origins that have gone or are to come"
    with scenarios {
  program = """
    lot cerrado: 10 kg from "Chapadão"
    day 2028-02-28
    ship("Oslo", cerrado)
    lot day: 130 kg from "Dia"
    sacks, rest = bag(day, 60 kg)
    waste("sweepings", rest)
    day 2028-02-29
    day 2028-03-01
    ship("Kobe", sacks)
    lot late: 5 kg from "Tarde"
    """
  report = """
    Day 2028-02-29

    Stock: sacks
      120 000 g in 2 bags (lots 3-4), uncertified
        day  Dia  120 000 g  100.00%
      60 000 g in 1 bag (lot 3), uncertified: day 60 000 g
      60 000 g in 1 bag (lot 4), uncertified: day 60 000 g

    Balance
      origin    opening  received  shipped  waste      stock
      day     120 000 g       0 g      0 g    0 g  120 000 g
      (all)   120 000 g       0 g      0 g    0 g  120 000 g

    """
  expect run_program(program, "--day 2028-02-29 --bags") == CommandResult { stdout: report }
}

test "a day lists its own reasons for waste, even with nothing to weigh" with scenarios {
  program = """
    lot a: 10 g from "A"
    lot nothing: 0 g from "N"
    day 2027-01-11
    x, y = split(a, 4 g)
    waste("spilled", x)
    waste("samples", nothing)
    day 2027-01-12
    sacks, rest = bag(y, 60 kg)
    waste("samples", sacks)
    silo bin: fifo
    """
  report = """
    Day 2027-01-12

    Waste: samples
      empty

    Stock: rest
      6 g loose (lot 5), uncertified
        a  A  6 g  100.00%

    Silo: bin (empties oldest first)
      empty

    Balance
      origin  opening  received  shipped  waste  stock
      a           6 g       0 g      0 g    0 g    6 g
      (all)       6 g       0 g      0 g    0 g    6 g

    """
  expect run_program(program, "--day 2027-01-12") == CommandResult { stdout: report }
}

test "the last --day counts, and lists its waste in the order of its own reasons" with scenarios {
  program = """
    lot a: 10 kg from "A"
    lot gone: 1 kg from "G"
    day 2027-01-11
    waste("spilled", gone)
    day 2027-01-12
    x, y = split(a, 1 kg)
    z, kept = split(y, 2 kg)
    waste("samples", x)
    waste("spilled", z)
    """
  report = """
    Day 2027-01-12

    Waste: samples
      1 000 g loose (lot 3), uncertified
        a  A  1 000 g  100.00%

    Waste: spilled
      2 000 g loose (lot 5), uncertified
        a  A  2 000 g  100.00%

    Stock: kept
      7 000 g loose (lot 6), uncertified
        a  A  7 000 g  100.00%

    Balance
      origin   opening  received  shipped    waste    stock
      a       10 000 g       0 g      0 g  3 000 g  7 000 g
      (all)   10 000 g       0 g      0 g  3 000 g  7 000 g

    """
  expect run_program(program, "--day 2027-01-11 --day 2027-01-12")
    == CommandResult { stdout: report }
}

test "a mistake on a later day stops an earlier day's report" with scenarios {
  options = each("--day 2027-01-11", "--day 2030-01-01")
  expect mistake_in(run_program("{first_day}\nday 2027-01-12\nship(\"Kobe\", sacks)\n", options))
    == "a.coffee:7:14: error: nothing here is called `sacks`"
  expect mistake_in(
    run_program("{first_day}\nday 2027-01-12\nrequire weight(sul) > 1 t\n", options)
  ) == "a.coffee:7:21: error: this is required, but isn't so"
}

test "a --day that covers no day is an error" with scenarios {
  days = each("2027-01-13", "2027-01-10", "2027-01-15..2028-01-01", "2027-01-14..2027-01-11")
  stderr = "coffee: --day {days}: that covers no day of the program\n"
  expect run_files(week, "--day {days}") == CommandResult { exit_code: 2, stderr }
}

test "a program without days has none to report" with scenarios {
  result = run_files([stock, work], "--day 0001-01-01..9999-12-31")
  expect result.exit_code == 2 and result.stdout == ""
}

test "a bad date after --day is an error" with scenarios {
  days = each(
    "2027-02-29",
    "2027-1-11",
    "monday",
    "2027-01-11..",
    "..2027-01-11",
    "2027-01-11..2027-01-32",
    "2027-01-11...2027-01-12",
    "2027-01-11..2027-01-12..2027-01-14",
  )
  stderr = "coffee: --day {days}: expected a real date, written YYYY-MM-DD, or two as FIRST..LAST\n"
  expect run_files(week, "--day {days}") == CommandResult { exit_code: 2, stderr }
}
