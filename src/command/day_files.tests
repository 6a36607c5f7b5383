// Which day a later file's lines belong to.
import server/scenarios { CommandResult }
import ../fixtures { stock }
import ../main { file, mistake_in, run_files }
import ../source { Source }

const monday_file = Source {
  name: "mon.coffee",
  text: """
    lot a: 120 kg from "A"

    day 2027-01-11
    x, rest = split(a, 60 kg)
    ship("Kobe", x)
    """,
}

test "a shipment is dated by its day, which lasts across files" with scenarios {
  first = file("first", "day 2027-01-11\nship(\"Oslo\", a)\nday 2027-01-12\nday 2027-01-14")
  second = file("second", "ship(\"Kobe\", b)")
  lines = run_files([stock, first, second], "--faulty b").stdout
  expect lines.lines().filter(line => line.contains("Shipment")) == [
    "Shipment 1 to Oslo on 2027-01-11",
    "Shipment 2 to Kobe on 2027-01-14",
    "  Shipment 2 to Kobe on 2027-01-14",
  ]
}

test "a file with no `day` line continues the day, and the next may begin with its procedures"
    with scenarios {
  tuesday = """
    # Tuesday
    grades defects
    certifications organic
    procedure send(y: lot) \{
      ship("Trieste", y)
    }

    day 2027-01-12
    send(b)
    """
  report = """
    Day 2027-01-11

    Shipment 1 to Kobe on 2027-01-11
      60 000 g loose (lot 2), uncertified
        a  A  60 000 g  100.00%

    Shipment 2 to Oslo on 2027-01-11
      60 000 g loose (lot 3), uncertified
        a  A  60 000 g  100.00%

    Stock: b
      80 000 g loose (lot 4), uncertified
        b  B  80 000 g  100.00%

    Balance
      origin    opening  received    shipped  waste     stock
      a       120 000 g       0 g  120 000 g    0 g       0 g
      b             0 g  80 000 g        0 g    0 g  80 000 g
      (all)   120 000 g  80 000 g  120 000 g    0 g  80 000 g

    """
  late = file("late", "lot b: 80 kg from \"B\"\nship(\"Oslo\", rest)\n")
  expect run_files([monday_file, late, file("tue", tuesday)], "--day 2027-01-11")
    == CommandResult { stdout: report }
}

test "a delivery above its file's `day` line isn't booked on the day before" with scenarios {
  tuesday = file("tue.coffee", "lot b: 80 kg from \"B\"\nday 2027-01-12\nship(\"Oslo\", b)\n")
  expect run_files([monday_file, tuesday], "--day 2027-01-11") == CommandResult {
    exit_code: 1,
    stderr: """
      tue.coffee:1:1: error: this would be booked on 2027-01-11, so move it below the `day` line
          lot b: 80 kg from "B"
          ^
      tue.coffee:2:5: note: this file's first day starts here
          day 2027-01-12
              ^

      """,
  }
}

test "of several lines that belong below the `day` line, the first is reported" with scenarios {
  tuesday = """
    # Tuesday
    grades defects
    silo bin: fifo
    ship("Oslo", rest)
    day 2027-01-12
    """
  result = run_files([monday_file, file("tue.coffee", tuesday)])
  expect mistake_in(result).starts_with("tue.coffee:3:1: error: ")
}
