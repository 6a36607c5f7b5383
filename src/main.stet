// The command: reads a program's files, runs it and prints its report.
import cli
import io
import ./books { Books }
import ./checker
import ./days { Dates }
import ./interpreter
import ./parser
import ./recall_report
import ./report
import ./source { Source }

type Files = List<cli.File> where it.size > 0

// Runs warehouse procedures over opening stock, and reports whose coffee went where.
// The files are read in order, as one program.
data Options {
  files: Files,
  day: Text?,          // report only this day, as YYYY-MM-DD, or the days from FIRST..LAST
  faulty: List<Text>,  // list everything touched by this lot, given by its name or its number
  bags: Bool,          // also list the origins of each bag, loose lot and silo layer
}

Options is cli.Cli {
  files as "FILE", day as "--day DATE", faulty as "--faulty LOT"
}

const mistake_in_program: u8 = 1
const bad_command: u8 = 2

fn read_source(file: cli.File) -> Source {
  Source { name: "{file}", text: io.read_text(file.path()).trim_prefix("\u{feff}") }
}

// Checks and runs the whole program. The books' period is the days that are wanted, if it has any.
pub fn run(sources: [Source], wanted: Dates? = none) -> Books {
  program = checker.check(parser.parse(sources))
  span = if wanted is some(dates) { days.covered(program.items, dates) } else { none }
  interpreter.run(program, span)
}

fn main() -> u8 {
  options = cli.read<Options>("coffee") catch e { return cli.report(e) }
  wanted = if options.day is some(text) {
    Dates.parse(text) else return io.report(
      bad_command,
      "coffee: --day {text}: expected a real date, written YYYY-MM-DD, or two as FIRST..LAST",
    )
  } else {
    none
  }

  sources = options.files.map(file => read_source(file)) catch e {
    return io.report(bad_command, "coffee: {e}")
  }

  books = run(sources, wanted) catch mistake {
    io.print_error(mistake.explain(sources))
    return mistake_in_program
  }

  if options.day is some(text) and books.period.days is none {
    return io.report(bad_command, "coffee: --day {text}: that covers no day of the program")
  }

  recalls = options.faulty.map(lot => recall_report.describe(books, lot, sources)) catch e {
    return io.report(
      bad_command,
      "coffee: --faulty {e.wanted}: no lot has that number, or had that name outside a procedure",
    )
  }

  sections = [report.describe(books, each_lot: options.bags)] + recalls
  Console.print(sections.join("\n").trim_end())
  0
}
