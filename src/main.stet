// The command: reads a program's files, runs it and prints its report.
import cli
import io
import ./checker
import ./interpreter
import ./parser
import ./recall_report
import ./report
import ./source { Source }

type Files = List<cli.File> where it.size > 0

// Runs warehouse procedures over opening stock, and reports whose coffee went where.
// The files are read in order, as one program.
data Options {
  files: Files,
  faulty: List<Text>,  // list everything touched by this lot, given by its name or its number
  bags: Bool,          // also list the origins of each bag, loose lot and silo layer
}

Options is cli.Cli { files as "FILE", faulty as "--faulty LOT" }

const mistake_in_program: u8 = 1
const bad_command: u8 = 2

fn read_source(file: cli.File) -> Source {
  Source { name: "{file}", text: io.read_text(file.path()).trim_prefix("\u{feff}") }
}

fn main() -> u8 {
  options = cli.read<Options>("coffee") catch e { return cli.report(e) }
  sources = options.files.map(file => read_source(file)) catch e {
    return io.report(bad_command, "coffee: {e}")
  }

  books = interpreter.run(checker.check(parser.parse(sources))) catch mistake {
    io.print_error(mistake.explain(sources))
    return mistake_in_program
  }

  recalls = options.faulty.map(lot => recall_report.describe(books, lot, sources)) catch e {
    return io.report(
      bad_command,
      "coffee: --faulty {e.wanted}: no lot has that number, or had that name outside a procedure",
    )
  }

  sections = [report.describe(books, each_lot: options.bags)] + recalls
  Console.print(sections.join("\n").trim_end())
  0
}
