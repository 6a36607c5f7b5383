// Runs the real main on a simulated machine. The tests here are of the command line and the exit,
// and those of what the command prints are in src/command, in a file for each subject.
import server/scenarios { CommandResult, run_command, start_command }
import ./fixtures { stock }

fn on_machine(files: [Source], scene: fn()) {
  disk: List<(Str, [u8])> = files.map(source => (source.name[..], source.text.bytes))
  scenarios.run(main, autostart: false, files: disk, scene)
}

// Runs `coffee` on these files, in this order, with those options after them.
pub fn run_files(files: [Source], options: Str = "") -> CommandResult {
  var result = CommandResult {}
  on_machine(files, () => {
    result = run_command("{files.map(source => source.name).join(" ")} {options}")
  })

  result
}

// Runs it on one file, called a.coffee.
pub fn run_program(text: Str, options: Str = "") -> CommandResult {
  run_files([file("a.coffee", text)], options)
}

pub fn file(name: Str, text: Str) -> Source { Source { name, text } }

// The recalls that a successful command printed, from just after the first "Recall of ".
pub fn recalls_in(result: CommandResult) -> Text {
  expect result.exit_code == 0 and result.stderr == ""
  (_, some(recalls)) = result.stdout.cut_text("\nRecall of ") else return "nothing"
  recalls
}

// The first line that a command printed about a mistake in its program.
pub fn mistake_in(result: CommandResult) -> Text {
  expect result.exit_code == 1 and result.stdout == ""
  result.stderr.lines()[0]
}

test "a bad command exits with 2, and --help shows the usage" with scenarios {
  expect run_files([], "x")
    == CommandResult { exit_code: 2, stderr: "coffee: \"x\": no such file or folder\n" }
  expect run_files([]).exit_code == 2
  expect run_files([], "--help").stdout.contains("usage")
}

test "a reader that goes away ends the tool with 141" with scenarios {
  on_machine([stock], () => {
    process = start_command("stock")
    process.close_output()
    expect process.wait_for_exit(1m) == 141
  })
}
