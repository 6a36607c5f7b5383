// How a mistake in the program is shown.
import server/scenarios { CommandResult }
import ../fixtures { stock, work }
import ../main { file, mistake_in, run_files, run_program }

test "a mistake is shown where it is, and there's no report" with scenarios {
  again = file("again", "\u{feff}# Saved on Windows\r\nship(\"Oslo\", good)\r\n")
  expect run_files([stock, work, again]) == CommandResult {
    exit_code: 1,
    stderr: """
      again:2:14: error: `good` has been consumed, and can't be used again
          ship("Oslo", good)
                       ^
      work:3:23: note: it was consumed here
          sacks, leftover = bag(good, 60 kg)
                                ^

      """,
  }

  expect run_files([stock, work, file("greedy", "x = draw(s, 11 kg)")]) == CommandResult {
    exit_code: 1,
    stderr: """
      greedy:1:5: error: this needs 11 000 g, but silo `s` has only 10 000 g
          x = draw(s, 11 kg)
              ^

      """,
  }
}

test "a mistake inside procedures shows each call that led to it" with scenarios {
  program = """
    lot a: 500 g from "A"
    procedure cup(raw: lot) -> lot \{
      sample, rest = split(raw, 300 g)
      waste("cupping", sample)
      return rest
    }
    procedure cup_twice(raw: lot) -> lot \{ return cup(cup(raw)) }
    ship("Kobe", cup_twice(a))
    """
  stderr = """
    a.coffee:3:18: error: this needs 300 g, but the lot has only 200 g
        sample, rest = split(raw, 300 g)
                       ^
    a.coffee:7:47: note: in this call of `cup`
        procedure cup_twice(raw: lot) -> lot \{ return cup(cup(raw)) }
                                                      ^
    a.coffee:8:14: note: in this call of `cup_twice`
        ship("Kobe", cup_twice(a))
                     ^

    """
  expect run_program(program) == CommandResult { exit_code: 1, stderr }
}

test "a day's work isn't lost in a comment when its lines end in CR alone" with scenarios {
  result = run_files([stock, file("day", "# Monday\rship(\"Oslo\", a)\r")], "--faulty a")
  expect mistake_in(result)
    == "day:1:9: error: this line break (U+000D) doesn't end the comment, so save the file with LF or CR LF line ends"
}

test "counts in a mistake are grouped with spaces" with scenarios {
  program = """
    lot a: 1 t from "A"
    sacks, _ = bag(a, 250 g)
    x, y = pick(sacks, 5000)
    """
  expect mistake_in(run_program(program)) == "a.coffee:3:8: error: can't pick 5 000 from 4 000 bags"
}
