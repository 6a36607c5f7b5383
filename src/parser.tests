fn parse_text(text: Str) -> List<Item> { parse([Source { name: "test", text }]) }

fn complaint(text: Str) -> Text {
  _ = parse_text(text) catch e { return e.message }
  "none"
}

test "an opening lot has its grades in grams" {
  items = parse_text("""
    lot a: 1.2 t from "Sítio A"
      certified organic, fairtrade
      graded 4% defects,
        70.5% large
    """)
  [:lot(lot)] = items else panic("that's one lot")
  expect lot.producer == "Sítio A" and lot.weight == 1_200_000
  expect lot.certifications.map(name => name.text) == ["organic", "fairtrade"]
  expect lot.grades.map(((name, grams)) => (name.text, grams))
    == [("defects", 48_000), ("large", 846_000)]
  expect lot.ungraded == 306_000
}

test "what a silo holds at the start is filled into it" {
  items = parse_text("silo s: fifo holding a, b")
  [:silo(_, :fifo), :statement(:assign([], :call(call)))] = items else panic("that's two items")
  expect call.callee.text == "fill" and call.arguments.size == 3
}

test "calls nest, and take each kind of literal" {
  items = parse_text(`a, b = f(g(), 5 g, 5%, 5, "x",)`)
  [:statement(:assign([_, _], :call(call)))] = items else panic("that's one assignment")
  expect call.arguments[..] is [
    :call(_),
    :literal(:weight(5), _),
    :literal(:percent(50_000), _),
    :literal(:count(5), _),
    :literal(:text(_), _),
  ]
}

test "a mistake says what was expected" {
  expect complaint(`lot a: 5 from "A"`) == "expected `g`, `kg` or `t`, but found `from`"
  expect complaint(`lot a: 1,5 kg from "A"`) == "expected `g`, `kg` or `t`, but found `,`"
  expect complaint(`lot a: 5 g from "A" graded 60% x, 41% y`)
    == "the grades of `a` add up to more than 100%"
  expect complaint("silo s: round") == "expected `mixing` or `fifo`, but found `round`"
  expect complaint("a = f(b") == "expected `,` or `)`, but found the end of the file"
  expect complaint("a = b c") == "expected the end of the line, but found `c`"
  expect complaint("a = lot") == "`lot` is a keyword, and can't be used here"
  expect complaint("f(".repeat(1000)) == "this is nested too deeply"
}

test "a day has a real date, written in full" {
  [:day(day)] = parse_text("day 2028-02-29  # a leap day") else panic("that's one day")
  expect "{day.date}" == "2028-02-29"

  date = each(
    "2027-02-29",
    "2100-02-29",
    "2027-13-01",
    "2027-01-00",
    "2027-1-11",
    "27-01-11",
    "2027-01",
    "20270111",
    "2027 - 01 - 11",
    "2027-01- 11",
    "2_027-01-11",
    "2027-01-11-1",
    "2027-01-11.",
  )
  expect complaint("day {date}") == "this isn't a real date, written YYYY-MM-DD"
  expect complaint("day 2027-01-11 x") == "expected the end of the line, but found `x`"
}

test "each day is later than the one before, across files too" {
  expect complaint("day 2026-12-31\nday 2027-01-01\nday 9999-12-31") == "none"

  date = each("2027-01-11", "2027-01-10", "2026-12-31")
  message = "{date} isn't later than the day before it, 2027-01-11"
  expect complaint("day 2026-01-01\nday 2027-01-11\nday {date}") == message

  files = [Source { name: "a", text: "day 2027-01-11" }, Source { name: "b", text: "day {date}" }]
  expect parse(files) fails Mistake { at: Position { file: 1, .. }, .. }
}

test "a day can't start inside braces" {
  start = each("procedure p()", "if a", "if a \{} else", "repeat 2")
  expect complaint("day 2027-01-10\n{start} \{\nday 2027-01-11\n}")
    == "a day can't start inside braces"
}

test "only declarations stand above the first day" {
  declared = """
    grades defects
    certifications organic
    lot a: 1 g from "A"
    silo s: fifo holding a
    procedure p() \{ fill(s, draw(s, 1 g)) }
    """
  expect complaint("{declared}\nday 2027-01-11\np()\nday 2027-01-12") == "none"

  statement = each("fill(s, a)", "w = 1 g", "p()", "require a", "if a \{}", "repeat 0 \{}")
  expect complaint("{statement}\n{declared}\nday 2027-01-11")
    == "only declarations may stand above the first day"
}

// The file and offset of the mistake in these files, if there is one.
fn mistake_in(files: [Str]) -> (Int, Int)? {
  _ = parse(files.map(text => Source { name: "test", text })) catch e {
    return (e.at.file, e.at.offset)
  }

  none
}

test "only a file's own first `day` line refuses what's above it, once a day has started" {
  (monday, tuesday) = ("day 2027-01-11", "day 2027-01-12")
  line = each(`lot a: 1 g from "A"`, "silo s: fifo", "silo s: fifo holding a")
  expect mistake_in([line, "{line}\n{monday}"]) is none
  expect mistake_in([monday, line, tuesday]) is none
  expect mistake_in([monday, "{tuesday}\n{line}\nday 2027-01-13"]) is none
  expect mistake_in([monday, line, "", "\n{line}\n{line}\n{tuesday}"]) == (3, 1)
  expect mistake_in([tuesday, "{line}\n{monday}"]) == (1, 0)
}

test "`day` is still a name" {
  line = each("day = 2027-01-11", "day, b = f(day)", "day(1)", "repeat day \{ day = 1 }")
  expect parse_text(line)[..] is [:statement(_)]
  expect complaint("day") == "expected `=`, but found the end of the file"
}

test "`_` can't be used as a value, or declared" {
  line = each(
    "x = _",
    "x = 1 g + _",
    `waste("X", _)`,
    "_(a)",
    "require _",
    "repeat _ \{}",
    "grades a, _",
    "certifications _",
    `lot _: 1 g from "A"`,
    `lot a: 1 g from "A" certified _`,
    `lot a: 1 g from "A" graded 1% _`,
    "silo _: fifo",
    "silo s: fifo holding _",
    "procedure _() \{}",
    "procedure p(_: weight) \{}",
    "procedure p() -> lot \{ return _ }",
  )
  expect complaint(line) == "`_` isn't a name, and can only stand to the left of `=`"
}

test "a longer name may begin with `_`" {
  name = each("_spare", "__", "_1")
  expect complaint("silo {name}: fifo\nx = weight({name})") == "none"
}
