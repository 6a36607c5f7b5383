fn parse_text(text: Str) -> List<Item> { parse([Source { name: "test", text }]) }

fn complaint(text: Str) -> Text {
  _ = parse_text(text) catch e { return e.message }
  "none"
}

test "an opening lot has its grades in grams" {
  items = parse_text("""
    lot a: 1.2 t from "Sítio A"
      certified organic, fairtrade
      graded 4% defects,
        70.5% large
    """)
  [:lot(lot)] = items else panic("that's one lot")
  expect lot.producer == "Sítio A" and lot.weight == 1_200_000
  expect lot.certifications.map(name => name.text) == ["organic", "fairtrade"]
  expect lot.grades.map(((name, grams)) => (name.text, grams))
    == [("defects", 48_000), ("large", 846_000)]
  expect lot.ungraded == 306_000
}

test "what a silo holds at the start is filled into it" {
  items = parse_text("silo s: fifo holding a, b")
  [:silo(_, :fifo), :statement(:assign([], :call(call)))] = items else panic("that's two items")
  expect call.callee.text == "fill" and call.arguments.size == 3
}

test "calls nest, and take each kind of literal" {
  items = parse_text(`a, b = f(g(), 5 g, 5%, 5, "x",)`)
  [:statement(:assign([_, _], :call(call)))] = items else panic("that's one assignment")
  expect call.arguments[..] is [
    :call(_),
    :literal(:weight(5), _),
    :literal(:percent(50_000), _),
    :literal(:count(5), _),
    :literal(:text(_), _),
  ]
}

test "a mistake says what was expected" {
  expect complaint(`lot a: 5 from "A"`) == "expected `g`, `kg` or `t`, but found `from`"
  expect complaint(`lot a: 1,5 kg from "A"`) == "expected `g`, `kg` or `t`, but found `,`"
  expect complaint(`lot a: 5 g from "A" graded 60% x, 41% y`)
    == "the grades of `a` add up to more than 100%"
  expect complaint("silo s: round") == "expected `mixing` or `fifo`, but found `round`"
  expect complaint("a = f(b") == "expected `,` or `)`, but found the end of the file"
  expect complaint("a = b c") == "expected the end of the line, but found `c`"
  expect complaint("a = lot") == "`lot` is a keyword, and can't be used here"
  expect complaint("f(".repeat(1000)) == "this is nested too deeply"
}
