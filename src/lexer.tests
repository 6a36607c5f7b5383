import ./source { Mistake }

fn spelled(text: Str) -> Text {
  tokenize(0, text)
    .map(token => match token.kind {
      :line_end => ";"
      :file_end => "."
      else => token.text
    })
    .join(" ")
}

test "words, numbers, texts and symbols are told apart" {
  expect tokenize(0, `a1 1.5kg "b # c" >=`).map(token => (token.kind, token.text)) == [
    (:word, "a1"),
    (:number, "1.5"),
    (:word, "kg"),
    (:quoted, "b # c"),
    (:symbol, ">="),
    (:file_end, ""),
  ]
}

test "comments and blank lines are dropped, and a line may be continued" {
  expect spelled("# one\r\n\r\na # two\r\n\r\nb # three") == "a ; b ."
  expect spelled("f(\na\n)\nb,\nc") == "f ( a ) ; b , c ."
}

test "an accented name is the same however it's stored" {
  expect spelled("tre\u{302}s") == spelled("tr\u{ea}s")
}

test "a bad character or text is a mistake" {
  expect tokenize(0, "a $") fails Mistake {
    message: "this character (U+0024) can't be used here",
    ..,
  }

  expect tokenize(0, "\"a\nb\"") fails Mistake { at: Position { offset: 0, .. }, .. }
  expect tokenize(0, "a \"\u{1b}[2J\"") fails Mistake { at: Position { offset: 2, .. }, .. }
}
