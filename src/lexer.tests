import ./source { Mistake }

fn spelled(text: Str) -> Text {
  tokenize(0, text)
    .map(token => match token.kind {
      :line_end => ";"
      :file_end => "."
      else => token.text
    })
    .join(" ")
}

test "words, numbers, texts and symbols are told apart" {
  expect tokenize(0, `a1 1.5kg "b # c" >=`).map(token => (token.kind, token.text)) == [
    (:word, "a1"),
    (:number, "1.5"),
    (:word, "kg"),
    (:quoted, "b # c"),
    (:symbol, ">="),
    (:file_end, ""),
  ]
}

test "comments and blank lines are dropped, and a line may be continued" {
  expect spelled("# one\r\n\r\na # two\r\n\r\nb # three") == "a ; b ."
  expect spelled("f(\na\n)\nb,\nc") == "f ( a ) ; b , c ."
}

test "an accented name is the same however it's stored" {
  expect spelled("tre\u{302}s") == spelled("tr\u{ea}s")
}

test "a bad character or text is a mistake" {
  expect tokenize(0, "a $") fails Mistake {
    message: "this character (U+0024) can't be used here",
    ..,
  }

  expect tokenize(0, "\"a\nb\"") fails Mistake { at: Position { offset: 0, .. }, .. }
  expect tokenize(0, "a \"\u{1b}[2J\"") fails Mistake { at: Position { offset: 2, .. }, .. }
}

// All that Unicode says must begin a new line, so an editor may show the text after it as code.
const new_lines: List<Text> = [
  "\n",
  "\r\n",
  "\r",
  "\u{b}",
  "\u{c}",
  "\u{85}",
  "\u{2028}",
  "\u{2029}",
]

test "what follows a comment on a new line is read or refused, and never skipped" {
  comment = each("#", "# café", "a # one # two ", "f(a, # three")
  new_line = each(new_lines)
  text = "{comment}{new_line}{each("", " \t", new_line)}code{each("", "\n")}"
  if new_line.has('\n') {
    expect spelled(text).words().has("code")
  } else {
    expect tokenize(0, text) fails Mistake { .. }
  }

  // It does no harm where there's nothing after it to skip.
  expect spelled("{comment}{new_line} {new_line}\ncode").words().has("code")
  expect spelled("{comment}{new_line}").ends_with(".")
}
