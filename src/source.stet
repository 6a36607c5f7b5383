// The program's files, and mistakes that point into them.
import unicode

pub data Source { name: Text, text: Text }

// `file` is an index into the list of Sources, and `offset` counts bytes.
pub data Position { file: Size, offset: Size }

// Another place that helps to explain a mistake, such as where a lot was consumed.
pub data Note { at: Position, message: Text }

pub data Mistake { at: Position, message: Text, notes: List<Note> = [] }

pub fn mistake(at: Position, message: Str) -> Mistake { Mistake { at, message } }

pub fn Mistake.noting(take self, at: Position, message: Str) -> Mistake {
  @notes.push(Note { at, message })
  self
}

pub fn Mistake.explain(self, sources: [Source]) -> Text {
  var text = quote(sources, @at, "error: {@message}")
  for note in @notes {
    text.add("\n{quote(sources, note.at, "note: {note.message}")}")
  }

  text
}

// As in "monday.coffee:12:5". The column counts characters.
pub fn Position.describe(self, sources: [Source]) -> Text {
  source = sources[@file]
  above = source.text[..@offset]
  "{source.name}:{above.count("\n") + 1}:{last_line(above).char_count() + 1}"
}

fn last_line(text: Str) -> Str {
  (head, tail) = text.cut_last('\n')
  tail else head
}

// Gives the position and the message, and then the line with a caret under that position.
fn quote(sources: [Source], at: Position, message: Str) -> Text {
  source = sources[at.file]
  before = last_line(source.text[..at.offset])
  (after, _) = source.text[at.offset..].cut('\n')
  indent = before.trim_start().replace("\t", " ")
  line = "{indent}{after}".replace("\t", " ")
  [
    "{at.describe(sources)}: {message}",
    "    {line.trim_end()}",
    "    {" ".repeat(unicode.display_width(indent))}^",
  ].join("\n")
}

test "a mistake shows its lines, and counts columns in characters" {
  sources = [Source { name: "a", text: "one\r\n\tcafé two\r\n" }]
  problem = mistake(Position { file: 0, offset: 12 }, "wrong")
    .noting(Position { file: 0, offset: 0 }, "see this")
  expect problem.explain(sources) == """
    a:2:7: error: wrong
        café two
             ^
    a:1:1: note: see this
        one
        ^
    """
}
