// Cuts a file into tokens.
import scan
import unicode
import ./source { Position, mistake }

pub type TokenKind = word | number | quoted | symbol | line_end | file_end

pub data Token { kind: TokenKind, text: Text, at: Position }

const blanks = ascii_set(" \t\r")
const number_parts = ascii_set("0123456789_.")
const text_ends = ascii_set("\"\r\n")

// Each comes before any that it begins with.
const symbols: List<Text> = [
  "->",
  "<=",
  ">=",
  "==",
  "!=",
  "<",
  ">",
  "=",
  "+",
  "-",
  "%",
  ":",
  ",",
  "(",
  ")",
  "\{",
  "}",
]

// The last token is always the file's end. A line doesn't end inside parentheses or after a comma.
pub fn tokenize(file: Size, text: Str) -> List<Token> {
  var input = scan.new(text), tokens = List<Token>(), open_parentheses = 0
  loop {
    input.skip_while(blanks)
    if input.eat("#") { skip_comment(edit input, file) }

    token = read_token(edit input, Position { file, offset: input.offset() })
    if token.is_symbol("(") { open_parentheses += 1 }
    if token.is_symbol(")") { open_parentheses -= 1 }
    if token.kind is :line_end {
      previous = tokens.last() else continue
      if open_parentheses > 0 or previous.is_symbol(",") or previous.kind is :line_end { continue }
    }

    tokens.push(token)
    if token.kind is :file_end { return tokens }
  }
}

// Only LF ends a line. An editor may show what follows any other line break as code, so that's
// refused and not skipped.
fn skip_comment(edit input: scan.Scanner, file: Size) {
  _ = input.eat_chars_while(character => not is_line_break(character))
  at = Position { file, offset: input.offset() }
  line_break = input.peek() else return
  if unicode.trim(input.eat_until('\n')).is_empty() { return }
  fail mistake(
    at,
    "this line break ({code_point(line_break)}) doesn't end the comment, so save the file with LF or CR LF line ends",
  )
}

fn is_line_break(character: Char) -> Bool {
  character is '\n' | '\u{b}' | '\u{c}' | '\r' | '\u{85}' | '\u{2028}' | '\u{2029}'
}

fn code_point(character: Char) -> Text { "U+{Int(character).hex(4).upper_ascii()}" }

pub fn Token.is_symbol(self, symbol: Str) -> Bool { @kind is :symbol and @text == symbol }

fn read_token(edit input: scan.Scanner, at: Position) -> Token {
  next = input.peek() else return Token { kind: :file_end, text: "", at }
  if input.eat("\n") { return Token { kind: :line_end, text: "", at } }
  if input.eat("\"") {
    return Token { kind: :quoted, text: read_quoted(edit input, at), at }
  }

  if next is '0'..='9' {
    return Token { kind: :number, text: input.eat_while(number_parts), at }
  }

  // Editors store an accented letter in two different ways, which have to be the same name.
  if next == '_' or unicode.is_letter(next) {
    return Token { kind: :word, text: unicode.nfc(input.eat_chars_while(is_word_part)), at }
  }

  for symbol in symbols {
    if input.eat(symbol) { return Token { kind: :symbol, text: symbol, at } }
  }

  fail mistake(at, "this character ({code_point(next)}) can't be used here")
}

fn is_word_part(character: Char) -> Bool {
  character is '_' | '0'..='9' | '\u{300}'..='\u{36f}' or unicode.is_letter(character)
}

fn read_quoted(edit input: scan.Scanner, at: Position) -> Text {
  text = input.eat_until_one_of(text_ends)
  if not input.eat("\"") {
    fail mistake(at, "this text has no closing quote on its line")
  }

  for character in text.chars {
    if character == '\t' or character.is_unsafe_to_print() {
      fail mistake(at, "this text has a control character, which would garble the report")
    }
  }

  unicode.nfc(text)
}
