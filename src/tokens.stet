// The words, numbers and punctuation of a rule file.
import scan { ParseError, Scanner }
import unicode
import ./values { Value }

type Number = Decimal(2)

const number_bytes = ascii_set("-0123456789.")

// `offset` is where the name is in the file, for errors that are found later.
pub data Name { text: Text, offset: Size }

pub type Tokens { scanner: Scanner }

// The scanner only ends a comment, or counts a line, at LF. CR LF has to come ahead of CR here.
const other_line_ends = ["\r\n", "\r", "\u{b}", "\u{c}", "\u{85}", "\u{2028}", "\u{2029}"]

pub fn with_lf_line_ends(text: Str) -> Text {
  var plain = copy text
  for end in other_line_ends { plain = plain.replace(end, "\n") }
  plain
}

pub fn Tokens.new(text: Str) -> Tokens {
  Tokens { scanner: scan.new(text.trim_prefix("\u{feff}"), scan.Comments { line: "#" }) }
}

pub fn Tokens.is_at_end(edit self) -> Bool { @scanner.skip_to_token() is none }

// Returns where the next token starts.
pub fn Tokens.offset(edit self) -> Size {
  _ = @scanner.skip_to_token()
  @scanner.offset()
}

// Returns what has been read from `start` on, with one space for each gap or comment.
pub fn Tokens.text_since(self, start: Size) -> Text {
  @scanner.text_since(start).lines().flat_map(line => line.cut('#').0.words().list()).join(" ")
}

pub fn Tokens.error_at(self, offset: Size, message: Str) -> ParseError {
  @scanner.error_at(offset, message)
}

// Returns an error about the next token.
pub fn Tokens.expected(edit self, wanted: Str) -> ParseError {
  offset = @offset()
  found = if @scanner.rest.words().first() is some(word) { "'{word}'" } else { "the end" }
  @error_at(offset, "expected {wanted}, but found {found}")
}

fn is_mark(c: Char) -> Bool {
  unicode.category(c) is :nonspacing_mark | :spacing_mark | :enclosing_mark
}

// Reads a name, which is empty if there's none.
pub fn Tokens.word(edit self) -> Name {
  offset = @offset()
  if @scanner.peek() is some(first) and is_mark(first) { return Name { text: "", offset } }
  text =
    @scanner.eat_chars_while(c => unicode.is_letter(c) or c is '0'..='9' | '-' | '_' or is_mark(c))
  Name { text, offset }
}

pub fn Tokens.name(edit self, wanted: Str) -> Name {
  name = @word()
  if name.text.is_empty() { fail @expected(wanted) }
  name
}

pub fn Tokens.eat_word(edit self, word: Str) -> Bool {
  start = @scanner
  if @word().text == word { return true }
  @scanner = start
  false
}

pub fn Tokens.expect_word(edit self, word: Str) {
  if not @eat_word(word) { fail @expected("'{word}'") }
}

pub fn Tokens.eat_symbol(edit self, symbol: Str) -> Bool { @scanner.eat_token(symbol) }

pub fn Tokens.expect_symbol(edit self, symbol: Str) {
  if not @eat_symbol(symbol) { fail @expected("'{symbol}'") }
}

// Reads a number, and returns it in hundredths.
pub fn Tokens.number(edit self) -> Value {
  offset = @offset()
  digits = @scanner.eat_while(number_bytes)
  if digits.is_empty() { fail @expected("a number") }
  read_number(digits)?.units
    else fail @error_at(offset, "'{digits}' is too large, or isn't a number with up to 2 decimals")
}

// `Number.read` allows extra decimals that are zeros, but 1.500 may well mean fifteen hundred.
fn read_number(digits: Str) -> Number? {
  if digits.cut('.').1 is some(decimals) and decimals.size > Number.places { return none }
  Number.read(digits)
}
