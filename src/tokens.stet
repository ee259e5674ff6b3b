// Reads the names, numbers and punctuation of a source file.
import scan { ParseError, Scanner }
import ./span { Span }

const word_bytes = ascii_set_where(c => c is 'a'..='z' | 'A'..='Z' | '0'..='9' | '_')
const literal_bytes = ascii_set_where(c => word_bytes.has(c) or c == '.')

const keywords: Set<Text> = Set.of([
  "struct", "union", "packed", "routine", "if", "else", "return", "send", "clear", "true", "false",
  "sizeof",
])

const comments = scan.Comments { line: "//", open: "/*", close: "*/" }

pub type Tokens { scanner: Scanner }

pub data Name { text: Str, at: Size }

pub fn Name.is_keyword(self) -> Bool { keywords.has(@text) }

// Fails if the text's lines or comments might not end where a C compiler would end them.
pub fn Tokens.new(text: Str) -> Tokens {
  check_line_ends(text)
  var scanner = scan.new(text, comments)
  _ = scanner.eat("\u{feff}")
  Tokens { scanner }
}

// C ends a line at a lone carriage return, and joins one that ends in a backslash to the next. The
// author may have meant either reading, and the wrong one could hide a leak, so neither is chosen.
fn check_line_ends(text: Str) {
  var lines = scan.new(text)
  while not lines.is_at_end() {
    start = lines.offset()
    line = without_trailing_blanks(lines.eat_until('\n'))
    _ = lines.eat("\n")
    if line.find('\r') is some(at) {
      fail lines.error_at(start + at, "a carriage return can't end a line by itself")
    }

    // Joining could carry a `//` comment on, or complete a `*/`.
    joined = (line.strip_suffix("\\") else line.strip_suffix("??/")) else continue
    if joined.contains("//") or lines.rest.starts_with("/") {
      fail lines.error_at(
        start + joined.size,
        "C would join this line to the next, and end a comment somewhere else",
      )
    }
  }
}

// Compilers allow more than whitespace after a backslash, so any control character counts.
fn without_trailing_blanks(line: Str) -> Str {
  line[..(line.bytes.find_last_where(byte => byte > ' ') else -1) + 1]
}

// Returns the first byte of the next token, or none at the end of the text.
pub fn Tokens.peek(edit self) -> u8? {
  // Most calls are at a token already, and this is much quicker than looking for a comment.
  if @scanner.rest.get(0) is some(byte) and byte is '!'..='~' and byte != '/' { return byte }
  @scanner.skip_to_token()
}

// Returns the offset of the next token.
pub fn Tokens.start(edit self) -> Size {
  _ = @peek()
  @scanner.offset()
}

// Returns the text from `start` to the end of the token that was just read.
pub fn Tokens.span_since(self, start: Size) -> Span { Span { start, end: @scanner.offset() } }

pub fn Tokens.eat(edit self, punctuation: Str) -> Bool { @scanner.eat_token(punctuation) }

pub fn Tokens.eat_keyword(edit self, keyword: Str) -> Bool {
  @scanner.eat_keyword(keyword, word_bytes)
}

pub fn Tokens.need(edit self, punctuation: Str) {
  if not @eat(punctuation) { fail @expected("`{punctuation}`") }
}

// `what` describes the name, for the error if there isn't one.
pub fn Tokens.name(edit self, what: Str) -> Name {
  if not (@peek() is some('a'..='z' | 'A'..='Z' | '_')) { fail @expected(what) }
  at = @scanner.offset()
  Name { text: @scanner.eat_word(word_bytes), at }
}

// Reads a number whose value doesn't matter, if one comes next, and returns whether it did.
pub fn Tokens.eat_literal(edit self) -> Bool {
  if not (@peek() is some('0'..='9')) { return false }
  at = @scanner.offset()
  word = @scanner.eat_while(literal_bytes)
  if not is_literal(word) { fail @error_at(at, "`{word}` isn't a number") }
  true
}

fn is_literal(word: Str) -> Bool {
  if word.strip_prefix("0x") is some(hex) { return is_digits(hex, 16) }
  if word.strip_prefix("0b") is some(binary) { return is_digits(binary, 2) }
  (whole, fraction) = word.cut('.')
  is_digits(whole, 10) and is_digits(fraction else "0", 10)
}

fn is_digits(text: Str, radix: Int) -> Bool {
  not text.is_empty() and text.bytes.all(byte => byte.to_digit(radix) is not none)
}

// Reads a size, an offset or an index.
pub fn Tokens.count(edit self) -> Size {
  at = @start()
  word = @scanner.eat_word(word_bytes)

  // C would read this as octal, so the record would have another size there.
  if word.size > 1 and word[0] == '0' and word[1].is_digit() {
    fail @error_at(at, "a number can't begin with 0")
  }

  number = if word.strip_prefix("0x") is some(hex) {
    hex.parse_digits(16)
  } else {
    word.parse_digits(10)
  }

  if number is some(found) and Size.of(found) is some(size) { return size }
  fail @error_at(at, "expected a whole number, of at most 2^56")
}

pub fn Tokens.expected(self, what: Str) -> ParseError { @scanner.error("expected {what}") }

pub fn Tokens.error_at(self, at: Size, message: Str) -> ParseError {
  @scanner.error_at(at, message)
}

// Replaces each stretch of whitespace and comments in some code with one space.
pub fn on_one_line(code: Str) -> Text {
  var scanner = scan.new(code, comments), line = "", end = 0
  while scanner.skip_to_token() is not none {
    if scanner.offset() > end { line.push(' ') }
    line.push_char(scanner.next() else panic("a token was just seen"))
    end = scanner.offset()
  }

  line
}
