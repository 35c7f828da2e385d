// Splits an input file into C's words, numbers and punctuation.
import scan

pub data Source { name: Text, text: Text }

// A mistake in the input. The message begins with its place, if it has one.
pub data Problem { message: Text }

pub fn Source.problem(self, offset: Size, message: Str) -> Problem {
  position = scan.position(@text, offset)
  Problem { message: "{@name}:{position.line}:{position.column}: {message}" }
}

const word_bytes = ascii_set_where(c => c is 'a'..='z' | 'A'..='Z' | '0'..='9' | '_')
const spaces = ascii_set(" \t\r\n")

// A cursor that always has one token in hand.
pub type Tokens {
  source: read Source,
  scanner: scan.Scanner,
  pub readonly next: Str,     // A word, a number or one other character. It's empty at the end.
  pub readonly offset: Size,  // Where `next` begins.
}

pub fn Tokens.new(source: Source) -> Tokens {
  var tokens = Tokens { source, scanner: scan.new(source.text), next: "", offset: 0 }
  _ = tokens.scanner.eat("\u{feff}")
  tokens.advance()
  tokens
}

pub fn Tokens.advance(edit self) {
  @skip_comments()
  @offset = @scanner.offset()
  if @scanner.eat_while(word_bytes).is_empty() { _ = @scanner.next() }
  @next = @scanner.text_since(@offset)
}

fn Tokens.skip_comments(edit self) {
  loop {
    @scanner.skip_while(spaces)
    start = @scanner.offset()
    if @scanner.eat("//") {
      _ = @scanner.eat_until('\n')
    } else if @scanner.eat("/*") {
      _ = @scanner.eat_until_text("*/")
      if not @scanner.eat("*/") { fail @problem_at(start, "this comment never ends") }
    } else {
      return
    }
  }
}

// Skips the next token and the rest of its line, though a comment there may run on past it.
pub fn Tokens.skip_line(edit self) {
  loop {
    start = @offset
    @advance()
    if @next.is_empty() or @source.text[start..@offset].has('\n') { return }
  }
}

pub fn Tokens.eat(edit self, token: Str) -> Bool {
  if @next != token { return false }
  @advance()
  true
}

pub fn Tokens.demand(edit self, token: Str) {
  if not @eat(token) { fail @expected("'{token}'") }
}

pub fn Tokens.is_at_word(self) -> Bool {
  @next.get(0) is some(first) and word_bytes.has(first) and not first.is_digit()
}

pub fn Tokens.word(edit self, what: Str) -> Text {
  if not @is_at_word() { fail @expected(what) }
  word: Text = @next
  @advance()
  word
}

// Returns the next token's value if it's a whole number, which is decimal, hex or octal as in C.
pub fn Tokens.number(self) -> Int? {
  if (@next.strip_prefix("0x") else @next.strip_prefix("0X")) is some(digits) {
    return Int.of(try digits.parse_digits(16))
  }

  Int.of(try @next.parse_digits(if @next.starts_with("0") { 8 } else { 10 }))
}

pub fn Tokens.expected(self, what: Str) -> Problem {
  found = if @next.is_empty() { "the end of the file" } else { "'{@next}'" }
  @problem_at(@offset, "expected {what}, but found {found}")
}

pub fn Tokens.problem_at(self, offset: Size, message: Str) -> Problem {
  @source.problem(offset, message)
}
