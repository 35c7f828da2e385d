// Splits an input file into C's words, numbers and punctuation, and keeps its comments.
part directives

import scan
import ./constants { plain_number }
import ./machine { ByteOrder }
import ./marks { is_mark, wire_in }
import ./records { Wording }
import ./source { Mistake, Origin, Source, with_line_feeds }

const word_bytes = ascii_set_where(c => c is 'a'..='z' | 'A'..='Z' | '0'..='9' | '_')
const line_breaks = ascii_set("\r\n")
const blanks = ascii_set(" \t\u{b}\u{c}")
const spaces = ascii_set(" \t\u{b}\u{c}\r\n")

data Comment { text: Text, is_trailing: Bool }

pub data Word { text: Str, origin: Origin }

// A cursor that always has one token in hand.
pub type Tokens {
  source: read Source,
  source_index: Size,
  scanner: scan.Scanner,
  pub readonly next: Str,  // A word, a number or punctuation. It's empty at the end.
  offset: Size,            // Where `next` begins.
  pub readonly previous: Str = "",
  written: Text = "",  // What's been passed since the last wording was taken.
  gap: Text = "",      // The spaces and comments before `next`.
  comments: List<Comment> = [],
  // Those that have been passed since the last heading was taken.
  pub readonly words: List<Word> = [],
  // Where the command's comments first say that records travel in each order.
  pub readonly wires: Map<ByteOrder, Origin> = Map(),
}

pub fn Tokens.new(source: Source, source_index: Size) -> Tokens {
  var tokens = Tokens { source, source_index, scanner: scan.new(source.text), next: "", offset: 0 }
  tokens.advance()
  tokens
}

// Returns the place of the next token.
pub fn Tokens.origin(self) -> Origin { @origin_at(@offset) }

fn Tokens.origin_at(self, offset: Size) -> Origin { Origin { source: @source_index, offset } }

pub fn Tokens.advance(edit self) {
  if @is_at_word() { @words.push(Word { text: @next, origin: @origin() }) }
  @pass_constant()
}

// Advances without listing a word, since a constant is where a macro's name is allowed.
pub fn Tokens.pass_constant(edit self) {
  @written.add(@gap)
  @written.add(@next)
  @read_gap()
  @offset = @scanner.offset()
  if @scanner.eat_while(word_bytes).is_empty() and @scanner.next() is some(first) {
    if is_doubled(first) and @scanner.peek() == first { _ = @scanner.next() }
  }

  @previous = @next
  @next = @scanner.text_since(@offset)

  // A mark that was dropped may have been all that kept two words apart.
  if is_word(@previous) and is_word(@next) and @gap.is_empty() { @gap.add(" ") }
}

fn is_word(token: Str) -> Bool { token.get(0) is some(first) and word_bytes.has(first) }

// `<<` is an operator, and `1--1` isn't `1 - -1`.
fn is_doubled(character: Char) -> Bool { character is '<' | '+' | '-' }

pub fn is_name(token: Str) -> Bool { is_word(token) and not token[0].is_digit() }

fn Tokens.read_gap(edit self) {
  @gap.clear()
  if @scanner.peek_byte() is some(byte) and byte != '/' and not spaces.has(byte) { return }
  var is_trailing = true
  loop {
    space = @scanner.eat_while(spaces)
    if has_line_break(space) { is_trailing = false }
    comment = @read_comment() else {
      @gap.add(space)
      return
    }

    if is_mark(comment) {
      @gap.add(space.trim_suffix("  "))
    } else {
      @gap.add("{space}{comment}")
      @comments.push(Comment { text: comment.trim_end(), is_trailing })
    }
  }
}

fn Tokens.read_comment(edit self) -> Text? {
  start = @scanner.offset()
  if @scanner.eat("//") {
    // A compiler would take the next line as part of the comment, along with any field on it.
    if before_joiner(@scanner.eat_until_one_of(line_breaks)) is not none {
      fail @origin_at(start).mistake("a // comment can't end in a backslash, or in ??/")
    }
  } else if @scanner.eat("/*") {
    if join_lines(@scanner.eat_until_text("*/")).contains("*/") {
      fail @origin_at(start).mistake("a comment's */ can't be split over two lines")
    }

    if not @scanner.eat("*/") { fail @origin_at(start).mistake("this comment never ends") }
  } else {
    return none
  }

  comment: Text = @scanner.text_since(start)
  if wire_in(comment) is some(order) and not @wires.has(order) { @wires[order] = @origin_at(start) }
  comment
}

// Returns the rest of a line that some compiler would join to the next. They differ on whether
// blanks can follow the backslash, and on whether ??/ is one.
fn before_joiner(line: Str) -> Str? {
  trimmed = line.trim_end_chars(blanks)
  trimmed.strip_suffix("\\") else trimmed.strip_suffix("??/")
}

fn join_lines(text: Str) -> Text {
  var joined = ""
  for line in with_line_feeds(text).split('\n') { joined.add(before_joiner(line) else "{line}\n") }

  joined
}

fn has_line_break(text: Str) -> Bool { text.find_in(line_breaks) is not none }

// Returns the comments that haven't been taken yet, and begins a new wording at the next token.
pub fn Tokens.take_heading(edit self) -> List<Text> {
  @written.clear()
  @gap.clear()
  @words.clear()
  replace(edit @comments, []).map(comment => comment.text)
}

// Passes the token that ends a field or a record, and returns how that was written.
pub fn Tokens.end_with(edit self, token: Str) -> Wording {
  above = replace(edit @comments, []).map(comment => comment.text)
  @demand(token)
  beside = @comments.filter(comment => comment.is_trailing).map(comment => comment.text)
  @comments.retain(comment => not comment.is_trailing)
  Wording { text: replace(edit @written, ""), above, beside }
}

// Passes a declaration that isn't copied. The comments above it go with the next declaration, and
// those in and beside it are dropped. `pass` has to stop at its ';'.
pub fn Tokens.drop_declaration<E>(edit self, pass: fn(edit Tokens) fails E) {
  var above = replace(edit @comments, [])
  pass(edit self)
  _ = @end_with(";")
  above.append(replace(edit @comments, []))
  @comments = above
}

// Returns the code that has been passed since `start`, on one line and without its comments.
pub fn Tokens.phrase_since(self, start: Origin) -> Text {
  var again = Tokens {
    source: @source,
    source_index: @source_index,
    scanner: scan.new(@source.text[start.offset..@offset]),
    next: "",
    offset: 0,
  }

  var phrase = ""
  again.advance()
  while not again.next.is_empty() {
    phrase.add(if again.gap.trim_chars(blanks).is_empty() { again.gap } else { " " })
    phrase.add(again.next)
    again.advance()
  }

  phrase
}

pub fn Tokens.eat(edit self, token: Str) -> Bool {
  if @next != token { return false }
  @advance()
  true
}

// Passes the pieces for as long as they come next. One may be several tokens, as a string is, and
// then has to be there letter for letter.
pub fn Tokens.eat_each(edit self, pieces: [Str]) -> Bool {
  for piece in pieces {
    if @next.size > piece.size or not @source.text[@offset..].starts_with(piece) { return false }
    end = @offset + piece.size
    while @offset < end { @advance() }
  }

  true
}

pub fn Tokens.demand(edit self, token: Str) {
  if not @eat(token) { fail @expected("'{token}'") }
}

pub fn Tokens.is_at_word(self) -> Bool { is_name(@next) }

pub fn Tokens.is_just_before(self, byte: u8) -> Bool { @scanner.peek_byte() == byte }

pub fn Tokens.word(edit self, what: Str) -> Text {
  if not @is_at_word() { fail @expected(what) }
  word: Text = @next
  @advance()
  word
}

// Returns the next token's value if it's a whole number, which is decimal, hex or octal as in C.
pub fn Tokens.number(self) -> Int? { plain_number(@next) }

pub fn Tokens.expected(self, what: Str) -> Mistake {
  found: Text = match @source.character_at(@offset) {
    some(character) if Int(character) < 128 => "'{@next}'"
    some(character) => "'{character}'"
    none => "the end of the file"
  }

  @origin().mistake("expected {what}, but found {found}")
}
