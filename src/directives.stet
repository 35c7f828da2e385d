// Reads the lines that begin with a `#`. Each of these is called with the `#` in hand.
part of tokens

// Returns the word after the `#`. One of the functions below then passes the rest of the line.
pub fn Tokens.read_directive(edit self) -> Text { @word_in_line() }

fn Tokens.word_in_line(edit self) -> Text {
  @skip_gap_in_line()
  @scanner.eat_while(word_bytes)
}

// Passes an #include along with its comments, and returns the file's name as it's written.
pub fn Tokens.end_include(edit self) -> Text {
  @skip_gap_in_line()
  start = @scanner.offset()
  if not @eat_file_name() {
    fail @origin_at(start).mistake("expected the name of a file")
  }

  name: Text = @scanner.text_since(start)
  @end_line("#include")
  name
}

// Passes the rest of a `#pragma once`. Returns false, and goes no further, if it's another pragma.
pub fn Tokens.end_pragma_once(edit self) -> Bool {
  if @word_in_line() != "once" { return false }
  @end_line("#pragma")
  true
}

// Passes an #ifndef and its #define, along with their comments, and returns the guard's name.
pub fn Tokens.end_guard(edit self) -> Text {
  start = @origin()
  name = @word_in_line()
  if not is_name(name) { fail start.mistake("expected a guard's name after #ifndef") }

  @end_line("#ifndef")
  if @next == "#" and @read_directive() == "define" {
    macro = @end_define()
    if macro.name == name and macro.body.is_empty() { return name }
  }

  fail start.mistake("#ifndef is only supported as a guard, with just '#define {name}' next")
}

pub fn Tokens.end_line(edit self, directive: Str) {
  @skip_gap_in_line()
  if @scanner.peek_byte() is some(byte) and not line_breaks.has(byte) {
    fail @origin_at(@scanner.offset()).mistake("expected the end of the {directive}'s line")
  }

  @advance()
}

// A line break inside a comment doesn't end a directive.
fn Tokens.skip_gap_in_line(edit self) {
  @scanner.skip_while(blanks)
  while @read_comment() is not none { @scanner.skip_while(blanks) }
}

// No comment begins inside a name. A bare word is a macro that stands for one.
fn Tokens.eat_file_name(edit self) -> Bool {
  for (opener, closer) in [('<', '>'), ('"', '"')] {
    if @scanner.peek() == opener {
      _ = @scanner.next()
      _ = @scanner.eat_chars_while(c => c != closer and c is not '\r' | '\n')
      return @scanner.next() == closer
    }
  }

  not @scanner.eat_while(word_bytes).is_empty()
}

pub data Macro {
  name: Text,
  has_parameters: Bool,
  body: List<Text>,  // The tokens after its name.
  text: Text,        // The whole #define as it's written, with the comments on its line.
  origin: Origin,
}

// Two macros are the same, word for word, if this is.
pub fn Macro.words(self) -> Text {
  "#{@name}{if @has_parameters { "" } else { " " }}{@body.join(" ")}"
}

// Passes a #define that's between two fields or members. If it's kept, it stays there, as a comment
// would.
pub fn Tokens.pass_inner_define<E>(edit self, keeps: fn(Macro) -> Bool fails E) {
  if @read_directive() != "define" {
    fail @origin().mistake("only #define is supported inside a declaration")
  }

  macro = @read_define()
  if keeps(macro) {
    @next = @source.text[@offset..][..macro.text.size]
    @comments.push(Comment { text: macro.text, is_trailing: false })
  } else {
    @next = ""
  }

  @advance()
}

// Passes a #define.
pub fn Tokens.end_define(edit self) -> Macro {
  macro = @read_define()
  @advance()
  macro
}

fn Tokens.read_define(edit self) -> Macro {
  var line = Line {}, end = @scanner.offset()
  loop {
    if @scanner.eat("\\\r\n") or @scanner.eat("\\\n") or @scanner.eat("\\\r") { continue }
    character = @scanner.peek() else break
    if character is '\r' | '\n' { break }
    if line.is_after_slash() and character is '/' | '*' {
      fail @origin().mistake("a comment's /* or // can't be split over two lines")
    }

    if line.quote is none and @read_comment() is some(comment) {
      line.push(' ')
      if not is_mark(comment) { end = @scanner.offset() }
    } else {
      line.push(character)
      _ = @scanner.next()
      if line.is_touching { end = @scanner.offset() }
    }
  }

  text: Text = @source.text[@offset..end].trim_end_chars(spaces)
  if before_joiner(text) is not none {
    fail @origin().mistake("a #define can only go on after a backslash that's last on its line")
  }

  if not (line.tokens.first() is some(first) and is_name(first)) {
    fail @origin().mistake("expected a macro's name after #define")
  }

  name = line.tokens.remove(0)
  Macro { name, has_parameters: line.has_parameters, body: line.tokens, text, origin: @origin() }
}

// Splits what follows a #define into tokens. It takes a character at a time, since a line can be
// continued even in the middle of a word.
type Line {
  tokens: List<Text> = [],
  has_parameters: Bool = false,
  is_touching: Bool = false,  // No blank or comment has followed the last token.
  quote: Char? = none,        // What began the string or the character that's open.
  is_escaped: Bool = false,
}

fn Line.push(edit self, character: Char) {
  piece = "{character}"
  if @quote is some(quote) {
    if character == quote and not @is_escaped { @quote = none }
    @is_escaped = character == '\\' and not @is_escaped
    @tokens[@tokens.size - 1].add(piece)
  } else if blanks.has(piece[0]) {
    @is_touching = false
  } else if @is_touching and are_one_token(@tokens[@tokens.size - 1], piece) {
    @tokens[@tokens.size - 1].add(piece)
  } else {
    if character == '(' and @is_touching and @tokens.size == 1 { @has_parameters = true }
    if character is '"' | '\'' { @quote = character }
    @tokens.push(piece)
    @is_touching = true
  }
}

fn Line.is_after_slash(self) -> Bool { @is_touching and @tokens[@tokens.size - 1] == "/" }

fn are_one_token(start: Str, piece: Str) -> Bool {
  (is_word(start) and is_word(piece)) or (start == piece and is_doubled(Char(piece[0])))
}
