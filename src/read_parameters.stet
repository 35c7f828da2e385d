// Passes a function pointer's parameters. They make no difference to a layout, so they're only
// followed far enough to find what has to be declared first.
import ./names { Names }
import ./read_constant { skip_in_length }
import ./read_declarator { check_name }
import ./reserved { is_keyword }
import ./source { Origin }
import ./tokens { Tokens, is_name }

// This begins after the opening parenthesis.
pub fn skip_parameters(edit tokens: Tokens, edit names: Names) {
  var scan = Scan {}, depth = 1, brackets = 0
  while depth > 0 {
    match tokens.next {
      "(" => depth += 1
      ")" => depth -= 1
      "[" => brackets += 1
      "]" => brackets -= 1
      "" | ";" => fail tokens.expected("')'")
      else => {}
    }

    if scan.is_at_tag() { check_name(tokens, names, "the {scan.previous}'s name") }
    origin = tokens.origin()
    scan.is_in_length = brackets > 0

    // A tag is listed among the declaration's words, so that it can't become a macro later.
    if scan.is_in_length and (names.is_macro(tokens.next) or not scan.is_at_tag()) {
      skip_in_length(
        edit tokens,
        edit names,
        (token, edit known) => scan.see(token, origin, edit known),
      )
    } else {
      scan.see(tokens.next, origin, edit names)
      tokens.advance()
    }
  }
}

// What has been read of one parameter or operand, inside one pair of parentheses or brackets.
data Level {
  struct: Text? = none,       // The struct that its type is made from.
  is_held: Bool = false,      // No pointer or function comes between that struct and this.
  is_named: Bool = false,     // The place for a parameter's name has been passed.
  is_measured: Bool = false,  // It's an operand of sizeof, _Alignof or offsetof.
}

type Scan {
  level: Level = Level {},
  outer_levels: List<Level> = [],
  previous: Text = "(",  // The last token, apart from qualifiers.
  is_in_length: Bool = false,
  structs: Map<Text, Text> = Map(),  // Each parameter's struct, by the parameter's name.
}

fn Scan.is_at_tag(self) -> Bool { @previous is "struct" | "enum" | "union" }

fn Scan.see(edit self, token: Str, origin: Origin, edit names: Names) {
  if @is_in_length and is_name(token) {
    if @is_at_tag() { names.need(token) } else { _ = names.use_or_assume(token, origin) }
  }

  match token {
    "const" | "volatile" | "restrict" | "_Atomic" | "register" => return
    "*" => @level.is_held = false
    "(" => @enter(Level {
      struct: @level.struct,
      is_held: @level.is_held and not @level.is_named,
      is_measured: @is_in_length and is_name(@previous),
    })
    "[" => {
      @need_body_if_held(edit names)
      @enter(Level {})
    }
    "," | ")" | "]" => {
      if @level.is_measured and not @level.is_named { @need_body_if_held(edit names) }
      @level = Level {}
      if token != "," and @outer_levels.pop() is some(outer) {
        @level = Level { ..outer, is_named: true }
      }
    }
    else => if is_name(token) { @see_word(token, origin, edit names) }
  }

  @previous = token
}

fn Scan.enter(edit self, take level: Level) { @outer_levels.push(replace(edit @level, level)) }

fn Scan.need_body_if_held(self, edit names: Names) {
  if @level.is_held and @level.struct is some(struct) { names.need_body(struct) }
}

fn Scan.see_word(edit self, word: Str, origin: Origin, edit names: Names) {
  match @previous {
    "struct" => {
      struct = "struct {word}"
      if not @is_in_length { names.need_announcer(struct) }
      names.need_tag(struct)
      @see_type(struct, is_held: true, edit names)
    }
    "enum" => _ = names.use_or_assume("enum {word}", origin)
    "(" | "," => if names.use_or_assume(word, origin) is some(:type(declared)) {
      @see_type(declared.struct, is_held: declared.kind is :record(_), edit names)
    } else if is_keyword(word) {
      @level.struct = none
    } else {
      @see_parameter(word, edit names)
    }
    else => @see_parameter(word, edit names)
  }
}

fn Scan.see_type(edit self, take struct: Text?, is_held: Bool, edit names: Names) {
  // A length may look inside a struct through a cast.
  if @is_in_length and not @level.is_measured and struct is some(name) {
    names.need_earlier_body(name)
  }

  @level.struct = struct
  @level.is_held = is_held
}

// It may also do so through a parameter, as in `struct Line *line, char text[line->size]`.
fn Scan.see_parameter(edit self, name: Str, edit names: Names) {
  @level.is_named = true
  if @is_in_length {
    if @structs.get(name) is some(struct) { names.need_earlier_body(struct) }
  } else if @level.struct is some(struct) {
    @structs[name] = struct
  }
}
