// Passes a function pointer's parameters. They make no difference to a layout, so they're only
// followed far enough to find what has to be declared first.
import ./context { Context }
import ./read_constant { skip_in_length }
import ./read_name { check_name }
import ./reserved { is_keyword }
import ./source { Origin }
import ./tokens { Tokens, is_name }

// This begins after the opening parenthesis.
pub fn skip_parameters(edit tokens: Tokens, edit context: Context) {
  var scan = Scan {}, depth = 1, brackets = 0
  while depth > 0 {
    match tokens.next {
      "(" => depth += 1
      ")" => depth -= 1
      "[" => brackets += 1
      "]" => brackets -= 1
      "" | ";" => fail tokens.expected("')'")
      else => {}
    }

    if scan.is_at_tag() {
      check_name(tokens, context.names, "the {scan.previous}'s name")
    }

    origin = tokens.origin()
    scan.is_in_length = brackets > 0

    // A tag is listed among the declaration's words, so that it can't become a macro later.
    if scan.is_in_length and (context.names.is_macro(tokens.next) or not scan.is_at_tag()) {
      skip_in_length(
        edit tokens,
        edit context,
        (token, edit inner) => scan.see(token, origin, edit inner),
      )
    } else {
      scan.see(tokens.next, origin, edit context)
      tokens.advance()
    }
  }
}

// What has been read of one parameter or operand, inside one pair of parentheses or brackets.
data Level {
  struct: Text? = none,       // The struct that its type is made from.
  is_held: Bool = false,      // No pointer or function comes between that struct and this.
  is_named: Bool = false,     // The place for a parameter's name has been passed.
  is_measured: Bool = false,  // It's an operand of sizeof, _Alignof or offsetof.
}

type Scan {
  level: Level = Level {},
  outer_levels: List<Level> = [],
  previous: Text = "(",  // The last token, apart from qualifiers.
  is_in_length: Bool = false,
  structs: Map<Text, Text> = Map(),  // Each parameter's struct, by the parameter's name.
}

fn Scan.is_at_tag(self) -> Bool { @previous is "struct" | "enum" | "union" }

fn Scan.see(edit self, token: Str, origin: Origin, edit context: Context) {
  if @is_in_length and is_name(token) {
    if @is_at_tag() {
      context.needs.need_name(token)
    } else {
      _ = context.use_or_assume(token, origin)
    }
  }

  match token {
    "const" | "volatile" | "restrict" | "_Atomic" | "register" => return
    "*" => @level.is_held = false
    "(" => @enter(Level {
      struct: @level.struct,
      is_held: @level.is_held and not @level.is_named,
      is_measured: @is_in_length and is_name(@previous),
    })
    "[" => {
      @need_body_if_held(edit context)
      @enter(Level {})
    }
    "," | ")" | "]" => {
      if @level.is_measured and not @level.is_named { @need_body_if_held(edit context) }
      @level = Level {}
      if token != "," and @outer_levels.pop() is some(outer) {
        @level = Level { ..outer, is_named: true }
      }
    }
    else => if is_name(token) { @see_word(token, origin, edit context) }
  }

  @previous = token
}

fn Scan.enter(edit self, take level: Level) { @outer_levels.push(replace(edit @level, level)) }

fn Scan.need_body_if_held(self, edit context: Context) {
  if @level.is_held and @level.struct is some(struct) { context.needs.need_body(struct, :measured) }
}

fn Scan.see_word(edit self, word: Str, origin: Origin, edit context: Context) {
  match @previous {
    "struct" => {
      struct = "struct {word}"
      context.needs.need_tag(struct, @is_in_length)
      @see_type(struct, is_held: true, edit context)
    }
    "enum" => _ = context.use_or_assume("enum {word}", origin)
    "(" | "," => if context.use_or_assume(word, origin) is some(:type(declared)) {
      @see_type(declared.struct, is_held: declared.type.kind is :record(_), edit context)
    } else if is_keyword(word) {
      @level.struct = none
    } else {
      @see_parameter(word, edit context)
    }
    else => @see_parameter(word, edit context)
  }
}

fn Scan.see_type(edit self, take struct: Text?, is_held: Bool, edit context: Context) {
  // A length may look inside a struct through a cast.
  if @is_in_length and not @level.is_measured and struct is some(name) {
    context.needs.need_body(name, :entered)
  }

  @level.struct = struct
  @level.is_held = is_held
}

// It may also do so through a parameter, as in `struct Line *line, char text[line->size]`.
fn Scan.see_parameter(edit self, name: Str, edit context: Context) {
  @level.is_named = true
  if @is_in_length {
    if @structs.get(name) is some(struct) { context.needs.need_body(struct, :entered) }
  } else if @level.struct is some(struct) {
    @structs[name] = struct
  }
}
