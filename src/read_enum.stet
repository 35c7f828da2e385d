// Reads a C enum.
import ./constants { Flaw, to_int }
import ./context { Context }
import ./declarations { Declaration }
import ./names { NamedType }
import ./numbers { enum_holding }
import ./read_constant { read_constant }
import ./read_name { read_name, read_tagged }
import ./read_passage { end_passage, read_inner_macros }
import ./records { Kind, Type }
import ./tokens { Tokens }

// Reads an enum that's a declaration by itself.
pub fn read_enum(edit tokens: Tokens, edit context: Context) -> Declaration {
  heading = tokens.take_heading()
  _ = read_enum_type(edit tokens, edit context)
  :passage(end_passage(edit tokens, heading))
}

// Reads from the word `enum` through the closing brace, and declares the tag and the members.
pub fn read_enum_type(edit tokens: Tokens, edit context: Context) -> Kind {
  start = tokens.origin()
  tokens.demand("enum")
  name: Text? = if tokens.next == "\{" {
    none
  } else {
    read_tagged(:enum, edit tokens, edit context)
  }

  tokens.demand("\{")
  var values = List<Int>()
  read_inner_macros(edit tokens, edit context)
  loop {
    values.push(read_member(edit tokens, edit context, values.last()))
    read_inner_macros(edit tokens, edit context)
    if not tokens.eat(",") { break }
    read_inner_macros(edit tokens, edit context)
    if tokens.next == "}" { break }
  }

  tokens.demand("}")
  kind = Kind.number(enum_holding(values))
  if name is some(tagged) {
    context.declare(tagged, :type(NamedType { type: Type { kind } }), start)
  }

  kind
}

// Returns the member's value.
fn read_member(edit tokens: Tokens, edit context: Context, previous: Int?) -> Int {
  start = tokens.origin()
  name = read_name(edit tokens, context.names, "a member's name")
  exact: i128 = if tokens.eat("=") {
    read_constant(edit tokens, edit context)
  } else {
    i128(previous else -1) + 1
  }

  value = context.judges.judge(
    machines => to_int(exact, "{name}'s value of {exact}", machines)
  ) catch Flaw { message } {
    fail start.mistake(message)
  }

  context.declare(name, :member(value), start)
  value
}
