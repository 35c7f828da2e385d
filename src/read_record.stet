// Reads a C struct whose fields are numbers, other structs, pointers, or arrays of those.
import ./context { Context }
import ./declarations { Declaration }
import ./read_base { Base, read_base }
import ./read_declarator { Declarator, read_declarator }
import ./read_name { read_tagged }
import ./read_passage { end_passage, read_inner_macros }
import ./records { Alias, Field, Record }
import ./source { Origin }
import ./tokens { Tokens }

// Reads a struct, or a forward declaration such as `struct Node;`.
pub fn read_struct(edit tokens: Tokens, edit context: Context) -> Declaration {
  heading = tokens.take_heading()
  tokens.demand("struct")
  start = tokens.origin()
  name = read_tagged(:struct, edit tokens, edit context)
  if tokens.next == ";" {
    context.needs.announce(name)
    return :passage(end_passage(edit tokens, heading))
  }

  fields = read_fields(edit tokens, edit context, name, start)
  :record(Record { name, fields, heading, ending: tokens.end_with(";") })
}

// Reads the braces and all that's in them. The struct's name is at `start`.
pub fn read_fields(
  edit tokens: Tokens,
  edit context: Context,
  name: Str,
  start: Origin,
) -> List<Field> {
  tokens.demand("\{")
  var fields = List<Field>(), taken = Set<Text>()
  loop {
    read_inner_macros(edit tokens, edit context)
    if tokens.eat("}") { break }
    base = read_base(edit tokens, edit context)
    loop {
      field_start = tokens.origin()
      turn = context.needs.turn()
      declarator = read_declarator(edit tokens, edit context, base, "a field's name")
      field = field_of(base, declarator)
      if field.type.kind is :record(inner) { context.needs.need_body(inner, :held, turn) }
      if taken.has(field.name) {
        fail field_start.mistake("{name} has two fields named {field.name}")
      }

      taken.add(field.name)
      if tokens.next == ":" { fail tokens.origin().mistake("bit-fields aren't supported") }

      is_last = tokens.next != ","
      fields.push(Field { ..field, wording: tokens.end_with(if is_last { ";" } else { "," }) })
      if is_last { break }
    }
  }

  if fields.is_empty() { fail start.mistake("{name} has no fields") }
  fields
}

fn field_of(base: Base, take declarator: Declarator) -> Field {
  field_type = declarator.type_on(base)
  var field = Field { name: take declarator.name, type: field_type, spelling: base.spelling }
  if not declarator.stars.is_empty() {
    field.spelling.add(" {declarator.stars}")
  } else if base.meaning is :named(_) {
    field.alias = Frozen.of(Alias {
      own_qualifiers: base.qualifiers.size,
      own_dimensions: declarator.dimensions.size,
    })
  }

  field
}
