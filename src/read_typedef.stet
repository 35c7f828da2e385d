// Reads a C typedef.
import ./names { Names, Type }
import ./read_record { Base, Declaration, end_passage, read_base, read_field }
import ./records { Field }
import ./tokens { Tokens }

// Returns none if it only repeats an earlier typedef.
pub fn read_typedef(edit tokens: Tokens, edit names: Names) -> Declaration? {
  heading = tokens.take_heading()
  var ahead = copy tokens
  words = pass_declaration(edit ahead)
  if not names.add_typedef(words) {
    _ = pass_declaration(edit tokens)
    _ = tokens.end_with(";")
    return none
  }

  tokens.demand("typedef")
  base = read_base(edit tokens, edit names)
  for declared in read_declarators(edit tokens, edit names, base) {
    // C allows a name for a struct that's still to come, but not an array of one.
    if declared.kind is :record(inner) and not declared.dimensions.is_empty() {
      names.need_record(inner)
    }
  }

  :passage(end_passage(edit tokens, heading))
}

// Passes all the tokens up to the ';' that ends a declaration, and returns them.
fn pass_declaration(edit tokens: Tokens) -> List<Text> {
  var words = List<Text>()
  while tokens.next is not "" | ";" {
    words.push(tokens.next)
    tokens.advance()
  }

  words
}

// Declares each name, and returns the field that the same words would declare in a struct.
fn read_declarators(edit tokens: Tokens, edit names: Names, base: Base) -> List<Field> {
  var fields = List<Field>()
  loop {
    start = tokens.offset
    field = read_field(edit tokens, edit names, base, "the typedef's name")
    names.declare(field.name, :type(Type.of(field)), start)
    fields.push(field)
    if not tokens.eat(",") { return fields }
  }
}
