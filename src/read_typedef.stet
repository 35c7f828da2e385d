// Reads a C typedef, which may declare a struct or an enum in place.
import ./context { Context }
import ./declarations { Declaration }
import ./names { NamedType, Names }
import ./read_base { Base, read_base, read_qualifiers }
import ./read_declarator { Declarator, read_declarator }
import ./read_enum { read_enum_type }
import ./read_name { read_tagged }
import ./read_passage { end_passage }
import ./read_record { read_fields }
import ./records { Kind, Qualifier, Record, Type, Typedef, qualifier_prefix }
import ./reserved { is_keyword }
import ./tokens { Tokens }

// One of the names that a typedef declares.
data Synonym { name: Text, type: Type }

// Returns none if it only repeats an earlier typedef.
pub fn read_typedef(edit tokens: Tokens, edit context: Context) -> Declaration? {
  heading = tokens.take_heading()
  var ahead = copy tokens
  words = pass_declaration(edit ahead)
  if not context.names.add_typedef(words) {
    _ = pass_declaration(edit tokens)
    _ = tokens.end_with(";")
    return none
  }

  tokens.demand("typedef")
  qualifiers = read_qualifiers(edit tokens)
  has_body = words.has("\{")
  if has_body and tokens.next == "struct" {
    return :record(read_in_place(edit tokens, edit context, heading, qualifiers))
  }

  base = if has_body and tokens.next == "enum" {
    kind = read_enum_type(edit tokens, edit context)
    base_after_body(edit tokens, kind, qualifiers)
  } else {
    rest = read_base(edit tokens, edit context)
    if rest.meaning is :direct(:record(name)) { context.needs.announce(name) }
    Base { ..rest, qualifiers: qualifiers + rest.qualifiers }
  }

  for synonym in read_declarators(edit tokens, edit context, base) {
    // C allows a name for a struct that's still to come, but not an array of one.
    if synonym.type.kind is :record(inner) and not synonym.type.dimensions.is_empty() {
      context.needs.need_body(inner, :held)
    }
  }

  :passage(end_passage(edit tokens, heading))
}

// Reads from the word `struct` to the typedef's end.
fn read_in_place(
  edit tokens: Tokens,
  edit context: Context,
  take heading: List<Text>,
  qualifiers: [Qualifier],
) -> Record {
  tokens.demand("struct")
  start = tokens.origin()
  has_tag = tokens.next != "\{"
  spelling: Text = if has_tag { read_tagged(:struct, edit tokens, edit context) } else { "struct" }
  fields =
    read_fields(edit tokens, edit context, if has_tag { spelling } else { "this struct" }, start)
  after_body = tokens.origin()
  base = base_after_body(edit tokens, :record(spelling), qualifiers)
  synonyms = read_declarators(edit tokens, edit context, base)
  typedef = Typedef {
    opening: "typedef {qualifier_prefix(qualifiers)}{spelling}",
    closing: tokens.phrase_since(after_body),
  }

  name = if has_tag { spelling } else { name_by_typedef(synonyms, edit context.names) }
  Record {
    name,
    is_named: has_tag or synonyms.any(synonym => synonym.is_struct_itself()),
    fields,
    heading,
    typedef: Frozen.of(typedef),
    ending: tokens.end_with(";"),
  }
}

// Whether a typedef's name is neither a pointer nor an array.
fn Synonym.is_struct_itself(self) -> Bool {
  @type.kind is :record(_) and @type.dimensions.is_empty()
}

// Chooses the name of a struct with no tag, and points the typedef's names at it.
fn name_by_typedef(synonyms: [Synonym], edit names: Names) -> Text {
  plain = synonyms.first_where(synonym => synonym.is_struct_itself())
  name = plain?.name else synonyms[0].name
  for synonym in synonyms {
    if synonym.type.kind is :record(_) { names.set_kind(synonym.name, :record(name)) }
  }

  name
}

fn base_after_body(edit tokens: Tokens, take kind: Kind, qualifiers: [Qualifier]) -> Base {
  origin = tokens.origin()
  after = read_qualifiers(edit tokens)
  Base { spelling: "", qualifiers: qualifiers + after, origin, meaning: :direct(kind) }
}

// Passes all the tokens up to the ';' that ends a declaration, and returns them.
fn pass_declaration(edit tokens: Tokens) -> List<Text> {
  var words = List<Text>(), depth = 0
  while not tokens.next.is_empty() and (tokens.next != ";" or depth > 0) {
    if tokens.next == "#" and depth > 0 {
      tokens.pass_inner_define(macro => {
        words.push(macro.words())
        false
      })

      continue
    }

    if tokens.next == "\{" { depth += 1 } else if tokens.next == "}" { depth -= 1 }
    words.push(tokens.next)
    tokens.advance()
  }

  words
}

// Declares each name, and returns those whose types are known.
fn read_declarators(edit tokens: Tokens, edit context: Context, base: Base) -> List<Synonym> {
  var synonyms = List<Synonym>()
  loop {
    start = tokens.origin()
    declarator = read_declarator(edit tokens, edit context, base, "the typedef's name")
    if unknown_type(base, declarator) is some(unknown) {
      context.declare(declarator.name, :unknown_type(unknown), start)
    } else {
      synonym = Synonym { name: declarator.name, type: declarator.type_on(base) }
      named = NamedType { type: synonym.type, struct: base.struct() }
      context.declare(synonym.name, :type(named), start)
      synonyms.push(synonym)
    }

    if not tokens.eat(",") { return synonyms }
  }
}

// Returns the type that a typedef names, if C may have it but a field can only point to it.
fn unknown_type(base: Base, declarator: Declarator) -> Text? {
  if declarator.is_pointer() { return none }
  unknown = match base.meaning {
    :direct(_) | :named(_) => return none
    :unknown => base.spelling
    :named_unknown(spelling) => spelling
  }

  is_type = match unknown {
    "void" => declarator.dimensions.is_empty()
    "long double" | "double long" | "_Bool" => true
    else => not is_keyword(unknown.cut(' ').0)
  }

  if is_type { unknown } else { none }
}
