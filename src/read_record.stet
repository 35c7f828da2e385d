// Reads a C struct whose fields are numbers, other structs, pointers, or arrays of those.
import ./context { Context }
import ./header { Passage }
import ./names { TagKeyword, Type, standard_kind }
import ./numbers { Number, Sign }
import ./read_declarator { Declarator, read_declarator, read_name, times, too_large }
import ./records { Alias, Field, Kind, Record }
import ./source { Origin }
import ./tokens { Tokens }

pub type Declaration = record(Record) | passage(Passage)

// Reads a struct, or a forward declaration such as `struct Node;`.
pub fn read_struct(edit tokens: Tokens, edit context: Context) -> Declaration {
  heading = tokens.take_heading()
  tokens.demand("struct")
  start = tokens.origin()
  name = read_tagged(:struct, edit tokens, edit context)
  if tokens.next == ";" {
    context.needs.announce(name)
    return :passage(end_passage(edit tokens, heading))
  }

  fields = read_fields(edit tokens, edit context, name, start)
  :record(Record { name, fields, heading, ending: tokens.end_with(";") })
}

// Reads the tag after `struct` or `enum`, and returns the two words.
pub fn read_tagged(keyword: TagKeyword, edit tokens: Tokens, edit context: Context) -> Text {
  start = tokens.origin()
  tag = read_name(edit tokens, context.names, "the {keyword.name}'s name")
  context.names.take_tag(keyword, tag, start)
  name = "{keyword.name} {tag}"
  if keyword is :struct { context.needs.provide_tag(name) }
  name
}

// Passes the ';' that ends a declaration.
pub fn end_passage(edit tokens: Tokens, take heading: List<Text>) -> Passage {
  wording = tokens.end_with(";")
  Passage { heading, text: wording.text, beside: wording.beside }
}

// Reads the braces and all that's in them. The struct's name is at `start`.
pub fn read_fields(
  edit tokens: Tokens,
  edit context: Context,
  name: Str,
  start: Origin,
) -> List<Field> {
  tokens.demand("\{")
  var fields = List<Field>(), taken = Set<Text>()
  loop {
    read_inner_macros(edit tokens, edit context)
    if tokens.eat("}") { break }
    base = read_base(edit tokens, edit context)
    loop {
      field_start = tokens.origin()
      turn = context.needs.turn()
      declarator = read_declarator(edit tokens, edit context, base, "a field's name")
      field = field_of(base, declarator)
      if field.kind is :record(inner) { context.needs.need_body(inner, :held, turn) }
      if taken.has(field.name) {
        fail field_start.mistake("{name} has two fields named {field.name}")
      }

      taken.add(field.name)
      if tokens.next == ":" { fail tokens.origin().mistake("bit-fields aren't supported") }

      is_last = tokens.next != ","
      fields.push(Field { ..field, wording: tokens.end_with(if is_last { ";" } else { "," }) })
      if is_last { break }
    }
  }

  if fields.is_empty() { fail start.mistake("{name} has no fields") }
  fields
}

pub fn read_inner_macros(edit tokens: Tokens, edit context: Context) {
  while tokens.next == "#" { tokens.pass_inner_define(macro => context.define(macro)) }
}

// The type that begins a declaration. One with no kind, such as void, can only be pointed to.
pub data Base {
  kind: Kind?,
  spelling: Text,
  qualifiers: Text,
  origin: Origin,
  named: Type? = none,
  stands_for: Text? = none,  // The unknown type, if this is a typedef of one.
}

pub fn read_base(edit tokens: Tokens, edit context: Context) -> Base {
  var qualifiers = read_qualifiers(edit tokens), words = List<Text>()
  origin = tokens.origin()
  context.names.refuse_macro(tokens.next, origin)
  if tokens.next == "union" { fail origin.mistake("unions aren't supported") }

  var kind: Kind? = none, named: Type? = none, stands_for: Text? = none
  if tokens.eat("struct") {
    words.push(read_reference(:struct, edit tokens, edit context))
    kind = :record(words[0])
  } else if tokens.eat("enum") {
    words.push(read_reference(:enum, edit tokens, edit context))
    some(:type(declared)) =
      context.use(words[0]) else fail origin.mistake("{words[0]} isn't declared")
    named = declared
  } else if is_number_word(tokens.next) {
    while is_number_word(tokens.next) {
      words.push(tokens.word("a type"))
      qualifiers.add(read_qualifiers(edit tokens))
    }

    kind = number_spelled(words).map(number => Kind.number(number))
  } else {
    words.push(tokens.word("a type or '}'"))
    kind = standard_kind(words[0])
    if kind is none and context.use_or_assume(words[0], origin) is some(meaning) {
      match take meaning {
        :type(declared) => named = declared
        :unknown_type(unknown) => stands_for = unknown
        :macro(_) | :member(_) => fail origin.mistake("{words[0]} isn't a type")
      }
    }
  }

  qualifiers.add(read_qualifiers(edit tokens))
  Base {
    kind: kind else named?.kind,
    spelling: words.join(" "),
    qualifiers,
    origin,
    named,
    stands_for,
  }
}

// Reads the tag in a field's type, where no body may follow.
fn read_reference(keyword: TagKeyword, edit tokens: Tokens, edit context: Context) -> Text {
  if tokens.next != "\{" {
    name = read_tagged(keyword, edit tokens, edit context)
    if tokens.next != "\{" { return name }
  }

  fail tokens.origin().mistake("a struct or an enum can't be declared inside a struct")
}

pub fn read_qualifiers(edit tokens: Tokens) -> Text {
  var qualifiers = ""
  while tokens.next is "const" | "volatile" | "restrict" {
    qualifiers.add("{tokens.next} ")
    tokens.advance()
  }

  qualifiers
}

fn is_number_word(word: Str) -> Bool {
  word is "signed" | "unsigned" | "char" | "short" | "int" | "long" | "float" | "double"
}

// C allows the words in any order.
fn number_spelled(words: [Text]) -> Number? {
  signs = words.filter_map(word => Sign.from_name(word))
  if signs.size > 1 { return none }
  sign = signs.first() else Sign.signed
  match words.filter(word => Sign.from_name(word) is none).sorted().join(" ") {
    "char" => if signs.is_empty() { :plain_char } else { :fixed(sign, :bits8) }
    "short" | "int short" => :ordinary(sign, :short)
    "" | "int" => :ordinary(sign, :int)
    "long" | "int long" => :ordinary(sign, :long)
    "long long" | "int long long" => :ordinary(sign, :long_long)
    "float" if signs.is_empty() => :float
    "double" if signs.is_empty() => :double
    else => none
  }
}

pub fn field_of(base: Base, take declarator: Declarator) -> Field {
  Declarator { name, origin, stars, dimensions, count } = take declarator
  field = Field {
    name,
    kind: :address,
    spelling: "{base.spelling} {stars}",
    qualifiers: base.qualifiers,
    dimensions,
    count,
  }

  if not stars.is_empty() { return field }
  kind = base.kind else fail base.origin.mistake(base.why_unknown())
  named = base.named else return Field { ..field, kind, spelling: base.spelling }
  Field {
    ..field,
    kind,
    spelling: base.spelling,
    dimensions: field.dimensions + named.dimensions,
    count: times(count, named.count) else fail origin.mistake(too_large),
    alias: Frozen.of(Alias {
      dimension_count: named.dimensions.size,
      qualifiers: named.qualifiers,
    }),
  }
}

fn Base.why_unknown(self) -> Text {
  unknown = @stands_for else return "unknown type '{@spelling}'"
  "{@spelling} stands for the unknown type '{unknown}', so it can only be pointed to"
}
