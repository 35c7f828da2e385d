// Reads a field's or a typedef's name, with the stars, lengths and parameters around it.
import ./constants { plain_number }
import ./context { Context }
import ./read_base { Base, read_qualifiers }
import ./read_constant { read_constant }
import ./read_name { read_name }
import ./read_parameters { skip_parameters }
import ./records { Count, Length, Type }
import ./reserved { is_keyword }
import ./source { Origin }
import ./tokens { Tokens }

// A name and what's written around it, which mean nothing without a Base.
pub data Declarator {
  name: Text,
  origin: Origin,
  stars: Text,                    // Such as "*" or "(*)". It's empty unless this declares pointers.
  dimensions: List<Length> = [],  // Its own, and not those of what it points to.
}

pub fn Declarator.is_pointer(self) -> Bool { not @stars.is_empty() }

// What the part of a declarator that has been read ends in, going outward from the name.
type Layer = name | pointer | array | function

// This keeps its own stack, because the input chooses how deep the parentheses go.
pub fn read_declarator(
  edit tokens: Tokens,
  edit context: Context,
  base: Base,
  what: Str,
) -> Declarator {
  var levels: List<Text> = [read_stars(edit tokens)]
  while tokens.eat("(") { levels.push(read_stars(edit tokens)) }
  if levels.size > 1 and levels.all(stars => stars.is_empty()) { fail tokens.expected("'*'") }
  refuse_keyword_as_name(tokens, base, what)
  if base.qualifiers.has(:restrict) and not base.is_named_pointer() {
    fail base.origin.mistake("restrict can only qualify a pointer")
  }

  origin = tokens.origin()
  name = read_name(edit tokens, context.names, what)
  var declarator = Declarator {
    name,
    origin,
    stars: levels.join("(") + ")".repeat(levels.size - 1),
  }

  turn = context.needs.turn()
  var layer = Layer.name, count: Count = 1
  while levels.pop() is some(stars) {
    if layer is not :name { count = 1 }
    layer = declarator.read_suffixes(edit tokens, edit context, layer, edit count)
    if not stars.is_empty() { layer = :pointer }
    if not levels.is_empty() { tokens.demand(")") }
  }

  // Even an array that's only pointed to needs its items' size.
  if layer is :array and base.held_struct() is some(item) {
    context.needs.need_body(item, :measured, turn)
  }

  declarator
}

// `count` is the product of the array's lengths so far, so that the one that makes it too large is
// blamed.
fn Declarator.read_suffixes(
  edit self,
  edit tokens: Tokens,
  edit context: Context,
  inner: Layer,
  edit count: Count,
) -> Layer {
  if inner is :pointer and tokens.eat("(") {
    skip_parameters(edit tokens, edit context)
    return :function
  }

  var layer = inner
  while layer is not :function and tokens.eat("[") {
    // An array that's pointed to needs no length.
    if layer is not :pointer or tokens.next != "]" {
      start = tokens.origin()
      (value, wording) = read_length(edit tokens, edit context)
      count = times(count, value) else fail start.mistake(too_large)
      if layer is :name { @dimensions.push(Length { value, wording }) }
    }

    tokens.demand("]")
    if layer is :pointer { layer = :array }
  }

  layer
}

const too_large = "this array is too large"

fn times(count: Count, length: Int) -> Count? { Count.of(i128(count) * length) }

fn read_stars(edit tokens: Tokens) -> Text {
  var stars = ""
  while tokens.eat("*") {
    stars.add("*")
    _ = read_qualifiers(edit tokens)
  }

  stars
}

// Returns the length's value, and its wording unless it's a plain number.
fn read_length(edit tokens: Tokens, edit context: Context) -> (Int, Frozen<Text>?) {
  if tokens.next == "]" { fail tokens.expected("an array length of 1 or more") }

  // Most lengths are this simple, and so are quicker to read.
  if tokens.number() is some(number) and number >= 1 and tokens.is_just_before(']') {
    tokens.advance()
    return (number, none)
  }

  start = tokens.origin()
  value = read_constant(edit tokens, edit context)
  wording = tokens.phrase_since(start)
  if value < 1 {
    fail start.mistake("expected an array length of 1 or more, but found '{wording}'")
  }

  (value, if plain_number(wording) is none { Frozen.of(wording) } else { none })
}

// In `uint8_t const;`, what was meant as a name has been read as part of the type.
fn refuse_keyword_as_name(tokens: Tokens, base: Base, what: Str) {
  if not tokens.is_at_word() and is_keyword(tokens.previous) and tokens.previous != base.spelling {
    expected = tokens.expected(what).message
    fail tokens.origin().mistake("{expected} after the keyword '{tokens.previous}'")
  }
}

// Returns the type that the base and this give the name.
pub fn Declarator.type_on(self, base: Base) -> Type {
  var built = Type { kind: :address, qualifiers: base.qualifiers, dimensions: @dimensions }
  if not @is_pointer() {
    match base.meaning {
      :direct(kind) => built.kind = kind
      :named(named) => {
        built.kind = named.type.kind
        built.dimensions.extend(named.type.dimensions)
        for qualifier in named.type.qualifiers { built.qualifiers.push_unique(qualifier) }
      }
      :unknown => fail base.origin.mistake("unknown type '{base.spelling}'")
      :named_unknown(unknown) => fail base.origin.mistake(
        "{base.spelling} stands for the unknown type '{unknown}', so it can only be pointed to"
      )
    }
  }

  built.count = count_of(built.dimensions) else fail @origin.mistake(too_large)
  built
}

fn count_of(dimensions: [Length]) -> Count? {
  var count: Count = 1
  for length in dimensions { count = try times(count, length.value) }
  count
}
