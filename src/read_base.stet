// Reads the type that begins a field's or a typedef's declaration.
import ./context { Context }
import ./names { NamedType, TagKeyword }
import ./numbers { Number, Sign }
import ./read_name { read_tagged }
import ./records { Kind, Qualifier }
import ./source { Origin }
import ./tokens { Tokens }

// The words before the first declarator, and what they mean.
pub data Base {
  spelling: Text,  // All but the qualifiers.
  qualifiers: List<Qualifier>,
  origin: Origin,
  meaning: BaseMeaning,
}

pub type BaseMeaning =
  | direct(Kind)         // It's spelled out, as `unsigned long` and `struct Cell` are.
  | named(NamedType)     // It's a typedef's or an enum's name.
  | unknown              // It can only be pointed to, as void and FILE can.
  | named_unknown(Text)  // It's a typedef of such a type.

// Returns the struct that it is, or is an array of.
pub fn Base.held_struct(self) -> Str? {
  match @meaning {
    :direct(:record(name)) => name
    :named(named) if named.type.kind is :record(name) => name
    else => none
  }
}

// Returns the struct that it holds or points to.
pub fn Base.struct(self) -> Str? {
  if @meaning is :named(named) { named.struct } else { @held_struct() }
}

pub fn Base.is_named_pointer(self) -> Bool {
  @meaning is :named(named) and named.type.kind is :address
}

pub fn read_base(edit tokens: Tokens, edit context: Context) -> Base {
  var qualifiers = read_qualifiers(edit tokens)
  origin = tokens.origin()
  context.names.refuse_macro(tokens.next, origin)
  if tokens.next == "union" { fail origin.mistake("unions aren't supported") }

  (spelling, meaning) = if tokens.eat("struct") {
    name = read_reference(:struct, edit tokens, edit context)
    (name, BaseMeaning.direct(:record(name)))
  } else if tokens.eat("enum") {
    name = read_reference(:enum, edit tokens, edit context)
    some(:type(declared)) = context.use(name) else fail origin.mistake("{name} isn't declared")
    (name, BaseMeaning.named(declared))
  } else if is_number_word(tokens.next) {
    read_number(edit tokens, edit qualifiers)
  } else {
    word = tokens.word("a type or '}'")
    found = look_up(word, origin, edit context)
    (word, found)
  }

  qualifiers.append(read_qualifiers(edit tokens))
  Base { spelling, qualifiers, origin, meaning }
}

// Reads a number's words, which may have qualifiers among them.
fn read_number(edit tokens: Tokens, edit qualifiers: List<Qualifier>) -> (Text, BaseMeaning) {
  var words = List<Text>()
  while is_number_word(tokens.next) {
    words.push(tokens.word("a type"))
    qualifiers.append(read_qualifiers(edit tokens))
  }

  spelling = words.join(" ")
  number = number_spelled(words) else return (spelling, :unknown)
  (spelling, :direct(:number(number)))
}

fn look_up(word: Str, origin: Origin, edit context: Context) -> BaseMeaning {
  if standard_kind(word) is some(kind) { return :direct(kind) }
  meaning = context.use_or_assume(word, origin) else return :unknown
  match take meaning {
    :type(declared) => :named(declared)
    :unknown_type(unknown) => :named_unknown(unknown)
    :macro(_) | :member(_) => fail origin.mistake("{word} isn't a type")
  }
}

// Reads the tag in a field's type, where no body may follow.
fn read_reference(keyword: TagKeyword, edit tokens: Tokens, edit context: Context) -> Text {
  if tokens.next != "\{" {
    name = read_tagged(keyword, edit tokens, edit context)
    if tokens.next != "\{" { return name }
  }

  fail tokens.origin().mistake("a struct or an enum can't be declared inside a struct")
}

pub fn read_qualifiers(edit tokens: Tokens) -> List<Qualifier> {
  var qualifiers = List<Qualifier>()
  while Qualifier.from_name(tokens.next) is some(qualifier) {
    qualifiers.push(qualifier)
    tokens.advance()
  }

  qualifiers
}

// The types from <stdint.h> that a field can have. An intptr_t exists only to hold an address.
table standard_kind(word: Str) -> Kind? {
  "int8_t"                  => :number(:fixed(:signed, :bits8))
  "int16_t"                 => :number(:fixed(:signed, :bits16))
  "int32_t"                 => :number(:fixed(:signed, :bits32))
  "int64_t"                 => :number(:fixed(:signed, :bits64))
  "uint8_t"                 => :number(:fixed(:unsigned, :bits8))
  "uint16_t"                => :number(:fixed(:unsigned, :bits16))
  "uint32_t"                => :number(:fixed(:unsigned, :bits32))
  "uint64_t"                => :number(:fixed(:unsigned, :bits64))
  "intptr_t" or "uintptr_t" => :address
  else                      => none
}

fn is_number_word(word: Str) -> Bool {
  word is "signed" | "unsigned" | "char" | "short" | "int" | "long" | "float" | "double"
}

// C allows the words in any order.
fn number_spelled(words: [Text]) -> Number? {
  signs = words.filter_map(word => Sign.from_name(word))
  if signs.size > 1 { return none }
  sign = signs.first() else Sign.signed
  match words.filter(word => Sign.from_name(word) is none).sorted().join(" ") {
    "char" => if signs.is_empty() { :plain_char } else { :fixed(sign, :bits8) }
    "short" | "int short" => :ordinary(sign, :short)
    "" | "int" => :ordinary(sign, :int)
    "long" | "int long" => :ordinary(sign, :long)
    "long long" | "int long long" => :ordinary(sign, :long_long)
    "float" if signs.is_empty() => :float
    "double" if signs.is_empty() => :double
    else => none
  }
}
