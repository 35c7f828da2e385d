// Reads the type that begins a field's or a typedef's declaration.
import ./context { Context }
import ./names { TagKeyword, Type }
import ./numbers { Number, Sign }
import ./read_name { read_tagged }
import ./records { Kind }
import ./source { Origin }
import ./tokens { Tokens }

// The type that begins a declaration. One with no kind, such as void, can only be pointed to.
pub data Base {
  kind: Kind?,
  spelling: Text,
  qualifiers: Text,
  origin: Origin,
  named: Type? = none,
  stands_for: Text? = none,  // The unknown type, if this is a typedef of one.
}

pub fn read_base(edit tokens: Tokens, edit context: Context) -> Base {
  var qualifiers = read_qualifiers(edit tokens), words = List<Text>()
  origin = tokens.origin()
  context.names.refuse_macro(tokens.next, origin)
  if tokens.next == "union" { fail origin.mistake("unions aren't supported") }

  var kind: Kind? = none, named: Type? = none, stands_for: Text? = none
  if tokens.eat("struct") {
    words.push(read_reference(:struct, edit tokens, edit context))
    kind = :record(words[0])
  } else if tokens.eat("enum") {
    words.push(read_reference(:enum, edit tokens, edit context))
    some(:type(declared)) =
      context.use(words[0]) else fail origin.mistake("{words[0]} isn't declared")
    named = declared
  } else if is_number_word(tokens.next) {
    while is_number_word(tokens.next) {
      words.push(tokens.word("a type"))
      qualifiers.add(read_qualifiers(edit tokens))
    }

    kind = number_spelled(words).map(number => Kind.number(number))
  } else {
    words.push(tokens.word("a type or '}'"))
    kind = standard_kind(words[0])
    if kind is none and context.use_or_assume(words[0], origin) is some(meaning) {
      match take meaning {
        :type(declared) => named = declared
        :unknown_type(unknown) => stands_for = unknown
        :macro(_) | :member(_) => fail origin.mistake("{words[0]} isn't a type")
      }
    }
  }

  qualifiers.add(read_qualifiers(edit tokens))
  Base {
    kind: kind else named?.kind,
    spelling: words.join(" "),
    qualifiers,
    origin,
    named,
    stands_for,
  }
}

// Reads the tag in a field's type, where no body may follow.
fn read_reference(keyword: TagKeyword, edit tokens: Tokens, edit context: Context) -> Text {
  if tokens.next != "\{" {
    name = read_tagged(keyword, edit tokens, edit context)
    if tokens.next != "\{" { return name }
  }

  fail tokens.origin().mistake("a struct or an enum can't be declared inside a struct")
}

pub fn read_qualifiers(edit tokens: Tokens) -> Text {
  var qualifiers = ""
  while tokens.next is "const" | "volatile" | "restrict" {
    qualifiers.add("{tokens.next} ")
    tokens.advance()
  }

  qualifiers
}

// The types from <stdint.h> that a field can have. An intptr_t exists only to hold an address.
table standard_kind(word: Str) -> Kind? {
  "int8_t"                  => :number(:fixed(:signed, :bits8))
  "int16_t"                 => :number(:fixed(:signed, :bits16))
  "int32_t"                 => :number(:fixed(:signed, :bits32))
  "int64_t"                 => :number(:fixed(:signed, :bits64))
  "uint8_t"                 => :number(:fixed(:unsigned, :bits8))
  "uint16_t"                => :number(:fixed(:unsigned, :bits16))
  "uint32_t"                => :number(:fixed(:unsigned, :bits32))
  "uint64_t"                => :number(:fixed(:unsigned, :bits64))
  "intptr_t" or "uintptr_t" => :address
  else                      => none
}

fn is_number_word(word: Str) -> Bool {
  word is "signed" | "unsigned" | "char" | "short" | "int" | "long" | "float" | "double"
}

// C allows the words in any order.
fn number_spelled(words: [Text]) -> Number? {
  signs = words.filter_map(word => Sign.from_name(word))
  if signs.size > 1 { return none }
  sign = signs.first() else Sign.signed
  match words.filter(word => Sign.from_name(word) is none).sorted().join(" ") {
    "char" => if signs.is_empty() { :plain_char } else { :fixed(sign, :bits8) }
    "short" | "int short" => :ordinary(sign, :short)
    "" | "int" => :ordinary(sign, :int)
    "long" | "int long" => :ordinary(sign, :long)
    "long long" | "int long long" => :ordinary(sign, :long_long)
    "float" if signs.is_empty() => :float
    "double" if signs.is_empty() => :double
    else => none
  }
}

pub fn Base.why_unknown(self) -> Text {
  unknown = @stands_for else return "unknown type '{@spelling}'"
  "{@spelling} stands for the unknown type '{unknown}', so it can only be pointed to"
}
