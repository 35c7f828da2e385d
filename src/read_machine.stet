// Reads a machine's rules, such as:
//
//   machine heron { order big; char signed; int 2; long 4; pointer 4; align 2; }
import ./machine { Alignment, ByteOrder, EnumSize, Machine, natural_alignments }
import ./numbers { FloatWidth, Sign, Width }
import ./tokens { Tokens }

// The rules that have been given so far. Each is filed under the words that name it.
type Rules {
  order: ByteOrder? = none,
  char_sign: Sign? = none,
  double: FloatWidth? = none,
  enum_size: EnumSize? = none,
  widths: Map<Text, Width> = Map(),
  alignments: Map<Text, Alignment> = Map(),
}

pub fn read_machine(edit tokens: Tokens) -> Machine {
  tokens.demand("machine")
  start = tokens.origin()
  name = tokens.word("the machine's name")
  tokens.demand("\{")
  var rules = Rules {}, given = Set<Text>()
  while tokens.next != "}" {
    rule_start = tokens.origin()
    rule = rules.read(edit tokens)
    if given.has(rule) { fail rule_start.mistake("'{rule}' is given twice") }

    given.add(rule)
    tokens.demand(";")
  }

  // Taking the wording keeps this machine's comments from being printed above the next record.
  _ = tokens.end_with("}")
  if tokens.next == ";" { _ = tokens.end_with(";") }
  rules.finish(name) catch Missing { rule } {
    fail start.mistake("machine {name} needs a rule for '{rule}'")
  }
}

// Reads one rule, and returns its name.
fn Rules.read(edit self, edit tokens: Tokens) -> Text {
  if tokens.eat("order") {
    @order = ByteOrder.from_name(tokens.next) else fail tokens.expected("'little' or 'big'")
    tokens.advance()
    "order"
  } else if tokens.eat("char") {
    @char_sign = Sign.from_name(tokens.next) else fail tokens.expected("'signed' or 'unsigned'")
    tokens.advance()
    "char"
  } else if tokens.next is "short" | "int" | "long" | "pointer" {
    var rule = tokens.word("a rule")
    if rule == "long" and tokens.eat("long") { rule = "long long" }
    @widths[rule] = read_width(edit tokens)
    rule
  } else if tokens.eat("double") {
    @double = next_float_width(tokens) else fail tokens.expected("a size of 4 or 8 bytes")
    tokens.advance()
    "double"
  } else if tokens.eat("enum") {
    @enum_size = EnumSize.from_name(tokens.next) else fail tokens.expected("'int' or 'smallest'")
    tokens.advance()
    "enum"
  } else if tokens.eat("record") {
    tokens.demand("align")
    @alignments["record align"] = read_alignment(edit tokens)
    "record align"
  } else if tokens.eat("align") {
    start = tokens.origin()
    alignment = read_alignment(edit tokens)
    var rule: Text = "align"
    if tokens.eat("for") {
      width = read_width(edit tokens)
      if width % alignment != 0 {
        fail start.mistake("an array of {width}-byte numbers can't align each to {alignment}")
      }

      rule = "align for {width}"
    }

    @alignments[rule] = alignment
    rule
  } else {
    fail tokens.expected(
      "order, char, short, int, long, double, enum, pointer, align, record or '}'"
    )
  }
}

fn read_width(edit tokens: Tokens) -> Width {
  width = next_width(tokens) else fail tokens.expected("a size from 1 to 8 bytes")
  tokens.advance()
  width
}

fn read_alignment(edit tokens: Tokens) -> Alignment {
  alignment = next_alignment(tokens) else fail tokens.expected("an alignment of 1, 2, 4, 8 or 16")
  tokens.advance()
  alignment
}

fn next_width(tokens: Tokens) -> Width? { Width.of(try tokens.number()) }
fn next_float_width(tokens: Tokens) -> FloatWidth? { FloatWidth.of(try tokens.number()) }
fn next_alignment(tokens: Tokens) -> Alignment? { Alignment.of(try tokens.number()) }

data Missing { rule: Text }

fn Rules.finish(self, name: Str) -> Machine {
  limit = @alignments.get("align") else fail Missing { rule: "align" }
  var alignments = natural_alignments(limit)
  for width in 1..=8 {
    if @alignments.get("align for {width}") is some(exception) { alignments[width - 1] = exception }
  }

  Machine {
    name,
    order: @order else fail Missing { rule: "order" },
    char_sign: @char_sign else fail Missing { rule: "char" },
    short: @widths.get("short") else 2,
    int: @widths.get("int") else fail Missing { rule: "int" },
    long: @widths.get("long") else fail Missing { rule: "long" },
    long_long: @widths.get("long long") else 8,
    double: @double else 8,
    enum_size: @enum_size else :int,
    pointer: @widths.get("pointer") else fail Missing { rule: "pointer" },
    alignments,
    record_alignment: @alignments.get("record align") else 1,
  }
}
