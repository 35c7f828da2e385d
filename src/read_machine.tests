import ./examples { Problem, heron }
import ./source { Source }

const heron_rules = "order big; char signed; int 2; long 4; pointer 4; align 2;"

fn parse(rules: Str) -> Machine {
  source = Source("in", "machine heron \{\n{rules}\n}")
  {
    var tokens = Tokens.new(source, 0)
    read_machine(edit tokens)
  } catch mistake {
    fail Problem { message: mistake.with_place([source]) }
  }
}

fn problem(rules: Str) -> Text {
  _ = parse(rules) catch Problem { message } { return message }
  "no problem"
}

test "six rules are enough" { expect parse(heron_rules) == heron() }

test "the optional rules can come in any order, among comments" {
  extras = "align 8 for 8; /* a */ long long 0x6; // b\n record align 010; short 1;"
  expect parse("{extras} {heron_rules}") == Machine {
    ..heron(),
    short: 1,
    long_long: 6,
    alignments: [1, 2, 1, 2, 1, 2, 1, 8],
    record_alignment: 8,
  }
}

test "no required rule is guessed" {
  rule = each("order big;", "char signed;", "int 2;", "long 4;", "pointer 4;", "align 2;")
  expect problem(heron_rules.replace(rule, ""))
    == "in:1:9: machine heron needs a rule for '{rule.cut(' ').0}'"
}

test "a mistake is reported with its place" {
  expect problem("int 9;") == "in:2:5: expected a size from 1 to 8 bytes, but found '9'"
  expect problem("int 0;") == "in:2:5: expected a size from 1 to 8 bytes, but found '0'"
  expect problem("align 3;") == "in:2:7: expected an alignment of 1, 2, 4, 8 or 16, but found '3'"
  expect problem("align 2 for 3;") == "in:2:7: an array of 3-byte numbers can't align each to 2"
  expect problem("int 2; int 2;") == "in:2:8: 'int' is given twice"
  expect problem("order é;") == "in:2:7: expected 'little' or 'big', but found 'é'"
  expect problem("int 2") == "in:3:1: expected ';', but found '}'"
  expect problem("int 2; /* and") == "in:2:8: this comment never ends"
}

test "a double has 4 or 8 bytes, and 8 by default" {
  expect parse("double 8; {heron_rules}") == heron()
  expect parse("double 4; {heron_rules}") == Machine { ..heron(), double: 4 }
  expect problem("double 4; double 4;") == "in:2:11: 'double' is given twice"
  size = each("0", "1", "2", "3", "5", "6", "7", "16", "float")
  expect problem("double {size};") == "in:2:8: expected a size of 4 or 8 bytes, but found '{size}'"
}

test "an enum is as wide as an int, unless it's the smallest that will do" {
  expect parse("enum int; {heron_rules}") == heron()
  expect parse("enum smallest; {heron_rules}") == Machine { ..heron(), enum_size: :smallest }
  expect problem("enum int; enum int;") == "in:2:11: 'enum' is given twice"
  expect problem("enum 2;") == "in:2:6: expected 'int' or 'smallest', but found '2'"
}
