import ./source { Problem, Source }

fn parse(body: Str) -> List<Field> {
  source = Source("in", "struct A \{\n{body}\n};")
  var tokens = Tokens.new(source), names = Names.new([])
  :record(record) = read_struct(edit tokens, edit names) else panic("it has a body")
  record.fields
}

fn problem(body: Str) -> Text {
  _ = parse(body) catch Problem { message } { return message }
  "no problem"
}

fn meaning(spelling: Str) -> Text {
  :number(number) = parse("{spelling} x;")[0].kind else return "not a number"
  number.spelling()
}

test "each way to spell a number" {
  expect meaning("char") == "char"
  expect meaning("signed char") == "int8_t" and meaning("char unsigned") == "uint8_t"
  expect meaning("short int") == "short" and meaning("unsigned short") == "unsigned short"
  expect meaning("signed") == "int" and meaning("unsigned") == "unsigned int"
  expect meaning("long int") == "long" and meaning("long unsigned") == "unsigned long"
  expect meaning("long unsigned int long") == "unsigned long long"
  same = each(
    "short",
    "int",
    "long",
    "long long",
    "float",
    "double",
    "int8_t",
    "uint16_t",
    "int32_t",
    "uint64_t",
  )
  expect meaning(same) == same
}

test "one declaration can have several fields, and a star belongs to just one" {
  fields = parse("const struct B *a, b[2][0x10], c[010];")
  expect fields.map(field => field.kind) == [:address, :record("struct B"), :record("struct B")]
  expect fields.map(field => field.count) == [1, 32, 8]
  expect fields[1].declarator() == "b[2][16]" and fields[1].qualifiers == "const "
}

test "each way to spell an address" {
  declaration = each(
    "void *a;",
    "FILE * const *a;",
    "uintptr_t a;",
    "intptr_t a;",
    "int (*a)(int, void (*)(char));",
    "int (*a)[8];",
  )

  [field] = parse(declaration) else panic("expected one field")
  expect field.name == "a" and field.kind == :address and field.count == 1
  expect parse("char *(*handlers[3])(void);")[0].count == 3
}

test "what can't be laid out is refused" {
  expect problem("") == "in:1:8: struct A has no fields"
  expect problem("int a, a;") == "in:2:8: struct A has two fields named a"
  expect problem("int a : 3;") == "in:2:7: bit-fields aren't supported"
  expect problem("union U a;") == "in:2:1: unions aren't supported"
  expect problem("void a;") == "in:2:1: unknown type 'void'"
  expect problem("long double a;") == "in:2:1: unknown type 'long double'"
  expect problem("signed unsigned a;") == "in:2:1: unknown type 'signed unsigned'"
  expect problem("int32_t long;") == "in:2:9: expected a field's name, but found 'long'"
  expect problem("int a[0];") == "in:2:7: expected an array length of 1 or more, but found '0'"
  expect problem("int a[];") == "in:2:7: expected an array length of 1 or more, but found ']'"
  expect problem("int a[4294967296][4294967296];") == "in:2:19: this array is too large"
  expect problem("int (a);") == "in:2:6: expected '*', but found 'a'"
  expect problem("int (*a)(int;") == "in:2:13: expected ')', but found ';'"
}
