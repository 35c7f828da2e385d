import server/scenarios { CommandResult }
import ./examples { Problem, body_of, crane, plan_of, rules_of, wren }
import ./main { run_on, unportable_line, with_tool }
import ./source { Source }

fn parse(body: Str) -> List<Field> {
  source = Source("in", "struct A \{\n{body}\n};")
  declaration = {
    var tokens = Tokens.new(source, 0), context = Context.new([])
    read_struct(edit tokens, edit context)
  } catch mistake {
    fail Problem { message: mistake.with_place([source]) }
  }

  :record(record) = declaration else panic("it has a body")
  record.fields
}

fn problem(body: Str) -> Text {
  _ = parse(body) catch Problem { message } { return message }
  "no problem"
}

fn meaning(spelling: Str) -> Text {
  :number(number) = parse("{spelling} x;")[0].type.kind else return "not a number"
  number.spelling()
}

test "each way to spell a number" {
  expect meaning("char") == "char"
  expect meaning("signed char") == "int8_t" and meaning("char unsigned") == "uint8_t"
  expect meaning("short int") == "short" and meaning("unsigned short") == "unsigned short"
  expect meaning("signed") == "int" and meaning("unsigned") == "unsigned int"
  expect meaning("long int") == "long" and meaning("long unsigned") == "unsigned long"
  expect meaning("long unsigned int long") == "unsigned long long"
  same = each("short", "int", "long", "long long", "float", "double")
  expect meaning(same) == same
  fixed = "{each("int", "uint")}{each(8, 16, 32, 64)}_t"
  expect meaning(fixed) == fixed
}

test "one declaration can have several fields, and a star belongs to just one" {
  fields = parse("const struct B *a, b[2][0x10], c[010];")
  expect fields.map(field => field.type.kind)
    == [:address, :record("struct B"), :record("struct B")]
  expect fields.map(field => field.type.count) == [1, 32, 8]
  expect fields[1].declarator() == "b[2][16]" and fields[1].type.qualifiers == [:const]
}

test "each way to spell an address" {
  declaration = each(
    "void *a;",
    "FILE * const *a;",
    "uintptr_t a;",
    "intptr_t a;",
    "int (*a)(int, void (*)(char));",
    "int (*a)[8];",
  )

  [field] = parse(declaration) else panic("expected one field")
  expect field.name == "a" and field.type.kind == :address and field.type.count == 1
  expect parse("char *(*handlers[3])(void);")[0].type.count == 3
}

test "what can't be laid out is refused" {
  expect problem("") == "in:1:8: struct A has no fields"
  expect problem("int a, a;") == "in:2:8: struct A has two fields named a"
  expect problem("int a : 3;") == "in:2:7: bit-fields aren't supported"
  expect problem("union U a;") == "in:2:1: unions aren't supported"
  expect problem("void a;") == "in:2:1: unknown type 'void'"
  expect problem("long double a;") == "in:2:1: unknown type 'long double'"
  expect problem("signed unsigned a;") == "in:2:1: unknown type 'signed unsigned'"
  expect problem("int32_t long;") == "in:2:9: expected a field's name, but found 'long'"
  expect problem("int a[0];") == "in:2:7: expected an array length of 1 or more, but found '0'"
  expect problem("int a[];") == "in:2:7: expected an array length of 1 or more, but found ']'"
  expect problem("int a[4294967296][4294967296];") == "in:2:19: this array is too large"
  expect problem("int (a);") == "in:2:6: expected '*', but found 'a'"
  expect problem("int (*a)(int;") == "in:2:13: expected ')', but found ';'"
}

table Bottom  | spelling: Str   | has_size: Bool {
  int         | "int"           | true
  long_double | "long double"   | true
  library     | "FILE"          | true
  void        | "const void"    | false
  hidden      | "struct Hidden" | false
}

type Step = pointer | restricted | array | open_array | function | parentheses | typedef
type Shape = sized | unsized | pointer | function_pointer | array | open_array | function

// A C type that's built up a step at a time. A name goes between `before` and `after`.
data Built {
  typedefs: Text = "",
  before: Text,
  after: Text = "",
  shape: Shape,
  addresses: Int = 0,  // How many a field of this type holds.
}

// Does nothing if C doesn't allow the step, or if the command has no such typedef.
fn Built.apply(edit self, step: Step) {
  match (step, @shape) {
    (:pointer, _) => {
      if @after.starts_with("[") or @after.starts_with("(") { @apply(:parentheses) }
      @before.add("*")
      @shape = if @shape is :function { :function_pointer } else { :pointer }
      @addresses = 1
    }
    (:restricted, :pointer) if not @before.ends_with("(") => @before.add("restrict const ")
    (:array, :sized | :pointer | :function_pointer | :array) =>
      @add_suffix("[2]", :array, 2 * @addresses)
    (:open_array, :sized | :pointer | :function_pointer | :array) =>
      @add_suffix("[]", :open_array, 0)
    (:function, :sized | :unsized | :pointer | :function_pointer) =>
      @add_suffix("(int, char *restrict)", :function, 0)
    (:parentheses, _) => {
      @before.add("(")
      @after = "){@after}"
    }
    (:typedef, :sized | :unsized | :pointer | :function_pointer | :array)
        if @before.has('*') or not @before.has('(') => {
      name = "T{@typedefs.size}"
      @typedefs.add("typedef {@before}{name}{@after};\n")
      @before = "{name} "
      @after = ""
    }
    else => {}
  }
}

fn Built.add_suffix(edit self, suffix: Str, shape: Shape, addresses: Int) {
  @after = suffix + @after
  @shape = shape
  @addresses = addresses
}

test "a pointer to any type is a raw address, and an array of them is counted" (
  bottom: Bottom,
  inside: [Step; 8],
  outside: [Step; 4],
) {
  var built = Built {
    before: "{bottom.spelling} ",
    shape: if bottom.has_size { :sized } else { :unsized },
  }

  for step in inside { built.apply(step) }
  built.apply(:pointer)
  for step in outside {
    if step is :restricted | :array | :typedef or (step is :parentheses and built.before.has('*')) {
      built.apply(step)
    }
  }

  file = "{built.typedefs}struct A \{ {built.before}a{built.after}; };\nstruct B \{ int b; };"
  expect body_of(file).ends_with("struct B \{\n  int32_t b;\n};")
  outcome = plan_of([file]).outcomes[0]
  expect outcome.revision.verdict == :unportable([0])
  expect outcome.record.fields[0].type.count == built.addresses
}

test "a typedef of an unknown type can only be pointed to" {
  (unknown, field) = (each("void", "FILE", "long double"), each("U u", "const U u[2]", "U *p, u"))
  expect body_of("typedef {unknown} T; typedef T U; struct A \{ {field}; };")
    .ends_with(": U stands for the unknown type '{unknown}', so it can only be pointed to")
}

test "what only looks like a pointer is still a mistake" {
  declaration = each(
    `struct B { int restrict b; };`,
    `struct B { char restrict *b; };`,
    `struct B { restrict uintptr_t b; };`,
    `struct B { int *b[]; };`,
    `struct B { int (*b[])[2]; };`,
    `struct B { int (*b)[2][]; };`,
    `struct B { int ((*b)[2])[]; };`,
    `struct B { int (*b)[2](void); };`,
    `struct B { int ((*b)(void))[2]; };`,
    `struct B { int *(b)(void); };`,
    `struct B { int (*b(void))[2]; };`,
    `struct B { int (*(*b)[2]; };`,
    `typedef restrict struct { int b; } B;`,
    "typedef restrict int T;",
    "typedef void T[2];",
    "typedef void T; typedef T U[2];",
    "typedef short char T;",
    "typedef static T;",
    "typedef T T;",
  )

  expect body_of("{declaration} struct A \{ int a; };").starts_with("a.h:1:")
}

test "no pointer keeps the other records from being repaired" with scenarios {
  pointers = `
    struct Buf { char *restrict p; };
    struct Door { Handle *p; };
    struct Log { Stream *p; };
    struct Jump { void (*(*table)[4])(void); };
    struct Row { int (*p)[]; };
    `
  start = `
    #include <stdio.h>
    typedef void Handle;
    typedef FILE Stream;
    struct Good { int x; };
    `
  expected = `
    /* onelayout: Records travel little-endian, and no machine swaps. */
    #include <stdint.h>
    #include <stdio.h>

    typedef void Handle;

    typedef FILE Stream;

    struct Good {
      int32_t x;
    };
    `
  left =
    pointers.lines().map(line => "\n/* onelayout: UNPORTABLE, so it's left as it was */\n{line}\n")
  rules = rules_of([wren(), crane()])
  with_tool(() => {
    expect run_on("--only declarations ", rules, "p.h", "{start}\n{pointers}") == CommandResult {
      exit_code: 1,
      stdout: "{expected}\n{left.join("")}",
      stderr: unportable_line,
    }
  })
}

test "the command names the typedef of an unknown type that a field holds" with scenarios {
  rules = rules_of([wren(), crane()])
  header = `
    typedef void Handle;
    struct Door { Handle *p, h; };
    `
  message = "p.h:2:15: Handle stands for the unknown type 'void', so it can only be pointed to"
  with_tool(() => {
    expect run_on("--only declarations ", rules, "p.h", header)
      == CommandResult { exit_code: 2, stderr: "onelayout: {message}\n" }
  })
}
