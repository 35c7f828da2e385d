import server/scenarios { CommandResult }
import ./c_model { c11_keywords, stdint_macros, stdint_types }
import ./examples { body_of, crane, header_of, rules_of, wren }
import ./main { run_on, with_tool }

const record = `struct A { uint8_t a; };`

test "macros are copied with their comments, and no blank line comes between two" {
  expect body_of("#define A1 1 // a\n\n/* b */\n# define B(x) #x  /* c\n */\n{record}\n#define C")
    == "#define A1 1 // a\n/* b */\n# define B(x) #x  /* c\n */\n\n{record}\n\n#define C"
}

test "a #define ends where a compiler ends it" {
  macro = each(
    `#define M "/*"`,
    `#define M "\"/*" '"' /* " */`,
    `#define M "\\" /* "` + "\n*/",
    `#define M '\'' "//" "é"`,
    `#define M don't /* a`,
    `#define M(a, ...) do { f(a##1, __VA_ARGS__); } while (0)`,
    "#define M 1 \\\n  struct B \{ int b; }; \\\r\n \\\r 2",
    "#define M \"a\\\n/*\"",
    "#define M /* a\n */ struct B \{ int b; };",
    "#define \\\nM\\\nN",
  )

  expect body_of(macro + each("\n", "\r", " \r\n", " \\\r\r") + record) == "{macro}\n\n{record}"
}

test "a #define is refused if its end is in doubt" {
  expect body_of("{record}\n#define M 1 " + each("\\ \n2", "??/\n2", "\\", "\\\\\n\n"))
    == "a.h:2:1: a #define can only go on after a backslash that's last on its line"
  expect body_of("#define M /\\\n" + each("*", "/", "/*") + " a\n{record} */")
    == "a.h:1:1: a comment's /* or // can't be split over two lines"
  expect body_of("#define M // a \\\n{record}")
    == "a.h:1:11: a // comment can't end in a backslash, or in ??/"
  expect body_of("#define " + each("", "1", "(a)") + "\n{record}")
    == "a.h:1:1: expected a macro's name after #define"
}

test "a macro that's repeated word for word is copied once" {
  expect header_of(["#define M (1+2) // a\n{record}", "// b\n#define  M ( 1 + /* c */ 2 )"])
    == header_of(["#define M (1+2) // a\n{record}"])
  again = each("", " (1+3)", "(1+2)", " 1+2", " (0x1+2)")
  expect header_of(["#define M (1+2)\n{record}", "#define M{again}"])
    == "b.h:1:1: M is declared twice"
  expect body_of("#define M \"a b\"\n#define M \"a  b\"") == "a.h:2:1: M is declared twice"
}

test "a macro's name can't be in a declaration, wherever the macro is" {
  struct = `struct A { const short n; FILE *file; void (*f)(int x); };`
  name = each("struct", "A", "const", "short", "n", "FILE", "x")
  macro = "#define {name}" + each("", " long", "(a) a")
  column = struct.cut_text(if name == "n" { "n;" } else { name }).0.size + 1
  message = "{name} is a macro, so it can only be in an array's length or a member's value"
  expect header_of([macro, struct]) == "b.h:1:{column}: {message}"
  expect header_of([struct, macro]) == "a.h:1:{column}: {message}"
}

test "a machine's rules and a comment aren't declarations" {
  expect body_of("#define order 1\n#define lark 2\n// lark\n{record}").ends_with(record)
}

test "a #define between fields or members stays there" {
  header = `
    typedef struct {
      uint8_t flags;  // a
    #define OPEN "};/*"  // b
    #define N 2
      uint8_t a[N];
    } A;

    enum {
    #define FIRST 1
      P = FIRST,
    #define SECOND 2
      Q = SECOND
    #define LAST Q
    };
    `
  expect body_of(header) == header
  expect body_of(header.replace("uint8_t a", "int a")).lines()[..7] == [
    `typedef struct {`,
    "  uint8_t flags;  // a",
    "  uint8_t _pad0[3];",
    `  #define OPEN "};/*"  // b`,
    "  #define N 2",
    "  int32_t a[N];",
    "} A;",
  ]
}

test "such a macro is like any other" {
  owner = "struct C \{ uint8_t c;\n#define N 2\n};"
  (a, b) = (`struct A { struct B b; };`, `struct B { uint8_t b[N]; };`)
  expect body_of("{a}\n{owner}\n{b}\n#define N 2") == "{owner}\n\n{b}\n\n{a}"
  expect body_of("#define N 2\n{owner}") == "#define N 2\n\nstruct C \{ uint8_t c;\n\n};"
  expect body_of(owner.replace("N", "c")).starts_with("a.h:1:20: c is a macro")
  expect body_of(owner.replace("define N 2", "pragma pack(1)"))
    == "a.h:2:1: only #define is supported inside a declaration"
}

test "padding never takes a macro's name" {
  expect body_of("struct A \{ uint8_t a; int b; };\n#define _pad0 1").contains(" uint8_t _pad1[3];")
}

test "a macro can't have a fixed-width type's name, even if no repair needs that type" {
  name = each("int16_t", "uint8_t", "int64_t", "int32_t")
  expect header_of([`struct A { short a; long b; };`, "\n#define {name} char"])
    == "b.h:2:1: {name} is already declared in <stdint.h>, which the new header includes"
}

// Each place that a name can be declared in, with an @ for the name.
const macro_places: [Str; 3] = ["#define @ 1", "#define @(x)", "enum \{\n#define @\nP };"]

const typedef_and_member_places: [Str; 5] = [
  "typedef uint8_t @;",
  "typedef char T, (*@)(void);",
  `typedef struct { char c; } @;`,
  `enum { P, @ };`,
  `typedef enum { @ = 1 } T;`,
]

const field_and_tag_places: [Str; 9] = [
  `struct B { char @; };`,
  `struct B { uint8_t b, @[2]; };`,
  `struct B { char *@; };`,
  `typedef struct { void (*@)(void); } B;`,
  `struct @ { char c; };`,
  "struct @;",
  `enum @ { P };`,
  "typedef struct @ *T;",
  `struct B { void (*f)(struct @ *); };`,
]

fn expect_refused(names: Str, places: [Str]) {
  for name in names.words() {
    for place in places {
      file = "{place.replace("@", name)}\nstruct A \{ float a; };"
      answer = body_of(file)
      expect (file, answer.starts_with("a.h:") and answer.contains(name)) == (file, true)
    }
  }
}

fn expect_accepted(names: Str, places: [Str]) {
  for name in names.words() {
    for place in places {
      file = "{place}\nstruct A \{ float a; };"
      expect body_of(file.replace("@", name))
        == body_of(file.replace("@", "Mine")).replace("Mine", name)
    }
  }
}

test "nothing can have the name of one of <stdint.h>'s macros" {
  expect_refused(stdint_macros, macro_places)
  expect_refused(stdint_macros, typedef_and_member_places)
  expect_refused(stdint_macros, field_and_tag_places)
}

test "only a field or a tag can have the name of one of its types" {
  expect_refused(stdint_types, macro_places)
  expect_refused(stdint_types, typedef_and_member_places)
  expect_accepted(stdint_types, field_and_tag_places)
}

test "only a macro can have a keyword's name" {
  expect_refused(c11_keywords, typedef_and_member_places)
  expect_refused(c11_keywords, field_and_tag_places)
  expect_accepted("if inline restrict _Bool", macro_places)
}

test "a parameter may be named SIZE_MAX" {
  expect_accepted("SIZE_MAX", [`struct B { void (*f)(int @); };`])
}

test "a name that's only like one of those is free" {
  names = "SIZE_MIN UINT8_MIN INT24_MAX INT8_WIDTH INT_MAX INTPTR_C int128_t size_t bool asm If"
  expect_accepted(names, macro_places)
  expect_accepted(names, typedef_and_member_places)
  expect_accepted(names, field_and_tag_places)
}

test "a macro that would change a field's type is a mistake" with scenarios {
  count = "#define short long\nstruct Count \{ short n; };"
  message = "short is a macro, so it can only be in an array's length or a member's value"
  rules = rules_of([wren(), crane()])
  with_tool(() => {
    expect run_on("", rules, "count.h", count)
      == CommandResult { exit_code: 2, stderr: "onelayout: count.h:2:16: {message}\n" }
  })
}

test "a name that would break the new header is a mistake" with scenarios {
  from_stdint = "is already declared in <stdint.h>, which the new header includes"
  (header, message) = each(
    (
      "enum Size \{ SIZE_MIN, SIZE_MAX };\nstruct Shirt \{ enum Size size; };",
      "1:23: SIZE_MAX {from_stdint}",
    ),
    (`typedef long long intmax_t; struct A { intmax_t a; };`, "1:19: intmax_t {from_stdint}"),
    (
      `struct Panel { uint8_t lamp; uint8_t switch; };`,
      "1:38: expected a field's name, but found 'switch'",
    ),
  )

  rules = rules_of([wren(), crane()])
  with_tool(() => {
    expect run_on("--only declarations ", rules, "p.h", header)
      == CommandResult { exit_code: 2, stderr: "onelayout: p.h:{message}\n" }
  })
}
