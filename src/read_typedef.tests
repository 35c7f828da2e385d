import server/scenarios { CommandResult }
import ./examples {
  body_of, crane, header_of, plan_of, reordered, rules_of, with_short_double, wren,
}
import ./findings { findings }
import ./main { run_on, unportable_line, with_tool }
import ./tables { offset_table }

// Returns the fields of a struct that has to be rewritten.
fn rewritten(typedefs: Str, fields: Str) -> Text {
  header = body_of("{typedefs}\nstruct A \{ {fields} long z; };")
  lines = header.lines().filter(line => line.starts_with("  ") and not line.contains("_pad"))
  lines[..lines.size - 1].map(line => "{line.trim()}").join(" ")
}

test "a rewritten field keeps its typedef's name if its width and sign stay" {
  kind = each("unsigned char", "short", "long long", "uint32_t", "float", "double", "struct B")
  typedefs = "struct B \{ uint8_t b; }; typedef {kind} T, Row[3]; typedef Row Grid[2];"
  expect rewritten(typedefs, "T t; const Row r[4]; Grid g;") == "T t; const Row r[4]; Grid g;"
}

test "otherwise it gets the fixed-width type, with the typedef's lengths and qualifiers" {
  typedefs = "#define N 3\ntypedef const unsigned Row[N + 1]; typedef volatile Row Grid[0x2];"
  expect rewritten(typedefs, "Row a; const Grid b[5u];")
    == "const uint32_t a[N + 1]; const volatile uint32_t b[5u][2][N + 1];"
  expect rewritten("typedef char Name[4];", "Name name;") == "int16_t name[4];"
}

test "a field's own qualifiers stay as they're written, and each of its typedef's is added once" {
  typedefs = "typedef volatile const int volatile Lost; typedef volatile short Kept;"
  expect rewritten(typedefs, "const Lost const a; const Kept const b;")
    == "const const volatile int32_t a; const const Kept b;"
}

test "findings and tables spell types as the declarations do" {
  plan =
    plan_of([`typedef short Kept[2]; typedef int Lost[2]; struct A { Kept k[3]; Lost l[1]; };`])
  expect findings(plan, plan.outcomes[0]).lines()[2..] == ["  l: Lost becomes int32_t"]
  rows = offset_table(plan, plan.outcomes[0], 0).lines()[2..]
  expect rows.map(row => row.words().list().join(" "))
    == ["0 12 Kept k[3] 0 12", "12 8 int32_t l[1][2] 12 4"]
}

test "a pointer is a raw address, whatever it's called" {
  typedef = each("void *T", "uintptr_t T", "int (*T)(void)", "FILE *T[2]", "struct Hidden U, *T")
  plan = plan_of(["typedef {typedef}; typedef int Row[3]; struct A \{ T t; Row *row; };"])
  expect plan.outcomes[0].revision.verdict == :unportable([0, 1])
  expect plan.outcomes[0].record.fields[1].type.count == 1
}

test "a typedef names only what a field can be or point to" {
  expect body_of("typedef void T[2];") == "a.h:1:9: unknown type 'void'"
  expect body_of("typedef union U T;") == "a.h:1:9: unions aren't supported"
  expect body_of("typedef int T(void);") == "a.h:1:14: expected ';', but found '('"
  expect body_of("typedef int;") == "a.h:1:12: expected the typedef's name, but found ';'"
  expect body_of(`enum { P }; typedef P *T;`) == "a.h:1:21: P isn't a type"
  expect body_of("typedef char T[0x100000000]; typedef T U[0x100000000];")
    == "a.h:1:40: this array is too large"
}

test "a typedef is declared before it's used, even behind a pointer" {
  expect header_of([`struct A { T t; };`, "typedef int T;"]) == "a.h:1:12: unknown type 'T'"
  expect header_of([`struct A { T *t; };`, "typedef int T;"])
    == "a.h:1:12: T is used before it's declared"
}

test "a typedef is declared once, unless it's repeated word for word" {
  (first, record) = ("typedef unsigned T;", `struct A { T t; };`)
  expect header_of([first, "// a\ntypedef  unsigned /* b */ T ; // c\n{record}"])
    == header_of([first, record])
  expect header_of([first, "typedef unsigned int T;"]) == "b.h:1:22: T is declared twice"
  expect header_of([first, `enum { T };`]) == "b.h:1:8: T is declared twice"
  expect header_of([first, "typedef unsigned T"])
    == "b.h:1:19: expected ';', but found the end of the file"
  expect body_of("typedef unsigned long uint32_t;").starts_with("a.h:1:23: uint32_t is already")
}

test "a name for a struct can come before it, but an array of one can't" {
  (name, pair, b) = ("typedef struct B B;", "typedef B Pair[2];", `struct B { uint8_t b; };`)
  a = `struct A { B b; };`
  expect reordered([name, pair, a, b]) == [name, b, pair, a]
  expect reordered([name, a, b, pair]) == [name, b, a, pair]
  expect reordered([name, a]) == ["a.h:2:1: in A.b, struct B isn't declared"]
  expect reordered([name, pair, `struct C { int c; };`]) == ["a.h:2:1: struct B isn't declared"]
  expect reordered([name, `struct B { B b; };`]) == ["a.h:2:1: in B.b, struct B contains itself"]
  expect reordered([name, pair, `struct B { Pair *p; };`])
    == ["a.h:3:1: this needs another declaration to come first, and that one needs this"]
}

test "the typedefs that a moved struct needs move with it, even those behind a pointer" {
  (a, t, u, other) =
    (`struct A { struct B b; };`, "typedef int T;", "typedef T U;", "typedef int V;")
  b = `struct B { U *u; };`
  expect reordered([a, t, other, u, b]) == [t, u, b, a, other]
}

test "a struct in a typedef stays in it" {
  header = `
    // a
    typedef /* b */ const  struct Tag { int a; // c
    } /* d */ volatile *Pointer,
      Name, Pair[1+1]; // e
    `
  expect body_of(header) == `
    // a
    typedef const struct Tag {
      /* b */
      int32_t a;  // c
      /* d */
    } volatile *Pointer, Name, Pair[1+1];  // e
    `
  agreed = header.replace("int a", "uint8_t a").replace("; // e", ";  // e")
  expect body_of(agreed) == agreed
}

test "a struct with no tag is called by its typedef's name" {
  plan = plan_of([
    `
      typedef struct { int a; } *Pointer, Pair[2], A, Other;
      typedef struct { Other other; Pair pair; } Three[3];
      typedef struct { Pointer p; } *Handle;
      typedef struct A { Three three; } Tagged;
      `,
  ])
  expect plan.outcomes.map(outcome => findings(plan, outcome).lines()[0] + "") == [
    "A: repaired, 4 bytes",
    "Three: repaired through its inner records, 12 bytes",
    "Handle: UNPORTABLE",
    "struct A: repaired through its inner records, 36 bytes",
  ]
}

test "an enum in a typedef has both its names, and stays as it's written" {
  typedef = `typedef const enum E { P = -1 } volatile T, Pair[2];`
  expect rewritten(typedef, "enum E e; T t; Pair p;")
    == "int32_t e; const volatile int32_t t; const volatile int32_t p[2];"
  expect body_of("{typedef} struct A \{ T t; };").starts_with("{typedef}\n")
}

test "a typedef with a body can be repeated word for word too" {
  header = `typedef enum E { P } T; typedef struct B { T t; } B; typedef struct { B b; } A;`
  expect header_of([header, header]) == header_of([header])
  expect header_of([header, `typedef struct { B c; } A;`]) == "b.h:1:25: A is declared twice"
  expect header_of([header, `typedef struct B { T t; } C;`])
    == "b.h:1:1: struct B is declared twice"
}

test "a typedef's name isn't known inside its own struct" {
  expect body_of(`typedef struct { Node *next; } Node;`)
    == "a.h:1:18: Node is used before it's declared"
  expect body_of(`typedef struct { } A;`) == "a.h:1:16: this struct has no fields"
}

test "a struct in a typedef is moved before one that uses its name" {
  (a, c, b) =
    (`struct A { struct B b; };`, `typedef struct { uint8_t c; } C;`, `struct B { C *c; };`)
  expect reordered([a, c, b]) == [c, b, a]
}

test "what a function pointer's parameters name is needed too" {
  (needed, parameter) = each(
    ("typedef int T;", "const T *t"),
    (`enum E { P };`, "enum E"),
    (`enum { P = 1 };`, "char text[P + 1]"),
    ("#define N 1", "void (*g)(char text[(N)])"),
  )

  (a, b) = (`struct A { struct B b; };`, "struct B \{ void (*f)(int x, {parameter}); };")
  expect reordered([a, "typedef int x;", needed, b]) == [needed, b, a, "typedef int x;"]
  expect body_of("{b}\n{needed}").ends_with("is used before it's declared")
}

test "a struct's tag stays known in a function pointer's parameters" {
  needed = each("struct C;", "typedef struct C *Link;")
  (a, b) = (`struct A { struct B b; };`, `struct B { void (*f)(struct C *); };`)
  expect reordered([a, needed, b]) == [needed, b, a]
  expect reordered([a, b, needed]) == [b, a, needed]
}

const everyday = `
  #ifndef A_H
  #define A_H
  #define N (2 + M) /* a */
  #define M \
    1u
  #define TITLE(x) "a\"/*" #x
  struct Node;
  typedef enum E { P = -1, Q = 1 << N, } E; // b
  typedef const int Row[Q][N], (*Hook)(struct Node *, E e[N]);
  typedef struct { E e; Row row; struct Node node;
  #define R 2
  } A, *Link;
  struct Node { char c[M]; };
  #endif
  `

// header_of panics if a second run changes the header, and that includes refusing it.
test "a damaged header is refused, or else gives one that stays as it is" {
  asserts = each(false, true)
  for at in 0..everyday.size {
    (start, rest) = (everyday[..at], everyday[at + 1..])
    for piece in [
      "", " ", "\n", "\\\n", "/**/", "//", "\"", "-", "*", ",", ";", "(", "}", "#", "N",
    ] {
      _ = header_of(["{start}{piece}{rest}"], asserts: asserts)
    }
  }

  expect header_of([everyday]).ends_with("} A, *Link;\n\n#endif\n")
}

test "obstacles are found through typedefs" with scenarios {
  rules = rules_of([with_short_double(wren()), crane()])
  header = `
    struct Node;
    typedef struct Node Node;
    typedef Node *Link;
    typedef double real;
    struct Node { real weight; Link next; };
    typedef struct { Node head; } List;
    `
  expected = `
    Records travel little-endian, and no machine swaps.

    struct Node: UNPORTABLE
      first disagreement: weight is 4 bytes on wren; 8 bytes on crane
      weight is a double, which is only 4 bytes on wren: declare it float if that's precise enough
      next is a raw address: send an index or an offset instead

    List: UNPORTABLE
      first disagreement: inside head, which is a Node at offset 0
      head is a Node, which is unportable
    `
  with_tool(() => {
    expect run_on("--only findings ", rules, "list.h", header)
      == CommandResult { exit_code: 1, stdout: "{expected}\n", stderr: unportable_line }
  })
}
