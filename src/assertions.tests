import ./examples { body_of, header_of }

const record = `struct A { uint8_t a[2]; };`
const own = `_Static_assert(sizeof(struct A) == 2, "onelayout: struct A should be 2 bytes");`
const refusal = "your own _Static_assert is refused, since a repair could make it false"

// This checks that a second run with --assert changes nothing, as body_of does.
fn asserted(file: Str) -> Text { body_of(file, asserts: true) }

test "the command's own assertion is written afresh, and only on request" {
  found = each(own, own.replace("2", "40"), own.replace("2 bytes", "1 byte").replace("2", "1"))
  expect asserted("{record}\n{found}") == "{record}\n{own}"
  expect body_of("{record}\n{found}") == record
}

test "it goes if its record has become unportable" {
  pointer = `struct A { void *a; };`
  expect asserted("{pointer}\n{own}") == body_of(pointer)
}

test "it's still known after a formatter has been over it" {
  spaced = own.replace("(", " ( ").replace(" == ", "==").replace(", ", ",\r\n    ")
  expect asserted("{record} {spaced}") == "{record}\n{own}"
}

test "it moves with its record, and stays under every comment beside that" {
  (outer, beside) = (`struct B { struct A a; };`, "  /* a\n */  // b")
  expect asserted("{outer}\n{record}{beside}\n{own}")
    == "{record}{beside}\n{own}\n\n{outer}\n{own.replace("struct A", "struct B")}"
}

test "a comment above it goes with the next declaration, and one in or beside it is dropped" {
  commented = own.replace(",", ", /* b */")
  expect body_of("{record}\n// a\n{commented} // c\n// d\n#define N")
    == "{record}\n\n// a\n// d\n#define N"
}

test "the words of its message can be macros" {
  macro = "#define " + each("onelayout", "should", "be", "bytes")
  expect asserted("{macro}\n{record}") == "{macro}\n\n{record}\n{own}"
  expect asserted("{record}\n{macro}") == "{record}\n{own}\n\n{macro}"
}

test "a comment takes its place if a macro could change what sizeof means" {
  macro = "#define sizeof(x) 1"
  expect asserted("{macro}\n{record}")
    == "{macro}\n\n{record}\n/* onelayout: no assertion, since sizeof is a macro */"
  expect body_of("{macro}\n{record}") == "{macro}\n\n{record}"
}

test "a macro may stand in for a compiler's _Static_assert" {
  macro = "#define _Static_assert(fact, message) extern char check[(fact) ? 1 : -1]"
  expect asserted("{macro}\n{record}") == "{macro}\n\n{record}\n{own}"
}

test "a header that's read twice may have its assertions twice" {
  header = asserted(`typedef struct { int a; } A;`)
  expect header_of([header, header], asserts: true) == header_of([header], asserts: true)
}

test "any other assertion is a mistake, however like the command's it is" {
  (from, to) = each(
    ("onelayout: ", ""),
    ("2 bytes", "2 bytes, or my link breaks"),
    ("2 bytes", "3 bytes"),
    ("should be", "should  be"),
    ("should be", "should /* be"),
    ("bytes\"", "bytes\" \"!\""),
    ("==", "<="),
    ("==", "= ="),
    ("== 2", "== 20"),
    ("== 2", "== 2 * 1"),
    ("== 2", "== 2 && sizeof(int) == 2"),
    ("sizeof", "_Alignof"),
    ("sizeof", "sizeof2"),
    ("(struct A)", "(struct A *)"),
    ("(struct A)", "(struct B)"),
    (";", ""),
  )

  file = "{record} struct B \{ int b; };\n{own.replace(from, to)}"
  expect body_of(file, asserts: each(false, true)) == "a.h:2:1: {refusal}"
}

test "so is one about anything but a record that's been declared" {
  types = `typedef enum { P } Mode; typedef struct { char a; } Line[2], *Link; typedef struct A T;`
  name = each("int", "uint16_t", "size_t", "Mode", "Line", "Link", "T", "struct tm", "struct B")
  expect asserted("{types} {record}\n{own.replace("struct A", name)} struct B \{ int b; };")
    == "a.h:2:1: {refusal}"
}

test "so is one that's cut short" {
  for end in "_Static_assert".size..own.size {
    expect asserted("{record}\n{own[..end]}") == "a.h:2:1: {refusal}"
  }
}
