import ./c_model { dialects }

const one_machine = "machine m \{ order big; char signed; int 2; long 4; pointer 4; align 2; }"

// Returns the records' names in order, or else the problem.
fn records_in(text: Str) -> Text {
  sources = [Source("machines", one_machine), Source("in", text)]
  input = read_input(sources) catch mistake { return mistake.with_place(sources) }
  input.records.map(record => "{record.name.trim_prefix("struct ")}").join(" ")
}

test "inner records come first, and the rest keep their order" {
  expect records_in(`struct B { int x; }; struct A { struct B b; };`) == "B A"
  outer = `struct A { struct C c, d; struct B b; }; struct D { int x; };`
  expect records_in(outer + `struct B { struct C c; }; struct C { int x; };`) == "C B A D"
}

test "a record may point to itself, but not contain itself" {
  expect records_in(`struct A { struct A *next; struct Unknown *other; };`) == "A"
  expect records_in(`struct A { struct A a; };`) == "in:1:1: in A.a, struct A contains itself"
  expect records_in(`struct A { struct B b; }; struct B { struct A a[2]; };`)
    == "in:1:27: in B.a, struct A contains itself"
}

test "an #include is skipped, and other directives are refused" {
  expect records_in("\u{feff}#include <stdint.h> /* a\r\nb */\r\nstruct A \{ int x; };\r\n") == "A"
  expect records_in("#include CONFIG_H\nstruct A \{ int x; };\n#include<a.h>") == "A"
  expect records_in("#include <a.h\n>") == "in:1:10: expected the name of a file"
  expect records_in("#pragma pack(1)\nstruct A \{ int x; };")
    == "in:1:1: only #include, #define and guards are supported"
}

test "names have to be declared, and just once" {
  expect records_in(`struct A { struct B b; };`) == "in:1:1: in A.b, struct B isn't declared"
  expect records_in(`struct A { int x; }; struct A { int x; };`)
    == "in:1:22: struct A is declared twice"
  expect records_in(one_machine) == "in:1:1: machine m is described twice"
}

test "a machine may end in a semicolon, as a struct does" {
  expect records_in(one_machine.replace(" m ", " n ") + `; struct A { int x; };`) == "A"
}

test "there has to be a machine and a record" {
  expect records_in("") == "no struct is declared"
  expect read_input([Source("in", `struct A { int x; };`)]) fails Mistake {
    origin: none,
    message: "no machine is described",
  }
}

test "anything else at the top level is refused" {
  expect records_in("union A;")
    == "in:1:1: expected 'machine', 'struct', 'enum' or 'typedef', but found 'union'"
  expect records_in(`struct A { int x; }`) == "in:1:20: expected ';', but found the end of the file"
}

test "a // comment never hides the next line" {
  expect records_in("#include <a.h>\rstruct A \{ int x; }; // a\rstruct B \{ int x; };\r") == "A B"
  expect records_in("struct A \{ int x; // a \\\n int y; };")
    == "in:1:19: a // comment can't end in a backslash, or in ??/"
}

test "a comment is refused if joining two lines would move its end" {
  expect records_in("struct A \{ char a; /* a *\\\n/ long b; /* b */ };")
    == "in:1:20: a comment's */ can't be split over two lines"
  for ending in ["??/", "\\\u{b}"] {
    expect records_in("struct A \{ char a; // a{ending}\n long b;\n};")
      == "in:1:20: a // comment can't end in a backslash, or in ??/"
  }
}

// Returns the records' names, or none if the text is refused.
fn names(text: [u8]) -> List<Text>? {
  input = read_input([Source("machines", one_machine), Source("in", text)]) catch Mistake { .. } {
    return none
  }

  input.records.map(record => record.name)
}

// The command may refuse a file only if some compiler would, or if it has lines to be joined.
fn expect_read_as_in_c(file: Str) {
  found = names(file)
  if found is none and (file.has('\\') or file.contains("??/")) { return }
  for dialect in dialects {
    in_c = if dialect.code_in(file) is some(code) { names(code) } else { none }
    expect (file, found) == (file, in_c)
  }
}

// Puts a line before a struct, with each way to end the line and begin the next.
fn expect_line_read_as_in_c(line: Str) {
  for joiner in ["", "\\", "??/", "\\ \t", "\\\u{b}", "??/\u{c}", "\\\n\\", "\\\\\n"] {
    for line_break in ["\n", "\r\n", "\r"] {
      for start in ["", "/", "*/", "* "] {
        for end in ["", "/* c */", "*/"] {
          rest = "{start} struct B \{ int b; }; {end}\nstruct C \{ int c; };"
          expect_read_as_in_c("struct A \{ int a; };\n{line}{joiner}{line_break}{rest}")
        }
      }
    }
  }
}

test "a comment ends where every C compiler ends it, or else the file is refused" {
  expect_line_read_as_in_c(each("", "/", "/*", "//") + each("", "*", "/", " a *", " */", " */ /"))
}

test "an #include ends where every C compiler ends it, or else the file is refused" {
  name = each("<a.h>", `"a.h"`, "<a/*.h>", `"a/*.h"`, "<a//b.h>", "<a.h", "")
  expect_line_read_as_in_c(
    "#include {name}" + each("", " /*", " /* a */", " //", " struct D \{ int d; };")
  )
}

test "a box that's drawn with backslashes is still a comment" {
  expect records_in("/****\\\n * A *\n\\****/\nstruct A \{ int x; };") == "A"
}

test "an #include never hides a struct" {
  expect records_in("#include \"a/*.h\"\nstruct A \{ int x; }; /* a */ struct B \{ int x; };")
    == "A B"

  // This is what `cat` makes of two files, if the first has no line break at its end.
  expect records_in("#include <a.h>struct A \{ int x; };\nstruct B \{ int x; };")
    == "in:1:15: expected the end of the #include's line"
}

test "a header may have a page break" {
  expect records_in("struct A \{ int x; };\n\u{c}\nstruct B \{ int x; };") == "A B"
}

test "words are kept apart by C's six white-space characters, and by no other byte" {
  byte = u8(each(0..256))
  file = concat(["struct", [byte], "A \{ int x; };"])
  expect (names(file) is not none) == (byte is ' ' | 9..=13)
}

test "a mistake is reported on its own line, in a file whose lines end in CR" {
  expect records_in("struct A \{\r  int a;\r  bool b;\r};\r") == "in:3:3: unknown type 'bool'"
}

table LineBreak | text: Str {
  lf            | "\n"
  cr_lf         | "\r\n"
  cr            | "\r"
}

test "a mistake's place is the line and column that an editor shows" (
  line_breaks: List<LineBreak>,
  has_byte_order_mark: Bool,
) {
  start = if has_byte_order_mark { "\u{feff}" } else { "" }
  lines = line_breaks.map(line_break => "// é{line_break.text}").join("")
  expect records_in("{start}{lines}/* é */ ü")
    == "in:{line_breaks.size + 1}:9: expected 'machine', 'struct', 'enum' or 'typedef', but found 'ü'"
}
