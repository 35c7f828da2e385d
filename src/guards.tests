import ./examples { body_of, header_of, two_machines }

const record = `struct A { uint8_t a; };`
const plain = "#include <stdint.h>\n\n{record}\n"

fn guarded(name: Str, inside: Str) -> Text { "#ifndef {name}\n#define {name}\n{inside}\n#endif\n" }

test "a guard gains the prefix once" {
  expect header_of([guarded(each("A_H", "ONELAYOUT_A_H"), record)])
    == guarded("ONELAYOUT_A_H", plain)
  expect header_of(["# ifndef A_H // a\r\n#define A_H /* b */\r\n{record}\r\n// c\r\n#endif // d"])
    == guarded("ONELAYOUT_A_H", plain)
}

test "the header gets the first guard that's read" {
  expect header_of([record, guarded("B_H", ""), guarded("C_H", ""), "#pragma once"])
    == guarded("ONELAYOUT_B_H", plain)
  expect header_of([guarded("A_H", "#pragma once\n{record}")]) == guarded("ONELAYOUT_A_H", plain)
  expect header_of(["#pragma once // a\n" + guarded("A_H", record)]) == "#pragma once\n{plain}"
}

test "a file is read even if an earlier one had its guard, or the new header's" {
  expect header_of([guarded("A_H", ""), guarded(each("A_H", "ONELAYOUT_A_H"), record)])
    == guarded("ONELAYOUT_A_H", plain)
}

test "machines can be outside the guard" {
  others = two_machines.replace("machine ", "machine other_")
  file = each("{others}\n{guarded("A_H", record)}", guarded("A_H", record) + others)
  expect header_of([file]) == guarded("ONELAYOUT_A_H", plain)
}

test "a comment above the guard is kept" {
  expect header_of(["// Mine.\n" + guarded("A_H", record)]).contains("\n// Mine.\n{record}")
}

test "a guard has to be around a whole file" {
  outside = each(record, "#include <a.h>", "#define M", guarded("B_H", "").trim_end())
  line = outside.lines().size + 1
  message = "a guard has to be around a whole file"
  expect body_of("{outside}\n" + guarded("A_H", "")) == "a.h:{line}:1: {message}"
  expect body_of(guarded("A_H", "") + outside) == "a.h:5:1: {message}"
  expect body_of(guarded("A_H", guarded("B_H", record))) == "a.h:3:1: {message}"
  expect header_of(["#ifndef A_H\n#define A_H\n", "#endif"])
    == "a.h:1:1: this #ifndef has no #endif"
  expect body_of("{record}\n#endif") == "a.h:2:1: this #endif has no #ifndef"
  expect body_of(guarded("A_H", "#endif A_H")) == "a.h:3:8: expected the end of the #endif's line"
}

test "an #ifndef that isn't a guard is refused" {
  expect body_of(
    "#ifndef N\n" + each("#define M", "#define N 1", "#define N()", record) + "\n#endif"
  ) == "a.h:1:1: #ifndef is only supported as a guard, with just '#define N' next"
  expect body_of("#ifndef\n") == "a.h:1:1: expected a guard's name after #ifndef"
}

test "every other directive is refused" {
  directive = each("#", "#if 1", "#ifdef A", "#else", "#elif 1", "#undef A", "#pragma", "#error a")
  expect body_of(guarded("A_H", "{directive}\n{record}"))
    == "a.h:3:1: only #include, #define and guards are supported"
}

test "nothing else can have the name of the old guard or the new one" {
  name = each("A_H", "ONELAYOUT_A_H")
  expect body_of(guarded("A_H", "struct A \{ int {name}; };"))
    .starts_with("a.h:3:16: {name} is a macro")
  expect body_of(guarded("A_H", "#define {name} 1")) == "a.h:3:1: {name} is declared twice"
  expect header_of(["#define ONELAYOUT_A_H", guarded(name, record)])
    == "b.h:1:1: ONELAYOUT_A_H is already a macro, and the new header needs it for its guard"
}
