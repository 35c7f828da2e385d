import ./examples { header_of }

const record = `struct A { uint8_t a; };`

table Library | file: Str {
  stdint      | "<stdint.h>"
  stdio       | "<stdio.h>"
  assert      | "<assert.h>"
  time        | "<time.h>"
}

type Step = include(Library) | other_include | define | repeat_define | typedef | next_file

test "each copied #include comes after just the macros that it came after" (steps: List<Step>) {
  var files: List<Text> = [""], top = "", rest = List<Text>(), last_define = ""
  for at, step in steps {
    var line = ""
    match step {
      :include(library) => {
        line = "#include {library.file}\n"
        if not top.contains(line) {
          top.add(rest.filter(text => text.has('#')).join(""))
          rest.retain(text => not text.has('#'))
          if not top.contains("<stdint.h>") { top.add("#include <stdint.h>\n") }
          if library is not :stdint { top.add(line) }
        }
      }
      :other_include => line = "#include \"board.h\"\n"
      :define => {
        line = "// é\n#define M{at} {at}  /* ü */\n"
        last_define = line
        rest.push(line)
      }
      :repeat_define => line = last_define
      :typedef => {
        line = "typedef int T{at};\n"
        rest.push(line)
      }
      :next_file => files.push("")
    }

    files[files.size - 1].add("{line}\n")
  }

  header = header_of(files.map(file => file.bytes) + [record.bytes])
  (found_top, some(found_rest)) = header.cut_text("\n\n") else panic("there's a record")
  expect "{found_top}\n" == if top.is_empty() { "#include <stdint.h>\n" } else { top[..] }
  expect found_rest.replace("\n\n", "\n") == "{rest.join("")}{record}\n"
}

test "a macro among the includes isn't printed again for a struct that needs it" {
  (outer, inner) = (`struct B { struct A a; };`, `struct A { uint8_t a[N]; };`)
  expect header_of(["{outer}\n#define N 2\n{inner}\n#include <stdint.h>"])
    == "#define N 2\n#include <stdint.h>\n\n{inner}\n\n{outer}\n"
}

test "a macro inside a declaration stays there" {
  owner = "struct A \{\n#define NDEBUG\nuint8_t a; };"
  expect header_of(["{owner}\n#include <assert.h>"])
    == "#include <stdint.h>\n#include <assert.h>\n\n{owner}\n"
}
