import server/scenarios { CommandResult, run_command, write_file }
import ./c_model { c11_headers }
import ./examples { crane, header_of, rules_of, three_machines, wren }
import ./main { run_on, unportable_line, with_tool }
import ./report { Section }

const record = `struct A { uint8_t a; };`

table Library | file: Str {
  stdint      | "<stdint.h>"
  stdio       | "<stdio.h>"
  assert      | "<assert.h>"
  time        | "<time.h>"
}

type Step = include(Library) | other_include | define | repeat_define | typedef | next_file

test "each copied #include comes after just the macros that it came after" (steps: List<Step>) {
  var files: List<Text> = [""], top = "", rest = List<Text>(), last_define = ""
  for at, step in steps {
    var line = ""
    match step {
      :include(library) => {
        line = "#include {library.file}\n"
        if not top.contains(line) {
          top.add(rest.filter(text => text.has('#')).join(""))
          rest.retain(text => not text.has('#'))
          if not top.contains("<stdint.h>") { top.add("#include <stdint.h>\n") }
          if library is not :stdint { top.add(line) }
        }
      }
      :other_include => line = "#include \"board.h\"\n"
      :define => {
        line = "// é\n#define M{at} {at}  /* ü */\n"
        last_define = line
        rest.push(line)
      }
      :repeat_define => line = last_define
      :typedef => {
        line = "typedef int T{at};\n"
        rest.push(line)
      }
      :next_file => files.push("")
    }

    files[files.size - 1].add("{line}\n")
  }

  header = header_of(files.map(file => file.bytes) + [record.bytes])
  (found_top, some(found_rest)) = header.cut_text("\n\n") else panic("there's a record")
  expect "{found_top}\n" == if top.is_empty() { "#include <stdint.h>\n" } else { top[..] }
  expect found_rest.replace("\n\n", "\n") == "{rest.join("")}{record}\n"
}

test "a macro among the includes isn't printed again for a struct that needs it" {
  (outer, inner) = (`struct B { struct A a; };`, `struct A { uint8_t a[N]; };`)
  expect header_of(["{outer}\n#define N 2\n{inner}\n#include <stdint.h>"])
    == "#define N 2\n#include <stdint.h>\n\n{inner}\n\n{outer}\n"
}

test "a macro inside a declaration stays there" {
  owner = "struct A \{\n#define NDEBUG\nuint8_t a; };"
  expect header_of(["{owner}\n#include <assert.h>"])
    == "#include <stdint.h>\n#include <assert.h>\n\n{owner}\n"
}

test "the header includes the standard headers that the input did" with scenarios {
  log = `
    #include <time.h>
    #include <stdint.h>
    #include "board.h"
    #include <stdio.h>
    #include <time.h>
    struct Log { FILE *file; uint8_t level; };
    `
  expected = `
    /* onelayout: Records travel little-endian, and no machine swaps. */
    #include <stdint.h>
    #include <time.h>
    #include <stdio.h>

    /* onelayout: UNPORTABLE, so it's left as it was */
    struct Log { FILE *file; uint8_t level; };
    `
  with_tool(() => {
    write_file("m.txt", rules_of([wren(), crane()]))
    write_file("log.h", log)
    expect run_command("--only declarations m.txt log.h") == CommandResult {
      exit_code: 1,
      stdout: "{expected}\n",
      stderr: warning("log.h:3:1", `"board.h"`) + unportable_line,
    }
  })
}

fn warning(place: Str, name: Str) -> Text {
  "onelayout: {place}: warning: {name} isn't read, so any packing that it sets is ignored\n"
}

test "an #include that may set the packing is warned of" with scenarios {
  expected = `
    Records travel little-endian, and no machine swaps.

    struct P: repaired, 8 bytes
      first disagreement: b is at offset 1 on wren; at offset 4 on crane
      3 bytes of padding before b
    `
  with_tool(() => {
    write_file("m.txt", rules_of([wren(), crane()]))
    write_file(
      "p.h",
      "#include <pshpack1.h>\nstruct P \{ uint8_t a; uint32_t b; };\n#include <poppack.h>\n",
    )
    expect run_command("--only findings m.txt p.h") == CommandResult {
      exit_code: 0,
      stdout: "{expected}\n",
      stderr: warning("p.h:1:1", "<pshpack1.h>") + warning("p.h:3:1", "<poppack.h>"),
    }
  })
}

// Names that a compiler accepts, and that aren't those of C11's headers in <...>.
const other_names: [Str; 9] = [
  `"stdio.h"`,
  "<STDIO.H>",
  "< stdio.h >",
  "<sys/time.h>",
  "<stdbit.h>",
  "<stdio>",
  "stdio",
  `"boards\été.h"`,
  "<a/*.h>",
]

type Included = standard(StandardAt) | other(OtherAt)
type StandardAt = Int where 0 <= it < 29
type OtherAt = Int where 0 <= it < 9

fn Included.name(self) -> Text {
  match self {
    :standard(at) => c11_headers[at]
    :other(at) => other_names[at]
  }
}

table Directive | before: Str | start: Str           | after: Str {
  plain         | ""          | "#include "          | "\n"
  tight         | ""          | "#include/**/"       | "\r"
  loose         | " \t"       | "#  include\t"       | " // a\r\n"
  commented     | "/* é */ "  | "# /* b */ include " | " /* c */\n"
}

type IncludeLines = List<(Included, Directive)>

// Each file has a line with a struct after its #includes.
fn file_with(lines: IncludeLines, tag: Str) -> Text {
  includes =
    lines.map(((included, form)) => "{form.before}{form.start}{included.name()}{form.after}")
  includes.join("") + "struct {tag} \{ FILE *file; };\n"
}

fn include_lines(header: Str) -> List<Text> {
  header.lines().filter(line => line.starts_with("#")).map(line => "{line}")
}

test "each standard header is copied once, in order, and no other file is" (
  first: IncludeLines,
  second: IncludeLines,
) {
  var expected: List<Text> = ["#include <stdint.h>"]
  for (included, _) in first + second {
    if included is :standard(_) { expected.push_unique("#include {included.name()}") }
  }

  header = header_of([file_with(first, "A") + file_with(second, "B")], three_machines)
  expect include_lines(header) == expected
}

test "all 29 standard headers are known" {
  lines = c11_headers.map(name => "#include {name}")
  header = header_of([lines.join("\n") + "\nstruct A \{ int a; };"], three_machines)
  expect include_lines(header).sorted() == lines
}

// Puts <stdint.h>, which adds nothing to the header, in place of each other name.
fn all_standard(lines: IncludeLines) -> IncludeLines {
  stdint = Included.standard(c11_headers.find("<stdint.h>") else panic("it's in C11"))
  lines.map(((included, form)) => (if included is :other(_) { stdint } else { included }, form))
}

fn warnings_for(file: Str, lines: IncludeLines) -> Text {
  var warnings = ""
  for at, (included, form) in lines {
    place = "{file}:{at + 1}:{form.before.char_count() + 1}"
    if included is :other(_) { warnings.add(warning(place, included.name())) }
  }

  warnings
}

test "each #include that isn't copied gives one warning, and changes nothing else" (
  first: IncludeLines,
  second: IncludeLines,
  only: Section?,
) with scenarios {
  option = if only is some(section) { "--only {section.name} " } else { "" }
  with_tool(() => {
    write_file("a.h", file_with(all_standard(first), "A"))
    write_file("b.h", file_with(all_standard(second), "B"))
    without = run_command("{option}a.h machines b.h")
    expect without.exit_code == 1 and without.stderr == unportable_line

    write_file("a.h", file_with(first, "A"))
    write_file("b.h", file_with(second, "B"))
    warnings = warnings_for("a.h", first) + warnings_for("b.h", second)
    expect run_command("{option}a.h machines b.h")
      == CommandResult { ..without, stderr: warnings + unportable_line }
  })
}

test "a warning is one line of UTF-8, whatever is in the file's name" with scenarios {
  degree: [u8; 1] = [0xb0]
  long = "a".repeat(2000)
  with_tool(() => {
    write_file("a.h", concat(["#include <\u{1b}", degree, long, ">\n"]))
    expect run_command("machines a.h point.h").stderr == warning("a.h:1:1", "<\\x1b\u{fffd}{long}>")
  })
}

test "a mistake is reported without the warnings" with scenarios {
  with_tool(() => {
    write_file("a.h", "#include \"board.h\"\nstruct A \{ pin_t a; };")
    expect run_command("machines a.h")
      == CommandResult { exit_code: 2, stderr: "onelayout: a.h:2:12: unknown type 'pin_t'\n" }
  })
}

test "a macro stays above the standard header that it sets up" with scenarios {
  log = `
    #ifndef LOG_H
    #define LOG_H
    // For off64_t.
    #define _GNU_SOURCE
    #include <stdio.h>

    typedef unsigned char byte;
    #define NDEBUG  /* no checks */
    #include <assert.h>
    #define LEN 4
    #include <stdint.h>
    #include <stdio.h>
    struct Log { int level; byte text[LEN]; };
    #endif
    `
  expected = `
    /* onelayout: Records travel little-endian, and no machine swaps. */
    #ifndef ONELAYOUT_LOG_H
    #define ONELAYOUT_LOG_H
    // For off64_t.
    #define _GNU_SOURCE
    #include <stdint.h>
    #include <stdio.h>
    #define NDEBUG  /* no checks */
    #include <assert.h>

    typedef unsigned char byte;

    #define LEN 4

    struct Log {
      int32_t level;
      byte text[LEN];
    };

    #endif
    `
  rules = rules_of([wren(), crane()])
  with_tool(() => {
    expect run_on("--only declarations ", rules, "p.h", log)
      == CommandResult { exit_code: 0, stdout: "{expected}\n" }
  })
}
