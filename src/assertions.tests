import server/scenarios { CommandResult, run_command, write_file }
import ./examples {
  body_of, crane, header_of, heron, rules_of, with_signed_char, with_small_enums, wren,
}
import ./main { run_on, unportable_line, with_tool }

const record = `struct A { uint8_t a[2]; };`
const own = `_Static_assert(sizeof(struct A) == 2, "onelayout: struct A should be 2 bytes");`
const refusal = "your own _Static_assert is refused, since a repair could make it false"

// This checks that a second run with --assert changes nothing, as body_of does.
fn asserted(file: Str) -> Text { body_of(file, asserts: true) }

test "the command's own assertion is written afresh, and only on request" {
  found = each(own, own.replace("2", "40"), own.replace("2 bytes", "1 byte").replace("2", "1"))
  expect asserted("{record}\n{found}") == "{record}\n{own}"
  expect body_of("{record}\n{found}") == record
}

test "it goes if its record has become unportable" {
  pointer = `struct A { void *a; };`
  expect asserted("{pointer}\n{own}") == body_of(pointer)
}

test "it's still known after a formatter has been over it" {
  spaced = own.replace("(", " ( ").replace(" == ", "==").replace(", ", ",\r\n    ")
  expect asserted("{record} {spaced}") == "{record}\n{own}"
}

test "it moves with its record, and stays under every comment beside that" {
  (outer, beside) = (`struct B { struct A a; };`, "  /* a\n */  // b")
  expect asserted("{outer}\n{record}{beside}\n{own}")
    == "{record}{beside}\n{own}\n\n{outer}\n{own.replace("struct A", "struct B")}"
}

test "a comment above it goes with the next declaration, and one in or beside it is dropped" {
  commented = own.replace(",", ", /* b */")
  expect body_of("{record}\n// a\n{commented} // c\n// d\n#define N")
    == "{record}\n\n// a\n// d\n#define N"
}

test "the words of its message can be macros" {
  macro = "#define " + each("onelayout", "should", "be", "bytes")
  expect asserted("{macro}\n{record}") == "{macro}\n\n{record}\n{own}"
  expect asserted("{record}\n{macro}") == "{record}\n{own}\n\n{macro}"
}

test "a comment takes its place if a macro could change what sizeof means" {
  macro = "#define sizeof(x) 1"
  expect asserted("{macro}\n{record}")
    == "{macro}\n\n{record}\n/* onelayout: no assertion, since sizeof is a macro */"
  expect body_of("{macro}\n{record}") == "{macro}\n\n{record}"
}

test "a macro may stand in for a compiler's _Static_assert" {
  macro = "#define _Static_assert(fact, message) extern char check[(fact) ? 1 : -1]"
  expect asserted("{macro}\n{record}") == "{macro}\n\n{record}\n{own}"
}

test "a header that's read twice may have its assertions twice" {
  header = asserted(`typedef struct { int a; } A;`)
  expect header_of([header, header], asserts: true) == header_of([header], asserts: true)
}

test "any other assertion is a mistake, however like the command's it is" {
  (from, to) = each(
    ("onelayout: ", ""),
    ("2 bytes", "2 bytes, or my link breaks"),
    ("2 bytes", "3 bytes"),
    ("should be", "should  be"),
    ("should be", "should /* be"),
    ("bytes\"", "bytes\" \"!\""),
    ("==", "<="),
    ("==", "= ="),
    ("== 2", "== 20"),
    ("== 2", "== 2 * 1"),
    ("== 2", "== 2 && sizeof(int) == 2"),
    ("sizeof", "_Alignof"),
    ("sizeof", "sizeof2"),
    ("(struct A)", "(struct A *)"),
    ("(struct A)", "(struct B)"),
    (";", ""),
  )

  file = "{record} struct B \{ int b; };\n{own.replace(from, to)}"
  expect body_of(file, asserts: each(false, true)) == "a.h:2:1: {refusal}"
}

test "so is one about anything but a record that's been declared" {
  types = `typedef enum { P } Mode; typedef struct { char a; } Line[2], *Link; typedef struct A T;`
  name = each("int", "uint16_t", "size_t", "Mode", "Line", "Link", "T", "struct tm", "struct B")
  expect asserted("{types} {record}\n{own.replace("struct A", name)} struct B \{ int b; };")
    == "a.h:2:1: {refusal}"
}

test "so is one that's cut short" {
  for end in "_Static_assert".size..own.size {
    expect asserted("{record}\n{own[..end]}") == "a.h:2:1: {refusal}"
  }
}

test "--assert puts a line under each record, whether or not it was repaired" with scenarios {
  header = `
    struct Stamp { unsigned short day; unsigned long millis; };
    struct Span { struct Stamp ends[2]; };
    struct Color { uint8_t red, green, blue; };
    `
  expected = `
    /* onelayout: Records travel little-endian, and marked fields are swapped on heron. */
    #include <stdint.h>

    struct Stamp {
      uint16_t day;  /* onelayout: swap on heron */
      uint8_t _pad0[6];
      uint64_t millis;  /* onelayout: swap on heron */
    };
    _Static_assert(sizeof(struct Stamp) == 16, "onelayout: struct Stamp should be 16 bytes");

    struct Span { struct Stamp ends[2];  /* onelayout: swap its marked fields on heron */ };
    _Static_assert(sizeof(struct Span) == 32, "onelayout: struct Span should be 32 bytes");

    struct Color { uint8_t red, green, blue; };
    _Static_assert(sizeof(struct Color) == 3, "onelayout: struct Color should be 3 bytes");
    `
  rules = rules_of([with_small_enums(wren()), heron(), crane()])
  with_tool(() => {
    expect run_on("--assert --only declarations ", rules, "p.h", header)
      == CommandResult { exit_code: 0, stdout: "{expected}\n" }
  })
}

test "an assertion has the findings' name, and comes after the comment beside its record"
    with scenarios {
  header = `
    #ifndef GAME_H
    #define GAME_H
    #define NAME_LEN 5
    typedef enum { IDLE, RUNNING } State;

    // One seat.
    typedef struct {
      char name[NAME_LEN];
      State state;
    } Player;  // sent each turn
    typedef struct Ack { uint8_t code; } Reply;
    #endif
    `
  expected = `
    /* onelayout: Records travel little-endian, and no machine swaps. */
    #ifndef ONELAYOUT_GAME_H
    #define ONELAYOUT_GAME_H
    #include <stdint.h>

    #define NAME_LEN 5

    typedef enum { IDLE, RUNNING } State;

    // One seat.
    typedef struct {
      char name[NAME_LEN];
      uint8_t _pad0[3];
      uint32_t state;
    } Player;  // sent each turn
    _Static_assert(sizeof(Player) == 12, "onelayout: Player should be 12 bytes");

    typedef struct Ack { uint8_t code; } Reply;
    _Static_assert(sizeof(struct Ack) == 1, "onelayout: struct Ack should be 1 byte");

    #endif
    `
  rules = rules_of([with_small_enums(wren()), crane()].map(with_signed_char))
  with_tool(() => {
    expect run_on("--assert --only declarations ", rules, "p.h", header)
      == CommandResult { exit_code: 0, stdout: "{expected}\n" }
  })
}

test "an unportable record gets no assertion" with scenarios {
  header = `
    struct Item { int weight; };
    struct Bag { struct Item *first; };
    struct Room { struct Bag bag; };
    `
  expected = `
    /* onelayout: Records travel little-endian, and no machine swaps. */
    #include <stdint.h>

    struct Item {
      int32_t weight;
    };
    _Static_assert(sizeof(struct Item) == 4, "onelayout: struct Item should be 4 bytes");

    /* onelayout: UNPORTABLE, so it's left as it was */
    struct Bag { struct Item *first; };

    /* onelayout: UNPORTABLE, so it's left as it was */
    struct Room { struct Bag bag; };
    `
  rules = rules_of([with_small_enums(wren()), crane()])
  with_tool(() => {
    expect run_on("--assert --only declarations ", rules, "p.h", header)
      == CommandResult { exit_code: 1, stdout: "{expected}\n", stderr: unportable_line }
  })
}

test "nor does a struct that no name stands for" with scenarios {
  header = `
    typedef struct { uint8_t x, y; } Line[2];
    typedef struct { uint8_t glyph, ink; } *CellRef, Cell;
    struct Sign { Line edge; Cell cell; };
    `
  expected = `
    /* onelayout: Records travel little-endian, and no machine swaps. */
    #include <stdint.h>

    typedef struct { uint8_t x, y; } Line[2];

    typedef struct { uint8_t glyph, ink; } *CellRef, Cell;
    _Static_assert(sizeof(Cell) == 2, "onelayout: Cell should be 2 bytes");

    struct Sign { Line edge; Cell cell; };
    _Static_assert(sizeof(struct Sign) == 6, "onelayout: struct Sign should be 6 bytes");
    `
  rules = rules_of([with_small_enums(wren()), crane()])
  with_tool(() => {
    expect run_on("--assert --only declarations ", rules, "p.h", header)
      == CommandResult { exit_code: 0, stdout: "{expected}\n" }
  })
}

test "the whole report has the assertions in its declarations" with scenarios {
  expected = `
    ==== findings ====
    Records travel little-endian, and no machine swaps.

    struct Ping: repaired, 4 bytes
      first disagreement: n is 2 bytes on wren; 4 bytes on crane
      n: int becomes int32_t

    ==== declarations ====
    /* onelayout: Records travel little-endian, and no machine swaps. */
    #include <stdint.h>

    struct Ping {
      int32_t n;
    };
    _Static_assert(sizeof(struct Ping) == 4, "onelayout: struct Ping should be 4 bytes");

    ==== tables ====
    -- wren, little-endian --

    struct Ping on wren: 4 bytes (was 2), aligned to 1
      offset  size  type     field  old offset  old size  note
           0     4  int32_t  n               0         2

    -- crane, little-endian --

    struct Ping on crane: 4 bytes (was 4), aligned to 4
      offset  size  type     field  old offset  old size  note
           0     4  int32_t  n               0         4

    ==== samples ====
    Offsets are decimal, bytes are hex, and padding is shown as 00.

    struct Ping: 4 bytes
      n = -2122153084
      on the wire, and on every machine:
           0  84 83 82 81
    `
  with_tool(() => {
    write_file("m.txt", rules_of([with_small_enums(wren()), crane()]))
    write_file("p.h", `struct Ping { int n; };`)
    expect run_command("m.txt p.h --assert")
      == CommandResult { exit_code: 0, stdout: "{expected}\n" }
  })
}

test "an assertion of my own is a mistake" with scenarios {
  header = `
    struct Ping { int n; };
    _Static_assert(sizeof(struct Ping) == 2, "my link needs 2");
    `
  message = "your own _Static_assert is refused, since a repair could make it false"
  rules = rules_of([with_small_enums(wren()), crane()])
  with_tool(() => {
    expect run_on("--assert --only declarations ", rules, "p.h", header)
      == CommandResult { exit_code: 2, stderr: "onelayout: p.h:2:1: {message}\n" }
  })
}

// Rule 11.
test "--assert only adds its lines to the declarations" with scenarios {
  only = each("", "--only findings ", "--only declarations ", "--only tables ", "--only samples ")
  with_tool(() => {
    write_file("more.h", each("#include <pshpack1.h>", "#define _Static_assert", "union U;"))
    command = "{only}machines {each("weather.h", "point.h")} more.h"
    asserted = run_command("--assert {command}")
    lines = asserted.stdout.split('\n').filter(line => not line.starts_with("_Static_assert("))
    expect CommandResult { ..asserted, stdout: lines.join("\n") } == run_command(command)
  })
}

test "a stale assertion is replaced under a record that's rewritten around its macros"
    with scenarios {
  rules = rules_of([wren(), crane()])
  header = `
    #define _pad1 0
    typedef const int Pair[2];
    struct Port {
      uint8_t _pad0;
    #define LINES 3
      volatile Pair levels[LINES];
      uint8_t end;
    };
    _Static_assert(sizeof(struct Port) == 8, "onelayout: struct Port should be 8 bytes");
    `
  expected = `
    /* onelayout: Records travel little-endian, and no machine swaps. */
    #include <stdint.h>

    #define _pad1 0

    typedef const int Pair[2];

    struct Port {
      uint8_t _pad0;
      uint8_t _pad2[3];
      #define LINES 3
      volatile const int32_t levels[LINES][2];
      uint8_t end;
      uint8_t _pad3[3];
    };
    _Static_assert(sizeof(struct Port) == 32, "onelayout: struct Port should be 32 bytes");
    `
  with_tool(() => {
    expect run_on("--assert --only declarations ", rules, "p.h", header)
      == CommandResult { exit_code: 0, stdout: "{expected}\n" }
  })
}
