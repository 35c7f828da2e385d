// The command's own tests: its options, streams and exit codes. They run the real main on a
// simulated machine, by helpers that each feature's tests use too.
import tasks
import server/scenarios { CommandResult, run_command, start_command, write_file }
import ./examples {
  birds, crane, heron, printed, rules_of, with_short_double, with_small_enums, wren,
}

const machines: [u8] = embed "../example/machines.txt"
const weather: [u8] = embed "../example/weather.h"
const weather_report: [u8] = embed "../example/report.txt"

pub const unportable_line = "onelayout: some records are unportable, and the findings say why\n"

fn text(contents: [u8]) -> Text { contents.utf8_lossy() }

pub fn with_tool(scene: fn()) {
  files: [(Str, [u8])] = [
    ("machines", machines),
    ("weather.h", weather),
    ("point.h", "struct Point \{ int x; };"),
  ]

  scenarios.run(main, autostart: false, files: files, scene)
}

// Runs the command on m.txt, and on a header with this name.
pub fn run_on(options: Str, rules: Str, name: Str, header: Str) -> CommandResult {
  write_file("m.txt", rules)
  write_file(name, "{header}\n")
  run_command("{options}m.txt {name}")
}

test "the example, which has an unportable record" with scenarios {
  with_tool(() => {
    expect run_command("machines weather.h")
      == CommandResult { exit_code: 1, stdout: text(weather_report), stderr: unportable_line }
  })
}

test "the tests' wren, heron and crane are the example's" {
  expect read_input([Source("machines", machines), Source("in", weather)]).machines == birds()
}

test "standard input is read if no file is named" with scenarios {
  with_tool(() => {
    piped = run_command("", input: "struct Point \{ int x; };\n" + text(machines))
    expect piped.exit_code == 0 and piped == run_command("machines point.h")
  })
}

test "one section can be printed alone" with scenarios {
  with_tool(() => {
    section = each(Section.all)
    alone = run_command("--only {section.name} machines point.h").stdout
    expect not alone.is_empty() and not alone.contains("====")
    expect run_command("machines point.h").stdout.contains("==== {section.name} ====\n{alone}")
  })
}

test "the wire's order can be chosen" with scenarios {
  with_tool(() => {
    expect run_command("--wire big machines point.h").stdout.contains("swap on wren, crane: x\n")
  })
}

test "bad input prints one line and nothing else" with scenarios {
  with_tool(() => {
    expect run_command("x")
      == CommandResult { exit_code: 2, stderr: "onelayout: \"x\": no such file or folder\n" }
    expect run_command("machines point.h point.h") == CommandResult {
      exit_code: 2,
      stderr: "onelayout: point.h:1:1: struct Point is declared twice\n",
    }

    expect run_command("", input: text(machines) + "struct A \{ double a[0x80000000000000]; };")
      == CommandResult {
        exit_code: 2,
        stderr: "onelayout: struct A is too large: it has over 2^56 bytes\n",
      }
  })
}

test "a wrong option prints nothing but the error" with scenarios {
  with_tool(() => {
    result = run_command("--wire middle machines point.h")
    expect result.exit_code == 2 and result.stdout.is_empty() and result.stderr.contains("--wire")
  })
}

test "a reader that goes away ends the tool with 141" with scenarios {
  with_tool(() => {
    process = start_command("machines point.h")
    process.close_output()
    expect process.wait_for_exit(1m) == 141
  })
}

// Changes one byte of the example, or cuts it off there.
test "damaged input never causes a panic or a hang" (position: u16, new_byte: u8?) {
  var input = concat([machines, weather])
  index = Int(position) % input.size
  if new_byte is some(byte) { input[index] = byte } else { input.truncate(index) }
  _ = tasks.isolated(limits: tasks.Limits { cpu: :total(5s), memory: 1 << 28 }, () => {
    plan = Plan.new(read_input([Source("in", input)])) catch Problem { .. } { return 0 }
    var size = 0
    print_report(plan, none, asserts: true, piece => size += piece.size)
    size
  })
}

test "an everyday header is read as it is, and the new one takes its place" with scenarios {
  rules = rules_of([with_small_enums(wren()), heron(), crane()])
  game = `
    #ifndef GAME_H
    #define GAME_H
    #include <stdint.h>

    #define NAME_LEN 6  /* letters */
    #define PLAYERS 2u
    #define TITLE "Hi-score"

    typedef unsigned char byte;
    typedef unsigned int word;
    typedef int Spot[2];

    // What the player is doing.
    typedef enum { IDLE, RUNNING, DEAD = 1 << 3 } State;

    typedef struct {
      byte name[NAME_LEN + 1];
      word score;
      State state;
      Spot at;
    } Player;

    typedef struct Game {
      Player players[PLAYERS];
    } Game;

    #endif /* GAME_H */
    `
  wire = `
    /* onelayout: Records travel little-endian, and marked fields are swapped on heron. */
    #ifndef ONELAYOUT_GAME_H
    #define ONELAYOUT_GAME_H
    #include <stdint.h>

    #define NAME_LEN 6  /* letters */
    #define PLAYERS 2u
    #define TITLE "Hi-score"

    typedef unsigned char byte;

    typedef unsigned int word;

    typedef int Spot[2];

    // What the player is doing.
    typedef enum { IDLE, RUNNING, DEAD = 1 << 3 } State;

    typedef struct {
      byte name[NAME_LEN + 1];
      uint8_t _pad0[1];
      uint32_t score;  /* onelayout: swap on heron */
      uint32_t state;  /* onelayout: swap on heron */
      int32_t at[2];  /* onelayout: swap each on heron */
    } Player;

    typedef struct Game {
      Player players[PLAYERS];  /* onelayout: swap its marked fields on heron */
    } Game;

    #endif
    `
  found = `
    Records travel little-endian, and marked fields are swapped on heron.

    Player: repaired, 24 bytes
      first disagreement: score is at offset 7 on wren; at offset 8 on heron, crane
      1 byte of padding before score
      score: word becomes uint32_t
      state: State becomes uint32_t
      at: Spot becomes int32_t
      swap on heron: score, state, at

    struct Game: repaired through its inner records, 48 bytes
      first disagreement: inside players, which is a Player at offset 0
      swap on heron: players
    `
  with_tool(() => {
    header = CommandResult { exit_code: 0, stdout: "{wire}\n" }
    expect run_on("--only declarations ", rules, "game.h", game) == header
    expect run_on("--only declarations ", rules, "wire.h", wire) == header
    expect run_on("--only findings ", rules, "game.h", game)
      == CommandResult { exit_code: 0, stdout: "{found}\n" }
  })
}

test "a signed enum is widened, and a typedef that needs no change keeps its name" with scenarios {
  rules = rules_of([with_small_enums(wren()), heron()])
  header = `
    enum Trend { DOWN = -1, FLAT, UP };
    enum { SENSORS = UP + 2 };
    typedef int Row[SENSORS];
    typedef struct { enum Trend trend; Row tenths; } Log;
    `
  expected = `
    ==== findings ====
    Records travel little-endian, and marked fields are swapped on heron.

    Log: repaired, 8 bytes
      first disagreement: trend is 1 byte on wren; 2 bytes on heron
      trend: enum Trend becomes int16_t
      swap on heron: trend, tenths

    ==== declarations ====
    /* onelayout: Records travel little-endian, and marked fields are swapped on heron. */
    #include <stdint.h>

    enum Trend { DOWN = -1, FLAT, UP };

    enum { SENSORS = UP + 2 };

    typedef int Row[SENSORS];

    typedef struct {
      int16_t trend;  /* onelayout: swap on heron */
      Row tenths;  /* onelayout: swap each on heron */
    } Log;

    ==== tables ====
    -- wren, little-endian --

    Log on wren: 8 bytes (was 7), aligned to 1
      offset  size  type     field   old offset  old size  note
           0     2  int16_t  trend            0         1
           2     6  Row      tenths           1         6

    -- heron, big-endian --

    Log on heron: 8 bytes (was 8), aligned to 2
      offset  size  type     field   old offset  old size  note
           0     2  int16_t  trend            0         2  swap
           2     6  Row      tenths           2         6  swap each

    ==== samples ====
    Offsets are decimal, bytes are hex, and padding is shown as 00.

    Log: 8 bytes
      trend = -32382
      tenths[0] = -31868
      tenths[1] = -31354
      tenths[2] = -30840
      on the wire, and on wren:
           0  82 81 84 83 86 85 88 87
      on heron:
           0  81 82 83 84 85 86 87 88
    `
  with_tool(() => {
    expect run_on("", rules, "log.h", header)
      == CommandResult { exit_code: 0, stdout: "{expected}\n" }
  })
}

test "obstacles are found through typedefs" with scenarios {
  rules = rules_of([with_short_double(wren()), crane()])
  header = `
    struct Node;
    typedef struct Node Node;
    typedef Node *Link;
    typedef double real;
    struct Node { real weight; Link next; };
    typedef struct { Node head; } List;
    `
  expected = `
    Records travel little-endian, and no machine swaps.

    struct Node: UNPORTABLE
      first disagreement: weight is 4 bytes on wren; 8 bytes on crane
      weight is a double, which is only 4 bytes on wren: declare it float if that's precise enough
      next is a raw address: send an index or an offset instead

    List: UNPORTABLE
      first disagreement: inside head, which is a Node at offset 0
      head is a Node, which is unportable
    `
  with_tool(() => {
    expect run_on("--only findings ", rules, "list.h", header)
      == CommandResult { exit_code: 1, stdout: "{expected}\n", stderr: unportable_line }
  })
}

test "a record that agrees keeps its enum and its lengths" with scenarios {
  rules = rules_of([with_small_enums(wren()), with_small_enums(crane())])
  header = `
    #pragma once
    #define N 2+3
    enum Mode { OFF, ON = 200 };
    struct Frame { enum Mode mode; uint8_t data[N*2]; };
    `
  expected = `
    ==== findings ====
    Records travel little-endian, and no machine swaps.

    struct Frame: unchanged, 9 bytes
      first disagreement: none

    ==== declarations ====
    /* onelayout: Records travel little-endian, and no machine swaps. */
    #pragma once
    #include <stdint.h>

    #define N 2+3

    enum Mode { OFF, ON = 200 };

    struct Frame { enum Mode mode; uint8_t data[N*2]; };

    ==== tables ====
    -- wren, little-endian --

    struct Frame on wren: 9 bytes (was 9), aligned to 1
      offset  size  type       field    old offset  old size  note
           0     1  enum Mode  mode              0         1
           1     8  uint8_t    data[8]           1         8

    -- crane, little-endian --

    struct Frame on crane: 9 bytes (was 9), aligned to 1
      offset  size  type       field    old offset  old size  note
           0     1  enum Mode  mode              0         1
           1     8  uint8_t    data[8]           1         8

    ==== samples ====
    Offsets are decimal, bytes are hex, and padding is shown as 00.

    struct Frame: 9 bytes
      mode = 129
      data[0] = 130
      data[1] = 131
      data[2] = 132
      data[3] = 133
      data[4] = 134
      data[5] = 135
      data[6] = 136
      data[7] = 137
      on the wire, and on every machine:
           0  81 82 83 84 85 86 87 88 89
    `
  with_tool(() => {
    expect run_on("", rules, "frame.h", header)
      == CommandResult { exit_code: 0, stdout: "{expected}\n" }
  })
}

test "a length that overflows one machine's int is a mistake" with scenarios {
  screen = "#define SIDE 200\nstruct Screen \{ uint8_t dots[SIDE * SIDE]; };"
  rules = rules_of([wren(), crane()])
  with_tool(() => {
    expect run_on("", rules, "screen.h", screen) == CommandResult {
      exit_code: 2,
      stderr: "onelayout: screen.h:2:30: 200 * 200 doesn't fit in wren's int\n",
    }
  })
}

test "a macro that would change a field's type is a mistake" with scenarios {
  count = "#define short long\nstruct Count \{ short n; };"
  message = "short is a macro, so it can only be in an array's length or a member's value"
  rules = rules_of([wren(), crane()])
  with_tool(() => {
    expect run_on("", rules, "count.h", count)
      == CommandResult { exit_code: 2, stderr: "onelayout: count.h:2:16: {message}\n" }
  })
}

test "a name that would break the new header is a mistake" with scenarios {
  from_stdint = "is already declared in <stdint.h>, which the new header includes"
  (header, message) = each(
    (
      "enum Size \{ SIZE_MIN, SIZE_MAX };\nstruct Shirt \{ enum Size size; };",
      "1:23: SIZE_MAX {from_stdint}",
    ),
    (`typedef long long intmax_t; struct A { intmax_t a; };`, "1:19: intmax_t {from_stdint}"),
    (
      `struct Panel { uint8_t lamp; uint8_t switch; };`,
      "1:38: expected a field's name, but found 'switch'",
    ),
  )

  rules = rules_of([wren(), crane()])
  with_tool(() => {
    expect run_on("--only declarations ", rules, "p.h", header)
      == CommandResult { exit_code: 2, stderr: "onelayout: p.h:{message}\n" }
  })
}

test "no pointer keeps the other records from being repaired" with scenarios {
  pointers = `
    struct Buf { char *restrict p; };
    struct Door { Handle *p; };
    struct Log { Stream *p; };
    struct Jump { void (*(*table)[4])(void); };
    struct Row { int (*p)[]; };
    `
  start = `
    #include <stdio.h>
    typedef void Handle;
    typedef FILE Stream;
    struct Good { int x; };
    `
  expected = `
    /* onelayout: Records travel little-endian, and no machine swaps. */
    #include <stdint.h>
    #include <stdio.h>

    typedef void Handle;

    typedef FILE Stream;

    struct Good {
      int32_t x;
    };
    `
  left =
    pointers.lines().map(line => "\n/* onelayout: UNPORTABLE, so it's left as it was */\n{line}\n")
  rules = rules_of([wren(), crane()])
  with_tool(() => {
    expect run_on("--only declarations ", rules, "p.h", "{start}\n{pointers}") == CommandResult {
      exit_code: 1,
      stdout: "{expected}\n{left.join("")}",
      stderr: unportable_line,
    }
  })
}

test "what a pointer relies on moves up with it" with scenarios {
  header = `
    struct Outer { struct Inner i; };
    struct Event { uint8_t code; };
    enum Mode { OFF, ON };
    typedef void (*Handler)(struct Event *);
    struct Inner { struct Cell (*rows)[8]; Handler h; void (*f)(char b[sizeof(enum Mode)]); };
    struct Cell { int x; };
    struct Node;
    typedef void (*Visit)(struct Node *);
    struct Node { Visit visit; };
    `
  expected = `
    /* onelayout: Records travel little-endian, and no machine swaps. */
    #include <stdint.h>

    struct Cell {
      int32_t x;
    };

    struct Event { uint8_t code; };

    typedef void (*Handler)(struct Event *);

    enum Mode { OFF, ON };

    /* onelayout: UNPORTABLE, so it's left as it was */
    struct Inner { struct Cell (*rows)[8]; Handler h; void (*f)(char b[sizeof(enum Mode)]); };

    /* onelayout: UNPORTABLE, so it's left as it was */
    struct Outer { struct Inner i; };

    struct Node;

    typedef void (*Visit)(struct Node *);

    /* onelayout: UNPORTABLE, so it's left as it was */
    struct Node { Visit visit; };
    `
  rules = rules_of([wren(), crane()])
  with_tool(() => {
    expect run_on("--only declarations ", rules, "p.h", header)
      == CommandResult { exit_code: 1, stdout: "{expected}\n", stderr: unportable_line }
  })
}
