import server/scenarios { CommandResult }
import ./examples {
  Problem, body_of, crane, header_of, heron, lark, plan_of, rules_of, stork, two_machines,
  with_small_enums, wren,
}
import ./findings { findings }
import ./main { run_on, with_tool }
import ./numbers { Format }

const record = `struct A { enum E e; };`

const wide =
  `machine wide { order big; char signed; int 8; long 8; pointer 8; align 8; enum smallest; }`

// Says how the first machine stores the enum, or else returns the problem.
fn stored(members: Str, machines: Str = two_machines) -> Text {
  plan = plan_of(["enum E \{ {members} };", record], machines) catch Problem { message } {
    return message
  }

  :number(number) = plan.outcomes[0].record.fields[0].type.kind else panic("an enum is a number")
  Format { encoding: :integer(sign), width } =
    plan.machines[0].format(number) else panic("it's an integer")
  "{sign.name} {width}"
}

test "the smallest enum has the fewest bytes that hold all its members" {
  for (width, next) in [(1, 2), (2, 4), (4, 8)] {
    (count, half) = (1 << (8 * width), 1 << (8 * width - 1))
    expect stored("P = {count - 1}, Q = 0", wide) == "unsigned {width}"
    expect stored("P = {count - 1}, Q", wide) == "unsigned {next}"
    expect stored("P = {half - 1}, Q = -{half}", wide) == "signed {width}"
    expect stored("P = {half}, Q = -1", wide) == "signed {next}"
    expect stored("P = -{half + 1}", wide) == "signed {next}"
  }
}

test "by default an enum is as wide as an int, and it's still unsigned unless a member is negative" {
  odd = wide.replace("enum smallest;", "").replace("int 8", "int 3")
  expect stored("P", odd) == "unsigned 3" and stored("P, Q = -1,", odd) == "signed 3"
}

test "every member has to fit in every machine's int" {
  expect stored("P = 32767, Q = -32768") == "signed 2"
  expect stored("P = 32768") == "a.h:1:10: P's value of 32768 doesn't fit in lark's int"
  expect stored("P = 32767, Q") == "a.h:1:21: Q's value of 32768 doesn't fit in lark's int"
  expect stored("P = -32769") == "a.h:1:14: -32769 doesn't fit in lark's int"
  expect stored("P = 0x7fffffffffffffff, Q", wide).ends_with("doesn't fit in wide's int")
  expect header_of([`enum E { P = 32768 };`, record, two_machines], wide)
    == "a.h:1:10: P's value of 32768 doesn't fit in lark's int"
}

test "a member can be set to a negative number, but can't get one by arithmetic" {
  expect stored(each("P = -1", "P = (-1)", "P = -(1 << 3)", "P = 1, Q = -P", "P = -1, Q = P"))
    == "signed 1"
  expect stored("P = 1 - 2") == "a.h:1:14: 1 - 2 is below 0"
  expect stored("P = -2, Q = P + 1") == "a.h:1:22: -2 + 1 is below 0"
  expect stored("P = -1u") == "a.h:1:14: 1 may be unsigned here, so it can't be negated"
  expect stored("P = -0x8000") == "a.h:1:14: 32768 may be unsigned here, so it can't be negated"
}

test "members count on from the one before, and can be used in lengths" {
  plan = plan_of([`enum { P = -2, Q, R, S, T = Q + 5, U }; struct A { char a[S][T][U][-P]; };`])
  expect plan.outcomes[0].record.fields[0].declarator() == "a[1][4][5][2]"
}

test "an enum is copied as it's written, and moved before a struct that needs it" {
  mode = "// a\nenum  E \{\n  P,  // b\n  Q = N+1\n} ;  // c"
  inner = `struct B { enum E *e; uint8_t b[R]; };`
  expect body_of("struct A \{ struct B b; };\n#define N 1\n{mode}\nenum \{ R = 1 };\n{inner}")
    .starts_with("#define N 1\n\n{mode}\n\nenum \{ R = 1 };\n\n/* onelayout: UNPORTABLE")
}

test "a rewritten field keeps its enum's name only if no machine's width changes" {
  header =
    `enum E { P }; enum F { Q = -1, R = 300 }; struct A { const enum E e[2]; enum F f; long z; };`
  plan = plan_of([header], rules_of([lark(), with_small_enums(stork())]))
  expect findings(plan, plan.outcomes[0]).lines()[2..]
    == ["  4 bytes of padding before z", "  z: long becomes int64_t"]
  expect plan.outcomes[0].revision.fields[..2].map(field => field.spelling) == ["enum E", "enum F"]
  expect body_of(header).lines()[5..7] == ["  const uint32_t e[2];", "  int32_t f;"]
}

test "an enum and its members are declared once, before they're used" {
  expect body_of(`enum E { P }; enum E { Q };`) == "a.h:1:15: enum E is declared twice"
  expect body_of(`enum { P }; enum { P };`) == "a.h:1:20: P is declared twice"
  expect body_of(`enum { P = P };`) == "a.h:1:12: P isn't a macro or a member that's been declared"
  expect body_of(`struct A { enum E *e; }; enum E { P };`) == "a.h:1:12: enum E isn't declared"
  expect body_of(`enum A { P }; struct A { int a; };`) == "a.h:1:22: A is already the tag of enum A"
  expect body_of("#define P 1\nenum \{ P };").starts_with("a.h:2:8: P is a macro")
  expect body_of(`enum { uint8_t };`)
    .starts_with("a.h:1:8: uint8_t is already declared in <stdint.h>")
}

test "an enum is declared by itself, and has a member" {
  expect body_of(`enum E { };`) == "a.h:1:10: expected a member's name, but found '}'"
  expect body_of(`enum E;`) == "a.h:1:7: expected '\{', but found ';'"
  expect body_of(`enum E { P } e;`) == "a.h:1:14: expected ';', but found 'e'"
  inner = each(`enum { P }`, `enum E { P }`, `struct { int b; }`, `struct B { int b; }`)
  expect body_of("struct A \{ {inner} a; };")
    == "a.h:1:{12 + inner.find_or_end('{')}: a struct or an enum can't be declared inside a struct"
}

test "a signed enum is widened, and a typedef that needs no change keeps its name" with scenarios {
  rules = rules_of([with_small_enums(wren()), heron()])
  header = `
    enum Trend { DOWN = -1, FLAT, UP };
    enum { SENSORS = UP + 2 };
    typedef int Row[SENSORS];
    typedef struct { enum Trend trend; Row tenths; } Log;
    `
  expected = `
    ==== findings ====
    Records travel little-endian, and marked fields are swapped on heron.

    Log: repaired, 8 bytes
      first disagreement: trend is 1 byte on wren; 2 bytes on heron
      trend: enum Trend becomes int16_t
      swap on heron: trend, tenths

    ==== declarations ====
    /* onelayout: Records travel little-endian, and marked fields are swapped on heron. */
    #include <stdint.h>

    enum Trend { DOWN = -1, FLAT, UP };

    enum { SENSORS = UP + 2 };

    typedef int Row[SENSORS];

    typedef struct {
      int16_t trend;  /* onelayout: swap on heron */
      Row tenths;  /* onelayout: swap each on heron */
    } Log;

    ==== tables ====
    -- wren, little-endian --

    Log on wren: 8 bytes (was 7), aligned to 1
      offset  size  type     field   old offset  old size  note
           0     2  int16_t  trend            0         1
           2     6  Row      tenths           1         6

    -- heron, big-endian --

    Log on heron: 8 bytes (was 8), aligned to 2
      offset  size  type     field   old offset  old size  note
           0     2  int16_t  trend            0         2  swap
           2     6  Row      tenths           2         6  swap each

    ==== samples ====
    Offsets are decimal, bytes are hex, and padding is shown as 00.

    Log: 8 bytes
      trend = -32382
      tenths[0] = -31868
      tenths[1] = -31354
      tenths[2] = -30840
      on the wire, and on wren:
           0  82 81 84 83 86 85 88 87
      on heron:
           0  81 82 83 84 85 86 87 88
    `
  with_tool(() => {
    expect run_on("", rules, "log.h", header)
      == CommandResult { exit_code: 0, stdout: "{expected}\n" }
  })
}

test "a record that agrees keeps its enum and its lengths" with scenarios {
  rules = rules_of([with_small_enums(wren()), with_small_enums(crane())])
  header = `
    #pragma once
    #define N 2+3
    enum Mode { OFF, ON = 200 };
    struct Frame { enum Mode mode; uint8_t data[N*2]; };
    `
  expected = `
    ==== findings ====
    Records travel little-endian, and no machine swaps.

    struct Frame: unchanged, 9 bytes
      first disagreement: none

    ==== declarations ====
    /* onelayout: Records travel little-endian, and no machine swaps. */
    #pragma once
    #include <stdint.h>

    #define N 2+3

    enum Mode { OFF, ON = 200 };

    struct Frame { enum Mode mode; uint8_t data[N*2]; };

    ==== tables ====
    -- wren, little-endian --

    struct Frame on wren: 9 bytes (was 9), aligned to 1
      offset  size  type       field    old offset  old size  note
           0     1  enum Mode  mode              0         1
           1     8  uint8_t    data[8]           1         8

    -- crane, little-endian --

    struct Frame on crane: 9 bytes (was 9), aligned to 1
      offset  size  type       field    old offset  old size  note
           0     1  enum Mode  mode              0         1
           1     8  uint8_t    data[8]           1         8

    ==== samples ====
    Offsets are decimal, bytes are hex, and padding is shown as 00.

    struct Frame: 9 bytes
      mode = 129
      data[0] = 130
      data[1] = 131
      data[2] = 132
      data[3] = 133
      data[4] = 134
      data[5] = 135
      data[6] = 136
      data[7] = 137
      on the wire, and on every machine:
           0  81 82 83 84 85 86 87 88 89
    `
  with_tool(() => {
    expect run_on("", rules, "frame.h", header)
      == CommandResult { exit_code: 0, stdout: "{expected}\n" }
  })
}
