import server/scenarios { CommandResult, run_command }
import ./examples { birds, crane, heron, plan_of, rules_of, wren }
import ./machine { Machine }
import ./main { run_on, unportable_line, with_tool }

// Returns the findings on the last record.
fn last(declarations: Str, machines: [Machine] = birds()) -> List<Text> {
  plan = plan_of([declarations], rules_of(machines))
  findings(plan, plan.outcomes[plan.outcomes.size - 1]).lines().map(line => "{line.trim()}")
}

test "a repair lists each change" {
  expect last(`struct A { unsigned char tag; long count; int16_t end; };`) == [
    "struct A: repaired, 24 bytes",
    "first disagreement: count is at offset 1 on wren; at offset 2 on heron; at offset 8 on crane",
    "tag: unsigned char becomes uint8_t",
    "7 bytes of padding before count",
    "count: long becomes int64_t",
    "6 bytes of padding at the end",
    "swap on heron: count, end",
  ]
}

test "each kind of disagreement" {
  expect last(`struct A { int a; };`)[1]
    == "first disagreement: a is 2 bytes on wren, heron; 4 bytes on crane"
  expect last(`struct A { char a; };`)[1]
    == "first disagreement: a is unsigned on wren, crane; signed on heron"
  expect last(`struct A { short a; uint8_t b; };`)[1]
    == "first disagreement: the record is 3 bytes on wren; 4 bytes on heron, crane"
  expect last(`struct A { int a; }; struct B { float a; struct A b; };`)[..2] == [
    "struct B: repaired through its inner records, 8 bytes",
    "first disagreement: inside b, which is a struct A at offset 4",
  ]
}

test "short and long long have the sizes that each machine gives them" {
  expect last(`struct A { short x; };`, [Machine { ..wren(), short: 3 }, crane()]) == [
    "struct A: repaired, 4 bytes",
    "first disagreement: x is 3 bytes on wren; 2 bytes on crane",
    "x: short becomes int32_t",
  ]
  expect last(`struct A { long long x; };`, [Machine { ..wren(), long_long: 6 }, crane()]) == [
    "struct A: repaired, 8 bytes",
    "first disagreement: x is 6 bytes on wren; 8 bytes on crane",
    "x: long long becomes int64_t",
  ]
}

test "byte order is named only if nothing else differs" {
  declaration = `struct A { uint8_t a[2]; short b; };`
  expect last(declaration) == [
    "struct A: unchanged, 4 bytes",
    "first disagreement: only the byte order, starting with b",
    "swap on heron: b",
  ]
  expect last(declaration, [wren(), crane()])
    == ["struct A: unchanged, 4 bytes", "first disagreement: none"]
}

test "each reason that a record is unportable is listed" {
  expect last(`struct A { void *p; }; struct B { char *a; struct A b; };`, [heron()]) == [
    "struct B: UNPORTABLE",
    "first disagreement: none",
    "a is a raw address: send an index or an offset instead",
    "b is a struct A, which is unportable",
  ]
  expect last(`struct A { int a[20000]; };`)[2]
    == "its common layout would be too large for wren to address"
}

test "the command reports a sign, a size and a byte order, each in its own record" with scenarios {
  rules = rules_of([heron(), wren()])
  header = `
    struct Key { char code; };
    struct Tail { short n; uint8_t end; };
    struct Word { uint8_t a[2]; short b; };
    `
  expected = `
    Records travel big-endian, and marked fields are swapped on wren.

    struct Key: repaired, 2 bytes
      first disagreement: code is signed on heron; unsigned on wren
      code: char becomes int16_t, to hold -128 to 255 (if it's text, declare it unsigned char)
      swap on wren: code

    struct Tail: repaired, 4 bytes
      first disagreement: the record is 4 bytes on heron; 3 bytes on wren
      n: short becomes int16_t
      1 byte of padding at the end
      swap on wren: n

    struct Word: unchanged, 4 bytes
      first disagreement: only the byte order, starting with b
      swap on wren: b
    `
  with_tool(() => {
    expect run_command("--only findings", input: rules + header)
      == CommandResult { exit_code: 0, stdout: "{expected}\n" }
  })
}

test "the command repairs a record up to the last size that every machine can address"
    with scenarios {
  rules = rules_of([wren(), crane()])
  header = `
    struct Fits { int a[16383]; };
    struct Over { int a[16384]; };
    struct Box { struct Over over; };
    `
  expected = `
    Records travel little-endian, and no machine swaps.

    struct Fits: repaired, 65532 bytes
      first disagreement: a is 32766 bytes on wren; 65532 bytes on crane
      a: int becomes int32_t

    struct Over: UNPORTABLE
      first disagreement: a is 32768 bytes on wren; 65536 bytes on crane
      its common layout would be too large for wren to address

    struct Box: UNPORTABLE
      first disagreement: inside over, which is a struct Over at offset 0
      over is a struct Over, which is unportable
    `
  with_tool(() => {
    expect run_on("--only findings ", rules, "p.h", header)
      == CommandResult { exit_code: 1, stdout: "{expected}\n", stderr: unportable_line }
  })
}
