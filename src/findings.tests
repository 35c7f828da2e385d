import ./examples { birds, crane, heron, plan_of, rules_of, wren }
import ./machine { Machine }

// Returns the findings on the last record.
fn last(declarations: Str, machines: [Machine] = birds()) -> List<Text> {
  plan = plan_of([declarations], rules_of(machines))
  findings(plan, plan.outcomes[plan.outcomes.size - 1]).lines().map(line => "{line.trim()}")
}

test "a repair lists each change" {
  expect last(`struct A { unsigned char tag; long count; int16_t end; };`) == [
    "struct A: repaired, 24 bytes",
    "first disagreement: count is at offset 1 on wren; at offset 2 on heron; at offset 8 on crane",
    "tag: unsigned char becomes uint8_t",
    "7 bytes of padding before count",
    "count: long becomes int64_t",
    "6 bytes of padding at the end",
    "swap on heron: count, end",
  ]
}

test "each kind of disagreement" {
  expect last(`struct A { int a; };`)[1]
    == "first disagreement: a is 2 bytes on wren, heron; 4 bytes on crane"
  expect last(`struct A { char a; };`)[1]
    == "first disagreement: a is unsigned on wren, crane; signed on heron"
  expect last(`struct A { short a; uint8_t b; };`)[1]
    == "first disagreement: the record is 3 bytes on wren; 4 bytes on heron, crane"
  expect last(`struct A { int a; }; struct B { float a; struct A b; };`)[..2] == [
    "struct B: repaired through its inner records, 8 bytes",
    "first disagreement: inside b, which is a struct A at offset 4",
  ]
}

test "short and long long have the sizes that each machine gives them" {
  expect last(`struct A { short x; };`, [Machine { ..wren(), short: 3 }, crane()]) == [
    "struct A: repaired, 4 bytes",
    "first disagreement: x is 3 bytes on wren; 2 bytes on crane",
    "x: short becomes int32_t",
  ]
  expect last(`struct A { long long x; };`, [Machine { ..wren(), long_long: 6 }, crane()]) == [
    "struct A: repaired, 8 bytes",
    "first disagreement: x is 6 bytes on wren; 8 bytes on crane",
    "x: long long becomes int64_t",
  ]
}

test "byte order is named only if nothing else differs" {
  declaration = `struct A { uint8_t a[2]; short b; };`
  expect last(declaration) == [
    "struct A: unchanged, 4 bytes",
    "first disagreement: only the byte order, starting with b",
    "swap on heron: b",
  ]
  expect last(declaration, [wren(), crane()])
    == ["struct A: unchanged, 4 bytes", "first disagreement: none"]
}

test "each reason that a record is unportable is listed" {
  expect last(`struct A { void *p; }; struct B { char *a; struct A b; };`, [heron()]) == [
    "struct B: UNPORTABLE",
    "first disagreement: none",
    "a is a raw address: send an index or an offset instead",
    "b is a struct A, which is unportable",
  ]
  expect last(`struct A { int a[20000]; };`)[2]
    == "its common layout would be too large for wren to address"
}
