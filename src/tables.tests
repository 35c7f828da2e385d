import server/scenarios { CommandResult }
import ./examples { birds, crane, heron, plan_of, rules_of }
import ./main { run_on, with_tool }

fn table_on(machine_index: Size, declaration: Str, machines: [Machine] = birds()) -> List<Text> {
  plan = plan_of([declaration], rules_of(machines))
  offset_table(plan, plan.outcomes[0], machine_index).lines().map(line => "{line}")
}

test "a repaired record shows the old places, and only the machine that swaps is told to" {
  declaration = `struct A { uint8_t a; int b[2]; };`
  expect table_on(1, declaration) == [
    "struct A on heron: 12 bytes (was 6), aligned to 2",
    "  offset  size  type     field     old offset  old size  note",
    "       0     1  uint8_t  a                  0         1",
    "       1     3  uint8_t  _pad0[3]",
    "       4     8  int32_t  b[2]               2         4  swap each",
  ]
  expect table_on(0, declaration)[4] == "       4     8  int32_t  b[2]               1         4"
}

test "a record that's unchanged shows the compiler's own gaps" {
  expect table_on(1, `struct A { uint8_t a; short b; uint8_t c; };`, [heron(), crane()])[2..] == [
    "       0     1  uint8_t  a               0         1",
    "       1     1           (gap)",
    "       2     2  short    b               2         2  swap",
    "       4     1  uint8_t  c               4         1",
    "       5     1           (gap)",
  ]
}

test "an unportable record has no swaps" {
  expect table_on(1, `struct A { int a; char *b; };`) == [
    "struct A on heron: 6 bytes (was 6), aligned to 2, UNPORTABLE",
    "  offset  size  type    field  old offset  old size  note",
    "       0     2  int     a               0         2",
    "       2     4  char *  b               2         4  raw address",
  ]
}

test "the command's tables follow an odd width, an exception and a least alignment" with scenarios {
  rules = `
    machine finch { order little; char signed; int 3; long 4; pointer 3; align 2; record align 4; }
    machine swift { order little; char signed; int 4; long 4; pointer 4; align 8; align 4 for 8; }
    `
  header = `
    struct Odd { int a; long long b; uint8_t c; };
    `
  expected = `
    -- finch, little-endian --

    struct Odd on finch: 16 bytes (was 16), aligned to 4
      offset  size  type     field     old offset  old size  note
           0     4  int32_t  a                  0         3
           4     8  int64_t  b                  4         8
          12     1  uint8_t  c                 12         1
          13     3  uint8_t  _pad0[3]

    -- swift, little-endian --

    struct Odd on swift: 16 bytes (was 16), aligned to 4
      offset  size  type     field     old offset  old size  note
           0     4  int32_t  a                  0         4
           4     8  int64_t  b                  4         8
          12     1  uint8_t  c                 12         1
          13     3  uint8_t  _pad0[3]
    `
  with_tool(() => {
    expect run_on("--only tables ", rules, "p.h", header)
      == CommandResult { exit_code: 0, stdout: "{expected}\n" }
  })
}
