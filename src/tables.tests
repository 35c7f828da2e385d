import ./examples { birds, crane, heron, plan_of, rules_of }

fn table_on(machine_index: Size, declaration: Str, machines: [Machine] = birds()) -> List<Text> {
  plan = plan_of([declaration], rules_of(machines))
  offset_table(plan, plan.outcomes[0], machine_index).lines().map(line => "{line}")
}

test "a repaired record shows the old places, and only the machine that swaps is told to" {
  declaration = `struct A { uint8_t a; int b[2]; };`
  expect table_on(1, declaration) == [
    "struct A on heron: 12 bytes (was 6), aligned to 2",
    "  offset  size  type     field     old offset  old size  note",
    "       0     1  uint8_t  a                  0         1",
    "       1     3  uint8_t  _pad0[3]",
    "       4     8  int32_t  b[2]               2         4  swap each",
  ]
  expect table_on(0, declaration)[4] == "       4     8  int32_t  b[2]               1         4"
}

test "a record that's unchanged shows the compiler's own gaps" {
  expect table_on(1, `struct A { uint8_t a; short b; uint8_t c; };`, [heron(), crane()])[2..] == [
    "       0     1  uint8_t  a               0         1",
    "       1     1           (gap)",
    "       2     2  short    b               2         2  swap",
    "       4     1  uint8_t  c               4         1",
    "       5     1           (gap)",
  ]
}

test "an unportable record has no swaps" {
  expect table_on(1, `struct A { int a; char *b; };`) == [
    "struct A on heron: 6 bytes (was 6), aligned to 2, UNPORTABLE",
    "  offset  size  type    field  old offset  old size  note",
    "       0     2  int     a               0         2",
    "       2     4  char *  b               2         4  raw address",
  ]
}
