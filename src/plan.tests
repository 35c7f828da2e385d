import ./examples { birds, crane, heron, plan_for, wren }

fn swapped(plan: Plan, machine: Machine, record: Str) -> Text {
  fields =
    plan.outcome_of("struct {record}").revision.fields.filter(field => plan.swaps(machine, field))
  fields.map(field => field.name).join(" ")
}

test "the wire has the commonest order, or else the first machine's" {
  expect commonest_order([heron(), wren(), crane()]) == :little
  expect commonest_order([wren(), heron(), heron()]) == :big
  expect commonest_order([heron(), wren()]) == :big
  expect commonest_order([wren(), heron()]) == :little
}

test "numbers of several bytes are swapped, and single bytes and padding aren't" {
  plan = plan_for(`struct A { uint8_t a[2]; short b[2]; float c; char widened; };`)
  expect swapped(plan, heron(), "A") == "b c widened"
  expect swapped(plan, wren(), "A") == "" and plan.swappers() == "heron"
}

test "a number of an odd size is swapped too" {
  machines = [Machine { ..wren(), int: 3 }, Machine { ..heron(), int: 3 }]
  expect swapped(plan_for(`struct A { int x; };`, machines), machines[1], "A") == "x"
}

test "an inner record is swapped only if it holds such a number, however deep" {
  plan = plan_for(`
    struct Bytes { uint8_t a, b; };
    struct Word { short a; };
    struct Middle { struct Word word; };
    struct Outer { struct Bytes bytes; struct Middle middle; };
    `)

  expect swapped(plan, heron(), "Outer") == "middle"
}

test "the wire's order can be chosen" {
  plan = plan_for(`struct A { short a; };`, birds(), :big)
  expect swapped(plan, heron(), "A") == "" and swapped(plan, wren(), "A") == "a"
  expect plan.swappers() == "wren, crane"
}
