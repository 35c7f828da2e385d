import server/scenarios { CommandResult, run_command, write_file }
import ./examples {
  Problem, crane, heron, plan_of, printed, rules_of, three_machines, two_machines, wren,
}
import ./input { read_input }
import ./main { run_on, with_tool }
import ./source { Source }

fn swapped(plan: Plan, machine: Machine, record: Str) -> Text {
  fields =
    plan.outcome_of("struct {record}").revision.fields.filter(field => plan.swaps(machine, field))
  fields.map(field => field.name).join(" ")
}

test "the wire has the commonest order, or else the first machine's" {
  expect commonest_order([heron(), wren(), crane()]) == :little
  expect commonest_order([wren(), heron(), heron()]) == :big
  expect commonest_order([heron(), wren()]) == :big
  expect commonest_order([wren(), heron()]) == :little
}

test "numbers of several bytes are swapped, and single bytes and padding aren't" {
  plan = plan_of([`struct A { uint8_t a[2]; short b[2]; float c; char widened; };`], three_machines)
  expect swapped(plan, heron(), "A") == "b c widened"
  expect swapped(plan, wren(), "A") == "" and plan.swappers() == "heron"
}

test "a number of an odd size is swapped too" {
  machines = [Machine { ..wren(), int: 3 }, Machine { ..heron(), int: 3 }]
  expect swapped(plan_of([`struct A { int x; };`], rules_of(machines)), machines[1], "A") == "x"
}

test "an inner record is swapped only if it holds such a number, however deep" {
  header = `
    struct Bytes { uint8_t a, b; };
    struct Word { short a; };
    struct Middle { struct Word word; };
    struct Outer { struct Bytes bytes; struct Middle middle; };
    `
  plan = plan_of([header], three_machines)
  expect swapped(plan, heron(), "Outer") == "middle"
}

test "the wire's order can be chosen" {
  plan = plan_of([`struct A { short a; };`], three_machines, :big)
  expect swapped(plan, heron(), "A") == "" and swapped(plan, wren(), "A") == "a"
  expect plan.swappers() == "wren, crane"
}

test "the command's comment sets the order from wherever a comment can be" {
  file = `
    machine m { order little ; char signed; int 2; long 4; pointer 2; align 1; }
    # ifndef A_H
    # define A_H
    # include <stdio.h>
    # define N 1 + 1
    typedef int T ; typedef int T ;
    struct A { T a [ N + 1 ] ; } ;
    # endif
    `.replace("\n", " \n")
    + " "
  for at in 0..file.size {
    if file[at] != ' ' { continue }
    expect plan_of(["{file[..at]} /* onelayout: Records travel big-endian */{file[at..]}"]).wire
      == :big
  }
}

test "nothing else sets it" {
  text = each(
    "// onelayout: Records travel big-endian",
    "// /* onelayout: Records travel big-endian */",
    "/* /* onelayout: Records travel big-endian */",
    "/* Records travel big-endian */",
    "/* onelayout: Records travel big */",
    `#define M "/* onelayout: Records travel big-endian */"`,
  )

  expect plan_of(["{text}\nstruct A \{ int a; };"]).wire == :little
}

test "the comments have to agree, within a file and between files" (files: List<List<ByteOrder>>) {
  texts = files.map(
    orders => orders.map(order => "/* onelayout: Records travel {order.name}-endian */\n").join("")
  )
  sources = texts.map(text => Source("in", text))
  input = read_input(sources + [Source("rest", two_machines + `struct A { int a; };`)])
  orders = files.flat_map(stated => stated)
  if orders.has(:big) and orders.has(:little) {
    expect Plan.new(input) fails Mistake { .. }
  } else {
    expect Plan.new(input).wire == (orders.first() else :little)
  }
}

const big_ping = `
  /* onelayout: Records travel big-endian, and marked fields are swapped on wren, crane. */
  #include <stdint.h>

  struct Ping {
    int32_t n;  /* onelayout: swap on wren, crane */
  };
  `

test "a big-endian header stays so when it's read back without --wire" with scenarios {
  line = `_Static_assert(sizeof(struct Ping) == 4, "onelayout: struct Ping should be 4 bytes");`
  rules = rules_of([wren(), heron(), crane()])
  with_tool(() => {
    expect run_on("--assert --only declarations ", rules, "p.h", big_ping)
      == CommandResult { exit_code: 0, stdout: "{big_ping}\n{line}\n" }
  })
}

test "headers with different orders are a mistake, unless --wire chooses" with scenarios {
  little_pong = `
    /* onelayout: Records travel little-endian, and marked fields are swapped on heron. */
    #include <stdint.h>

    struct Pong {
      uint16_t n;  /* onelayout: swap on heron */
    };
    `
  near = `
    typedef uint8_t uint24_t[3];
    enum Fit { SIZE_MIN, SIZE_MAXI };
    struct Near { uint24_t intmax_t; uint8_t iffy; };
    `
  expected = `
    /* onelayout: Records travel little-endian, and marked fields are swapped on heron. */
    #include <stdint.h>

    struct Ping {
      int32_t n;  /* onelayout: swap on heron */
    };

    struct Pong {
      uint16_t n;  /* onelayout: swap on heron */
    };

    typedef uint8_t uint24_t[3];

    enum Fit { SIZE_MIN, SIZE_MAXI };

    struct Near { uint24_t intmax_t; uint8_t iffy; };
    `
  message = "this says little-endian, but an earlier comment says big-endian: choose with --wire"
  with_tool(() => {
    write_file("m.txt", rules_of([wren(), heron(), crane()]))
    write_file("p.h", big_ping)
    write_file("q.h", little_pong)
    write_file("r.h", near)
    expect run_command("--only declarations m.txt p.h q.h")
      == CommandResult { exit_code: 2, stderr: "onelayout: q.h:1:1: {message}\n" }
    expect run_command("--wire little --only declarations m.txt p.h q.h r.h")
      == CommandResult { exit_code: 0, stdout: "{expected}\n" }
  })
}

// The limit of rule 12.
test "a comment in the middle of a #define is copied, so it needs --wire each time" {
  file = "#define N 1 /* onelayout: Records travel big-endian */ + 1\nstruct A \{ int a; };"
  header = printed(plan_of([file], wire: :little), :declarations)
  expect plan_of([header]) fails Problem {
    message: "a.h:4:13: this says big-endian, but an earlier comment says little-endian: choose with --wire",
  }

  expect printed(plan_of([header], wire: :little), :declarations) == header
}
