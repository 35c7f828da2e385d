import server/scenarios { CommandResult }
import ./examples { birds, crane, heron, plan_of, rules_of, wren }
import ./machine { Machine }
import ./main { run_on, unportable_line, with_tool }
import ./numbers { Encoding, Format }

// Returns the last record's sample.
fn sample(declarations: Str, machines: [Machine] = birds(), wire: ByteOrder? = none) -> List<Text> {
  plan = plan_of([declarations], rules_of(machines), wire)
  var output = List<u8>()
  write_sample(plan, plan.outcomes[plan.outcomes.size - 1], piece => output.extend(piece))
  output.utf8_lossy().lines().map(line => "{line.trim()}")
}

test "a sample, worked by hand" {
  expect sample(`struct A { uint8_t a; short b; uint16_t c; int8_t d; };`) == [
    "struct A: 8 bytes",
    "a = 129",
    "b = {0x8384 - 0x10000}",
    "c = {0x8586}",
    "d = {0x87 - 0x100}",
    "on the wire, and on wren, crane:",
    "0  81 00 84 83 86 85 87 00",
    "on heron:",
    "0  81 00 83 84 85 86 87 00",
  ]
}

test "arrays and inner records are spelled out" {
  expect sample(`struct In { uint8_t x[2]; }; struct A { struct In in[2][2]; uint8_t z; };`)[1..]
    == [
      "in[0][0].x[0] = 129",
      "in[0][0].x[1] = 130",
      "in[0][1].x[0] = 131",
      "in[0][1].x[1] = 132",
      "in[1][0].x[0] = 133",
      "in[1][0].x[1] = 134",
      "in[1][1].x[0] = 135",
      "in[1][1].x[1] = 136",
      "z = 137",
      "on the wire, and on every machine:",
      "0  81 82 83 84 85 86 87 88 89",
    ]
}

test "floats, and a dump of more than one line" {
  expect sample(`struct A { float a; double b; uint64_t c; };`, [heron()])[1..] == [
    "a = -4.078554",
    "b = -720.9416685890042",
    "c = 10200248057121117076",
    "on the wire, and on every machine:",
    "0  c0 82 83 84 c0 86 87 88 89 8a 8b 8c 8d 8e 8f 90",
    "16  91 92 93 94",
  ]
}

test "the wire may have an order that no machine has" {
  expect sample(`struct A { short a; };`, [wren(), crane()], :big)[2..]
    == ["on the wire:", "0  81 82", "on wren, crane:", "0  82 81"]
}

test "an unportable record has no sample" {
  expect sample(`struct A { void *a; };`) == ["struct A: UNPORTABLE, so it has no sample"]
}

test "no two bytes of a number are the same, wherever it lies" {
  for offset in 0..300 {
    for encoding in [Encoding.ieee, Encoding.integer(:signed)] {
      leaf = Leaf { path: "a", offset, format: Format { encoding, width: 8 } }
      expect Set.of(List.filled_by(8, place => sample_byte(leaf, place))).size == 8
    }
  }
}

test "the command samples inner records first, in the order that --wire gives" with scenarios {
  rules = rules_of([wren(), crane()])
  header = `
    struct Path { uint8_t id; struct Step steps[2]; };
    struct Step { uint16_t n; };
    struct Link { struct Path *path; };
    `
  expected = `
    Offsets are decimal, bytes are hex, and padding is shown as 00.

    struct Step: 2 bytes
      n = 33154
      on the wire:
           0  81 82
      on wren, crane:
           0  82 81

    struct Path: 6 bytes
      id = 129
      steps[0].n = 33668
      steps[1].n = 34182
      on the wire:
           0  81 00 83 84 85 86
      on wren, crane:
           0  81 00 84 83 86 85

    struct Link: UNPORTABLE, so it has no sample
    `
  with_tool(() => {
    expect run_on("--wire big --only samples ", rules, "p.h", header)
      == CommandResult { exit_code: 1, stdout: "{expected}\n", stderr: unportable_line }
  })
}
