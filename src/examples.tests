// What the tests share. wren, heron and crane are always the machines of example/machines.txt, and
// a test that needs one of their rules changed says so where it names the machine.
import ./input { read_input }
import ./machine { ByteOrder, Machine, natural_alignments }
import ./numbers { Number }
import ./plan { Plan }
import ./records { Count, Field, Length, Type }
import ./report { Section, print_report }
import ./source { Source }

// An 8-bit machine that aligns nothing.
pub fn wren() -> Machine {
  Machine {
    name: "wren",
    order: :little,
    char_sign: :unsigned,
    short: 2,
    int: 2,
    long: 4,
    long_long: 8,
    double: 8,
    enum_size: :int,
    pointer: 2,
    alignments: natural_alignments(1),
    record_alignment: 1,
  }
}

// A big-endian machine that keeps words at even addresses.
pub fn heron() -> Machine {
  Machine {
    ..wren(),
    name: "heron",
    order: :big,
    char_sign: :signed,
    pointer: 4,
    alignments: natural_alignments(2),
  }
}

// A 64-bit machine that aligns each number to its size.
pub fn crane() -> Machine {
  Machine {
    ..wren(),
    name: "crane",
    int: 4,
    long: 8,
    pointer: 8,
    alignments: natural_alignments(8),
  }
}

pub fn birds() -> List<Machine> { [wren(), heron(), crane()] }
pub const three_machines: Text = rules_of(birds())

pub fn with_short_double(machine: Machine) -> Machine { Machine { ..machine, double: 4 } }
pub fn with_signed_char(machine: Machine) -> Machine { Machine { ..machine, char_sign: :signed } }
pub fn with_small_enums(machine: Machine) -> Machine { Machine { ..machine, enum_size: :smallest } }

// These two disagree on an int, an enum, a char's sign and the alignments, but never swap.
pub fn lark() -> Machine { Machine { ..with_small_enums(wren()), name: "lark" } }
pub fn stork() -> Machine { Machine { ..with_signed_char(crane()), name: "stork" } }
pub const two_machines: Text = rules_of([lark(), stork()])

// Describes the machines as an input file would, each on a line.
pub fn rules_of(machines: [Machine]) -> Text {
  var text = ""
  for machine in machines {
    text.add("machine {machine.name} \{ order {machine.order.name}; char {machine.char_sign.name};")
    text.add(" short {machine.short}; int {machine.int}; long {machine.long};")
    text.add(" long long {machine.long_long}; double {machine.double}; pointer {machine.pointer};")
    text.add(" enum {machine.enum_size.name}; record align {machine.record_alignment}; align 1;")
    for at, alignment in machine.alignments {
      if alignment > 1 { text.add(" align {alignment} for {at + 1};") }
    }

    text.add(" }\n")
  }

  text
}

pub fn number_field(name: Str, number: Number, count: Count = 1) -> Field {
  dimensions: List<Length> = if count == 1 { [] } else { [Length { value: count }] }
  Field {
    name,
    type: Type { kind: :number(number), dimensions, count },
    spelling: number.spelling(),
  }
}

pub fn record_field(name: Str, record: Str) -> Field {
  Field { name, type: Type { kind: :record(record) }, spelling: "struct {record}" }
}

pub fn byte_field(name: Str, count: Count = 1) -> Field {
  number_field(name, :fixed(:unsigned, :bits8), count)
}

pub fn long_field(name: Str) -> Field { number_field(name, :ordinary(:signed, :long)) }

// A mistake as the command words it, with its place.
pub data Problem { message: Text }

// The files are called a.h, b.h and so on.
pub fn plan_of(files: [[u8]], machines: Str = two_machines, wire: ByteOrder? = none) -> Plan {
  headers = List.filled_by(files.size, at => Source("{Char(u8(0x61 + at % 26))}.h", files[at]))
  sources = [Source("machines", machines)] + headers
  Plan.new(read_input(sources), wire) catch mistake {
    fail Problem { message: mistake.with_place(sources) }
  }
}

// This returns bytes, since comments keep whatever encoding they had.
pub fn printed(plan: Plan, only: Section?, asserts: Bool = false) -> List<u8> {
  var output = List<u8>()
  print_report(plan, only, asserts, piece => output.extend(piece))
  output
}

// Returns the new header from its second line on, or else the problem. It also checks rule 7.
pub fn header_of(files: [[u8]], machines: Str = two_machines, asserts: Bool = false) -> Text {
  plan = plan_of(files, machines) catch Problem { message } { return message }
  header = printed(plan, :declarations, asserts)
  again = printed(plan_of([header], machines), :declarations, asserts)
  if again != header {
    panic("a second run changed\n{header.utf8_lossy()}\ninto\n{again.utf8_lossy()}")
  }

  header[header.find_or_end('\n') + 1..].utf8_lossy()
}

// The same for one file, without the #include or the last line break.
pub fn body_of(file: Str, machines: Str = two_machines, asserts: Bool = false) -> Text {
  header_of([file], machines, asserts).trim_prefix("#include <stdint.h>\n\n").trim_suffix("\n")
}

// Puts each declaration on a line of its own, and returns the new header's, or else the problem.
pub fn reordered(declarations: [Str]) -> List<Text> {
  lines = body_of(declarations.join("\n")).lines().map(line => "{line}")
  lines.filter(line => not line.is_empty() and not line.starts_with("/*"))
}
