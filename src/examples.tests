// Machines and fields that the tests share.
import ./declarations { write_header }
import ./input { Input, read_input }
import ./machine { ByteOrder, Machine, natural_alignments }
import ./numbers { Number }
import ./plan { Plan }
import ./records { Count, Field, Length }
import ./source { Problem, Source }

// An 8-bit machine that aligns nothing.
pub fn wren() -> Machine {
  Machine {
    name: "wren",
    order: :little,
    char_sign: :unsigned,
    short: 2,
    int: 2,
    long: 4,
    long_long: 8,
    double: 8,
    enum_size: :int,
    pointer: 2,
    alignments: natural_alignments(1),
    record_alignment: 1,
  }
}

// A big-endian machine that keeps words at even addresses.
pub fn heron() -> Machine {
  Machine {
    ..wren(),
    name: "heron",
    order: :big,
    char_sign: :signed,
    pointer: 4,
    alignments: natural_alignments(2),
  }
}

// A 64-bit machine that aligns each number to its size.
pub fn crane() -> Machine {
  Machine {
    ..wren(),
    name: "crane",
    int: 4,
    long: 8,
    pointer: 8,
    alignments: natural_alignments(8),
  }
}

pub fn birds() -> List<Machine> { [wren(), heron(), crane()] }

pub fn number_field(name: Str, number: Number, count: Count = 1) -> Field {
  dimensions: List<Length> = if count == 1 { [] } else { [Length { value: count }] }
  Field { name, kind: :number(number), spelling: number.spelling(), dimensions, count }
}

pub fn record_field(name: Str, record: Str) -> Field {
  Field { name, kind: :record(record), spelling: "struct {record}" }
}

pub fn byte_field(name: Str, count: Count = 1) -> Field {
  number_field(name, :fixed(:unsigned, :bits8), count)
}

pub fn long_field(name: Str) -> Field { number_field(name, :ordinary(:signed, :long)) }

pub fn plan_for(declarations: Str, machines: [Machine] = birds(), wire: ByteOrder? = none) -> Plan {
  stand_in = `machine m { order big; char signed; int 2; long 4; pointer 4; align 2; }`
  sources = [Source("machine", stand_in), Source("in", declarations)]
  Plan.new(Input { ..read_input(sources), machines }, wire)
}

// Two machines that disagree on an int, an enum, a char's sign and the alignments, but never swap.
pub const two_machines = `
  machine wren { order little; char unsigned; int 2; long 4; pointer 2; align 1; enum smallest; }
  machine crane { order little; char signed; int 4; long 8; pointer 8; align 8; }
  `

// The files are called a.h, b.h and so on.
pub fn plan_of(files: [Str], machines: Str = two_machines) -> Plan {
  headers = List.filled_by(files.size, at => Source("{Char(u8(0x61 + at % 26))}.h", files[at]))
  Plan.new(read_input([Source("machines", machines)] + headers))
}

fn header_text(plan: Plan, asserts: Bool) -> Text {
  var output = List<u8>()
  write_header(plan, asserts, piece => output.extend(piece))
  output.utf8_lossy()
}

// Returns the new header from its second line on, or else the problem. It also checks rule 7.
pub fn header_of(files: [Str], machines: Str = two_machines, asserts: Bool = false) -> Text {
  plan = plan_of(files, machines) catch Problem { message } { return message }
  header = header_text(plan, asserts)
  again = header_text(plan_of([header], machines), asserts)
  if again != header { panic("a second run changed\n{header}\ninto\n{again}") }
  header[header.find_or_end('\n') + 1..]
}

// The same for one file, without the #include or the last line break.
pub fn body_of(file: Str, machines: Str = two_machines, asserts: Bool = false) -> Text {
  header_of([file], machines, asserts).trim_prefix("#include <stdint.h>\n\n").trim_suffix("\n")
}
