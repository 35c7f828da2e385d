// Machines and fields that the tests share.
import ./input { Input, read_input }
import ./machine { ByteOrder, Machine, natural_alignments }
import ./numbers { Number }
import ./plan { Plan }
import ./records { Count, Field }
import ./source { Source }

// An 8-bit machine that aligns nothing.
pub fn wren() -> Machine {
  Machine {
    name: "wren",
    order: :little,
    char_sign: :unsigned,
    short: 2,
    int: 2,
    long: 4,
    long_long: 8,
    double: 8,
    enum_size: :int,
    pointer: 2,
    alignments: natural_alignments(1),
    record_alignment: 1,
  }
}

// A big-endian machine that keeps words at even addresses.
pub fn heron() -> Machine {
  Machine {
    ..wren(),
    name: "heron",
    order: :big,
    char_sign: :signed,
    pointer: 4,
    alignments: natural_alignments(2),
  }
}

// A 64-bit machine that aligns each number to its size.
pub fn crane() -> Machine {
  Machine {
    ..wren(),
    name: "crane",
    int: 4,
    long: 8,
    pointer: 8,
    alignments: natural_alignments(8),
  }
}

pub fn birds() -> List<Machine> { [wren(), heron(), crane()] }

pub fn number_field(name: Str, number: Number, count: Count = 1) -> Field {
  dimensions: List<Count> = if count == 1 { [] } else { [count] }
  Field { name, kind: :number(number), spelling: number.spelling(), dimensions, count }
}

pub fn record_field(name: Str, record: Str) -> Field {
  Field { name, kind: :record(record), spelling: "struct {record}" }
}

pub fn byte_field(name: Str, count: Count = 1) -> Field {
  number_field(name, :fixed(:unsigned, :bits8), count)
}

pub fn long_field(name: Str) -> Field { number_field(name, :ordinary(:signed, :long)) }

pub fn plan_for(declarations: Str, machines: [Machine] = birds(), wire: ByteOrder? = none) -> Plan {
  stand_in = `machine m { order big; char signed; int 2; long 4; pointer 4; align 2; }`
  sources = [Source("machine", stand_in), Source("in", declarations)]
  Plan.new(Input { ..read_input(sources), machines }, wire)
}
