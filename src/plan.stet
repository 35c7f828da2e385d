// All that the reports are made from: each record's outcome, and who has to swap which bytes.
part proofs/plan

import ./header { Header }
import ./input { Input }
import ./machine { ByteOrder, Machine }
import ./marks { StatedWire }
import ./numbers { Width }
import ./records { Field, Kind, Record }
import ./repair { Outcome, Uncountable, repair_all }
import ./rules { are_outcomes_of, revised_scope }
import ./scope { is_inner_first, scope_after }
import ./source { Mistake }

pub type Plan {
  pub readonly machines: List<Machine>,
  pub readonly outcomes: List<Outcome>,  // Inner records come first.
  pub readonly wire: ByteOrder,          // The order in which numbers travel between the machines.
  pub readonly header: Header,
  positions: Map<Text, Size>,
  order_sensitive: Set<Text>,  // The records that hold a number of several bytes, however deep.
}
  claim @machines.size > 0

pub fn Plan.new(input: Input, wire: ByteOrder? = none) -> Plan {
  proved require is_inner_first(input.records)

  claim if succeeds {
    result.machines == input.machines
      and are_outcomes_of(result.outcomes, input.records, input.machines)
  }

  claim if succeeds and wire is some(chosen) { result.wire == chosen }

  // Rule 12 of NOTES.md.
  claim if succeeds and wire is none {
    every stated in input.stated_wires { result.wire == stated.order }
  }

  // Rule 6 of NOTES.md.
  claim if succeeds {
    every outcome in result.outcomes {
      not outcome.revision.verdict.is_portable() or every machine in result.machines {
        every field in outcome.revision.fields { result.is_marked_rightly(machine, field) }
      }
    }
  }

  outcomes = repair_all(
    input.records, input.machines, input.header.macros,
  ) catch Uncountable { record } {
    fail Mistake { message: "{record} is too large: it has over 2^56 bytes" }
  }

  var plan = Plan {
    machines: input.machines,
    outcomes: [],
    wire: wire else stated_order(input.stated_wires) else commonest_order(input.machines),
    header: input.header,
    positions: Map(),
    order_sensitive: Set(),
  }

  spec all = outcomes
  proof inner_records_come_first(all, input.records, input.machines)
  for at, outcome in take outcomes {
    invariant identical(plan.outcomes, all[..at])
    invariant every name: Text {
      not plan.order_sensitive.has(name) or any i in 0..at { all[i].record.name == name }
    }

    invariant every done in all[..at] {
      plan.order_sensitive.has(done.record.name)
        == any field in done.revision.fields { plan.is_order_sensitive(field) }
    }

    name = outcome.record.name
    if outcome.revision.fields.any(field => plan.is_order_sensitive(field)) {
      plan.order_sensitive.add(name)
    }

    plan.positions[name] = plan.outcomes.size
    plan.outcomes.push(outcome)
  }

  prove every i, outcome in all {
    not outcome.revision.verdict.is_portable()
      or every field in outcome.revision.fields { has_one_format(field.type.kind, input.machines) }
  } by {
    portable_formats_agree(all, input.records, input.machines, i)
  }

  plan
}

fn stated_order(wires: [StatedWire]) -> ByteOrder? {
  first = try wires.first()
  other = wires.first_where(wire => wire.order != first.order) else return first.order
  fail other.origin.mistake(
    "this says {other.order.name}-endian, "
      + "but an earlier comment says {first.order.name}-endian: choose with --wire"
  )
}

// As few machines as possible have to swap. The first machine settles a tie.
fn commonest_order(machines: [Machine]) -> ByteOrder {
  big = machines.count(machine => machine.order is :big)
  little = machines.size - big
  if big > little { :big } else if little > big { :little } else { machines[0].order }
}

pub fn Plan.outcome_of(self, record: Str) -> read Outcome {
  @outcomes[@positions.get(record) else panic("every inner record is declared")]
}

// Whether a revised field's bytes depend on the byte order. In a portable record, each number has
// one width, so any machine can say what that is.
pub fn Plan.is_order_sensitive(self, field: Field) -> Bool {
  match field.type.kind {
    :number(number) => @machines[0].format(number).width > 1
    :record(name) => @order_sensitive.has(name)
    :address => false
  }
}

pub fn Plan.swaps(self, machine: Machine, field: Field) -> Bool {
  claim never panics

  machine.order != @wire and @is_order_sensitive(field)
}

pub fn Plan.is_swapped_anywhere(self, field: Field) -> Bool {
  claim result == any machine in @machines { @swaps(machine, field) }

  @machines.any(machine => @swaps(machine, field))
}

// Returns the names of the machines that have this byte order, such as "wren, crane".
pub fn Plan.machines_with(self, order: ByteOrder) -> Text {
  @machines.filter(machine => machine.order == order).map(machine => machine.name).join(", ")
}

// Returns the names of the machines whose order isn't the wire's.
pub fn Plan.swappers(self) -> Text { @machines_with(@wire.opposite()) }

pub fn Plan.is_all_portable(self) -> Bool {
  @outcomes.all(outcome => outcome.revision.verdict.is_portable())
}

// Whether swapping the field on this machine, just if it's marked, gives the wire's bytes. A mark
// on an inner record says to swap that record's marked fields. Nothing may be marked in vain.
spec fn Plan.is_marked_rightly(self, machine: Machine, field: Field) -> Bool {
  is_marked = @swaps(machine, field)
  match field.type.kind {
    :number(number) =>
      is_right_to_swap(is_marked, machine.stated_format(number).width, machine.order, @wire)
    :record(name) => every inner in @outcomes {
      inner.record.name != name
        or is_marked == any part in inner.revision.fields { @swaps(machine, part) }
    }
    :address => false
  }
}

spec fn is_right_to_swap(swaps: Bool, width: Width, order: ByteOrder, wire: ByteOrder) -> Bool {
  opaque
  held = significances(order, width)
  sent = if swaps { held.reversed() } else { held }
  sent == significances(wire, width) and swaps == (sent != held)
}

// The power of 256 that each of a number's bytes stands for.
spec fn significances(order: ByteOrder, width: Int) -> [Int] {
  if order is :little { range_list(0, width) } else { range_list(0, width).reversed() }
}
