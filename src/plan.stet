// All that the reports are made from: each record's outcome, and who has to swap which bytes.
import ./input { Input }
import ./machine { ByteOrder, Machine }
import ./records { Field }
import ./repair { Outcome, Uncountable, repair_all }
import ./scope { is_inner_first }
import ./tokens { Problem }

pub type Plan {
  pub readonly machines: List<Machine>,
  pub readonly outcomes: List<Outcome>,  // Inner records come first.
  pub readonly wire: ByteOrder,          // The order in which numbers travel between the machines.
  positions: Map<Text, Size>,
  order_sensitive: Set<Text>,  // The records that hold a number of several bytes, however deep.
}

pub fn Plan.new(input: Input, wire: ByteOrder? = none) -> Plan {
  proved require is_inner_first(input.records)

  outcomes = repair_all(input.records, input.machines) catch Uncountable { record } {
    fail Problem { message: "struct {record} is too large: it has over 2^56 bytes" }
  }

  var plan = Plan {
    machines: input.machines,
    outcomes: [],
    wire: wire else commonest_order(input.machines),
    positions: Map(),
    order_sensitive: Set(),
  }

  for outcome in take outcomes {
    name = outcome.record.name
    if outcome.revision.fields.any(field => plan.is_order_sensitive(field)) {
      plan.order_sensitive.add(name)
    }

    plan.positions[name] = plan.outcomes.size
    plan.outcomes.push(outcome)
  }

  plan
}

// As few machines as possible have to swap. The first machine settles a tie.
fn commonest_order(machines: [Machine]) -> ByteOrder {
  big = machines.count(machine => machine.order is :big)
  little = machines.size - big
  if big > little { :big } else if little > big { :little } else { machines[0].order }
}

pub fn Plan.outcome_of(self, record: Str) -> read Outcome {
  @outcomes[@positions.get(record) else panic("every inner record is declared")]
}

// Whether a revised field's bytes depend on the byte order. In a portable record, each number has
// one width, so any machine can say what that is.
pub fn Plan.is_order_sensitive(self, field: Field) -> Bool {
  match field.kind {
    :number(number) => @machines[0].format(number).width > 1
    :record(name) => @order_sensitive.has(name)
    :address => false
  }
}

pub fn Plan.swaps(self, machine: Machine, field: Field) -> Bool {
  machine.order != @wire and @is_order_sensitive(field)
}

pub fn Plan.is_swapped_anywhere(self, field: Field) -> Bool {
  @machines.any(machine => @swaps(machine, field))
}

// Returns the names of the machines that have this byte order, such as "wren, crane".
pub fn Plan.machines_with(self, order: ByteOrder) -> Text {
  @machines.filter(machine => machine.order == order).map(machine => machine.name).join(", ")
}

// Returns the names of the machines whose order isn't the wire's.
pub fn Plan.swappers(self) -> Text { @machines_with(@wire.opposite()) }

pub fn Plan.is_all_portable(self) -> Bool {
  @outcomes.all(outcome => outcome.revision.verdict.is_portable())
}
