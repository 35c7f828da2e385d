// Says in words where the machines first disagree on each record, and what was done about it.
import ./agreement { Difference }
import ./machine { Machine }
import ./marks { wire_statement }
import ./plan { Plan }
import ./records { Field }
import ./repair { Outcome }

pub fn wire_summary(plan: Plan) -> Text {
  swappers = plan.swappers()
  duty = if swappers.is_empty() {
    "no machine swaps"
  } else {
    "marked fields are swapped on {swappers}"
  }

  "{wire_statement(plan.wire)}, and {duty}."
}

pub fn findings(plan: Plan, outcome: Outcome) -> Text {
  var lines: List<Text> = ["{outcome.record.name}: {verdict(outcome)}"]
  lines.push("first disagreement: {first_disagreement(plan, outcome)}")
  match outcome.revision.verdict {
    :kept => lines.append(swaps(plan, outcome))
    :repaired => lines.append(changes(outcome) + swaps(plan, outcome))
    :unportable(obstacles) =>
      lines.append(obstacles.map(at => obstacle(plan.machines, outcome.record.fields[at])))
    :outgrows(machine) =>
      lines.push("its common layout would be too large for {machine} to address")
  }

  lines.join("\n  ") + "\n"
}

fn verdict(outcome: Outcome) -> Text {
  size = bytes(outcome.revision.layouts[0].size)
  match outcome.revision.verdict {
    :kept if outcome.disagreement is none => "unchanged, {size}"
    :kept => "repaired through its inner records, {size}"
    :repaired => "repaired, {size}"
    :unportable(_) | :outgrows(_) => "UNPORTABLE"
  }
}

fn first_disagreement(plan: Plan, outcome: Outcome) -> Text {
  match outcome.disagreement {
    some(:field(index, difference)) => field_disagreement(plan.machines, outcome, index, difference)
    some(:size) =>
      "the record is " + contrast(plan.machines, at => bytes(outcome.declared[at].size))
    none => {
      field = outcome.record.fields.first_where(field => plan.is_order_sensitive(field))
      has_mixed_orders = plan.machines.any(machine => machine.order != plan.machines[0].order)
      if field is some(first) and has_mixed_orders {
        "only the byte order, starting with {first.name}"
      } else {
        "none"
      }
    }
  }
}

fn field_disagreement(
  machines: [Machine],
  outcome: Outcome,
  index: Size,
  difference: Difference,
) -> Text {
  field = outcome.record.fields[index]
  slots = outcome.declared.map(layout => layout.slots[index])
  match difference {
    :offset => "{field.name} is " + contrast(machines, at => "at offset {slots[at].offset}")
    :inside => "inside {field.name}, which is a {field.spelling} at offset {slots[0].offset}"
    :width => "{field.name} is " + contrast(machines, at => bytes(slots[at].size))
    :sign => "{field.name} is " + contrast(machines, at => machines[at].char_sign.name)
  }
}

// Groups the machines by what's said of each, as in "2 bytes on wren, heron; 4 bytes on crane".
fn contrast(machines: [Machine], describe: fn(Size) -> Text) -> Text {
  var groups = Map<Text, List<Text>>()
  for at, machine in machines { groups.get_or_insert(describe(at), []).push(machine.name) }
  groups.map((fact, names) => "{fact} on {names.join(", ")}").join("; ")
}

fn changes(outcome: Outcome) -> List<Text> {
  var lines = List<Text>(), declared_at = 0
  for field in outcome.revision.fields {
    if field.is_padding {
      next = outcome.record.fields.get(declared_at)
      place = if next is some(following) { "before {following.name}" } else { "at the end" }
      lines.push("{bytes(field.type.count)} of padding {place}")
      continue
    }

    before = outcome.record.fields[declared_at]
    declared_at += 1
    if before.spelling == field.spelling { continue }
    var line = "{field.name}: {before.spelling} becomes {field.spelling}"
    if before.type.kind is :number(:plain_char) {
      line.add(", to hold -128 to 255 (if it's text, declare it unsigned char)")
    }

    lines.push(line)
  }

  lines
}

fn swaps(plan: Plan, outcome: Outcome) -> List<Text> {
  fields = outcome.revision.fields.filter(field => plan.is_swapped_anywhere(field))
  if fields.is_empty() { return [] }
  ["swap on {plan.swappers()}: {fields.map(field => field.name).join(", ")}"]
}

fn obstacle(machines: [Machine], field: Field) -> Text {
  match field.type.kind {
    :address => "{field.name} is a raw address: send an index or an offset instead"
    :number(:double) => {
      names = machines.filter(machine => machine.double == 4).map(machine => machine.name)
      "{field.name} is a double, which is only 4 bytes on {names.join(", ")}: "
        + "declare it float if that's precise enough"
    }
    else => "{field.name} is a {field.spelling}, which is unportable"
  }
}

pub fn bytes(count: Int) -> Text {
  if count == 1 { "1 byte" } else { "{count} bytes" }
}
