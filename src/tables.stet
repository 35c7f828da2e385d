// Shows where each of a record's fields lies on one machine, now and as it was declared.
import unicode
import ./write_header { swap_action }
import ./findings { bytes }
import ./machine { Machine }
import ./plan { Plan }
import ./records { Field }
import ./repair { Outcome }

const headings: List<Text> = ["offset", "size", "type", "field", "old offset", "old size", "note"]
const alignments: List<unicode.Align> = [:right, :right, :left, :left, :right, :right, :left]

pub fn offset_table(plan: Plan, outcome: Outcome, machine_index: Size) -> Text {
  machine = plan.machines[machine_index]
  layout = outcome.revision.layouts[machine_index]
  declared = outcome.declared[machine_index]
  var rows: List<List<Text>> = [headings], end = 0, declared_at = 0
  for index, field in outcome.revision.fields {
    slot = layout.slots[index]
    if slot.offset > end { rows.push(gap(end, slot.offset)) }
    end = slot.offset + slot.size

    var row: List<Text> = ["{slot.offset}", "{slot.size}", field.spelling, field.declarator()]
    if not field.is_padding {
      was = declared.slots[declared_at]
      declared_at += 1
      row.extend(["{was.offset}", "{was.size}", note(plan, outcome, machine, field)])
    }

    rows.push(row)
  }

  if layout.size > end { rows.push(gap(end, layout.size)) }

  flag = if outcome.revision.verdict.is_portable() { "" } else { ", UNPORTABLE" }
  var text = "{outcome.record.name} on {machine.name}: {bytes(layout.size)}"
  text.add(" (was {declared.size}), aligned to {layout.alignment}{flag}\n")
  for line in unicode.format_table(rows, alignments).lines() { text.add("  {line.trim_end()}\n") }
  text
}

// Padding that the compiler adds by itself. Only a record that wasn't rewritten can have any.
fn gap(start: Int, end: Int) -> List<Text> { ["{start}", "{end - start}", "", "(gap)"] }

fn note(plan: Plan, outcome: Outcome, machine: Machine, field: Field) -> Text {
  if field.type.kind is :address { return "raw address" }
  if not outcome.revision.verdict.is_portable() or not plan.swaps(machine, field) { return "" }
  swap_action(field)
}
