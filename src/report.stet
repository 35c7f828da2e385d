// Puts the report's four sections together.
import io
import ./write_header { write_header }
import ./findings { findings, wire_summary }
import ./plan { Plan }
import ./samples { write_sample }
import ./tables { offset_table }

pub type Section = findings | declarations | tables | samples

pub fn print_report(plan: Plan, only: Section?, asserts: Bool, add: fn([u8]) fails io.Error) {
  if only is some(section) { return print_section(plan, section, asserts, add) }
  for index, section in Section.all {
    if index > 0 { add("\n") }
    add("==== {section.name} ====\n")
    print_section(plan, section, asserts, add)
  }
}

fn print_section(plan: Plan, section: Section, asserts: Bool, add: fn([u8]) fails io.Error) {
  match section {
    :findings => {
      add("{wire_summary(plan)}\n")
      for outcome in plan.outcomes { add("\n{findings(plan, outcome)}") }
    }
    :declarations => write_header(plan, asserts, add)
    :tables => for index, machine in plan.machines {
      if index > 0 { add("\n") }
      add("-- {machine.name}, {machine.order.name}-endian --\n")
      for outcome in plan.outcomes { add("\n{offset_table(plan, outcome, index)}") }
    }
    :samples => {
      add("Offsets are decimal, bytes are hex, and padding is shown as 00.\n")
      for outcome in plan.outcomes {
        add("\n")
        write_sample(plan, outcome, add)
      }
    }
  }
}
