// Reads the input files, and puts each record after those that it contains.
part proofs/input

import ./includes { Includes }
import ./machine { Machine }
import ./read_machine { read_machine }
import ./read_record { read_record }
import ./records { Record }
import ./scope { is_inner_first, scope_after }
import ./source { Places, Problem, Source }
import ./tokens { Tokens }

pub data Input { machines: List<Machine>, records: List<Record>, includes: Includes }

// A record, with the index of its source and its offset there.
data Declared { record: Record, source: Size, offset: Size }

pub fn read_input(sources: [Source]) -> Input {
  claim if succeeds { is_inner_first(result.records) }

  var machines = Map<Text, Machine>(), records = Map<Text, Declared>(), includes = Includes.new()
  for index, source in sources {
    var tokens = Tokens.new(source), places = Places.new(source)
    while not tokens.next.is_empty() {
      offset = tokens.offset
      if tokens.next == "machine" {
        machine = read_machine(edit tokens)
        if machines.has(machine.name) {
          fail source.problem(offset, "machine {machine.name} is described twice")
        }

        machines[machine.name] = machine
      } else if tokens.next == "struct" {
        record = read_record(edit tokens)
        if records.has(record.name) {
          fail source.problem(offset, "{record.name} is declared twice")
        }

        records[record.name] = Declared { record, source: index, offset }
      } else if tokens.next == "#" {
        includes.add(tokens.read_include(), places.at(offset))
      } else {
        fail tokens.expected("'machine' or 'struct'")
      }
    }
  }

  if machines.is_empty() { fail Problem { message: "no machine is described" } }
  if records.is_empty() { fail Problem { message: "no struct is declared" } }
  Input { machines: machines.values(), records: inner_first(records, sources), includes }
}

data Visit { name: Text, next_field: Size = 0 }

// A depth-first search, which keeps its own stack because the input chooses the depth. Records that
// are already in a good order stay in it.
fn inner_first(records: Map<Text, Declared>, sources: [Source]) -> List<Record> {
  proved require is_filed_by_name(records)
  claim if succeeds { is_inner_first(result) }

  // No record is lost, and none is made up.
  claim if succeeds {
    (every _, declared in records { result.has(declared.record) })
      and every record in result { records.get(record.name)?.record == record }
  }

  var ordered = List<Record>(), started = Set<Text>(), finished = Set<Text>()
  for root, _ in records {
    invariant every name: Text { started.has(name) == finished.has(name) }
    invariant every name, _ in records { _rest.has(name) or finished.has(name) }

    if started.has(root) { continue }
    started.add(root)
    spec done = finished
    var stack: List<Visit> = [Visit { name: root }]
    while stack.pop() is some(visit) {
      invariant is_progress(ordered, finished, records)
      invariant is_path(stack, finished, records)
      invariant every name: Text {
        started.has(name) == (finished.has(name) or any open in stack { open.name == name })
      }

      invariant started.has(root) and every name: Text { not done.has(name) or finished.has(name) }

      outer = records.get(visit.name) else panic("only declared records are visited")
      field = outer.record.fields.get(visit.next_field) else {
        finished.add(visit.name)
        ordered.push(outer.record)
        continue
      }

      stack.push(Visit { ..visit, next_field: visit.next_field + 1 })
      :record(inner) = field.kind else continue
      if finished.has(inner) { continue }
      if started.has(inner) or not records.has(inner) {
        fault = if started.has(inner) { "contains itself" } else { "isn't declared" }
        message = "in {visit.name.trim_prefix("struct ")}.{field.name}, {inner} {fault}"
        fail sources[outer.source].problem(outer.offset, message)
      }

      started.add(inner)
      stack.push(Visit { name: inner })
    }
  }

  ordered
}

spec fn is_filed_by_name(records: Map<Text, Declared>) -> Bool {
  every name, declared in records { declared.record.name == name }
}
