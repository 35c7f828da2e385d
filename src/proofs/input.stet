// What holds at each step of the search in `inner_first`.
part of input

// The finished records are the ones that have been put in order.
spec fn is_progress(ordered: [Record], finished: Set<Text>, records: Map<Text, Declared>) -> Bool {
  is_inner_first(ordered)
    and (every name: Text { finished.has(name) == scope_after(ordered).declares(name) })
    and (every record in ordered { records.get(record.name)?.record == record })
    and every name, declared in records { not finished.has(name) or ordered.has(declared.record) }
}

// The stack holds different unfinished records. Each inner record that one of them has passed is
// either finished or next on the stack.
spec fn is_path(stack: [Visit], finished: Set<Text>, records: Map<Text, Declared>) -> Bool {
  every i, visit in stack {
    not finished.has(visit.name)
      and (every j in 0..i { stack[j].name != visit.name })
      and records.get(visit.name) is some(outer)
      and every at, field in outer.record.fields {
        at >= visit.next_field
          or field.kind is not :record(inner)
          or finished.has(inner)
          or (i + 1 < stack.size and stack[i + 1].name == inner)
      }
  }
}
