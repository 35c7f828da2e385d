// What holds at each step of the search in `in_order`.
part of order

// The finished records are the ones that have been put in order.
spec fn is_progress(ordered: [Record], finished: Set<Id>, by_id: Map<Id, Declared>) -> Bool {
  is_inner_first(ordered)
    and (every name: Text {
      finished.has(:record(name)) == scope_after(ordered).declares(name)
    })
    and (every record in ordered { by_id.get(:record(record.name))?.record == record })
    and every id, declared in by_id {
      not finished.has(id) or declared.record is not some(record) or ordered.has(record)
    }
}

// The stack holds different unfinished declarations. The provider of each need that one of them has
// passed is either finished or next on the stack.
spec fn is_path(
  stack: [Visit],
  finished: Set<Id>,
  declarations: Declarations,
  attempt: Attempt,
) -> Bool {
  every i, visit in stack {
    not finished.has(visit.id)
      and (every j in 0..i { stack[j].id != visit.id })
      and declarations.by_id.get(visit.id) is some(outer)
      and every at, need in outer.needs {
        at >= visit.next_need
          or declarations.provider(visit.id, need, attempt) is not some(provider)
          or finished.has(provider)
          or (i + 1 < stack.size and stack[i + 1].id == provider)
      }
  }
}
