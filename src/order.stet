// Puts each declaration after those that it needs, such as the records that it contains.
part proofs/order

import ./declarations { Attempt, Declarations, Declared, TagSources }
import ./header { Id }
import ./records { Record }
import ./scope { is_inner_first, scope_after }
import ./source { Mistake }
import ./stand_ins { choose_stand_ins }

pub data Order { ids: List<Id>, records: List<Record> }

// Returns the first attempt at an order, unless that leaves a pointer without a body or a tag. The
// copied #includes make `standard_tags` known.
pub fn arrange(declarations: Declarations, take standard_tags: List<Text>) -> Order {
  claim if succeeds { is_inner_first(result.records) }

  // No record is lost, and none is made up.
  claim if succeeds {
    every record: Record {
      result.records.has(record) == (declarations.record_of(:record(record.name)) == record)
    }
  }

  // Whichever attempt is chosen, nothing is left out or comes before a declaration that it uses.
  claim if succeeds {
    every id, _ in declarations.by_id { result.ids.has(id) }
  }

  claim if succeeds {
    every i, id in result.ids {
      declarations.by_id.get(id) is some(declared) and every need in declared.needs {
        need is not :declaration(used) or result.ids[..i].has(used)
      }
    }
  }

  first = in_order(declarations, :first)
  var sources = TagSources { standard: standard_tags }
  if suits_pointers(first.ids, declarations, sources) { return first }
  sources.stand_ins = choose_stand_ins(declarations, sources)
  in_order(declarations, :second(sources)) catch Mistake { origin, .. } {
    advice = "If a parameter needs just a tag, begin with a line like 'struct Node;'"
    fail Mistake { origin, message: "{mutual_need}. {advice}" }
  }
}

// Whether each body and tag comes before what needs it. A tag can come from any declaration here.
fn suits_pointers(ids: [Id], declarations: Declarations, sources: TagSources) -> Bool {
  has_such_needs = declarations.by_id.any((_, declared) => {
    declared.needs.any(need => need is :body(_) | :tag(_, _))
  })

  if not has_such_needs { return true }
  attempt = Attempt.second(sources)
  var is_placed = List.filled(declarations.by_id.size, false), known_tags = Set<Text>()
  for id in ids {
    at = declarations.position(id)
    declared = declarations.by_id.value_at(at)
    for need in declared.needs {
      if need is :tag(tag, _) and known_tags.has(tag) { continue }
      provider = declarations.provider(id, need, attempt) else continue
      if not is_placed[declarations.position(provider)] { return false }
    }

    is_placed[at] = true
    known_tags.extend(declared.tags)
  }

  true
}

data Visit { id: Id, next_need: Size = 0 }

// A depth-first search, which keeps its own stack because the input chooses the depth. Declarations
// that are already in a good order stay in it.
fn in_order(declarations: Declarations, attempt: Attempt) -> Order {
  claim if succeeds { is_inner_first(result.records) }

  // No record is lost, and none is made up.
  claim if succeeds {
    (every _, declared in declarations.by_id {
      declared.record is not some(record) or result.records.has(record)
    })
      and every record in result.records {
        declarations.by_id.get(:record(record.name))?.record == record
      }
  }

  // Every declaration is there once, after all that it needs.
  claim if succeeds {
    is_needs_first(result.ids, declarations, attempt)
      and every id, _ in declarations.by_id { result.ids.has(id) }
  }

  var ids = List<Id>(), records = List<Record>(), started = Set<Id>(), finished = Set<Id>()
  for root, _ in declarations.by_id {
    invariant every id: Id { started.has(id) == finished.has(id) }
    invariant every id, _ in declarations.by_id { _rest.has(id) or finished.has(id) }

    if started.has(root) { continue }
    started.add(root)
    spec done = finished
    var stack: List<Visit> = [Visit { id: root }]
    while stack.pop() is some(visit) {
      invariant is_needs_first(ids, declarations, attempt)
        and every id: Id { finished.has(id) == ids.has(id) }
      invariant is_progress(records, finished, declarations.by_id)
      invariant is_path(stack, finished, declarations, attempt)
      invariant every id: Id {
        started.has(id) == (finished.has(id) or any open in stack { open.id == id })
      }

      invariant started.has(root) and every id: Id { not done.has(id) or finished.has(id) }

      outer = declarations.by_id.get(visit.id) else panic("only what's declared is visited")
      need = outer.needs.get(visit.next_need) else {
        finished.add(visit.id)
        ids.push(visit.id)
        if outer.record is some(record) { records.push(record) }
        continue
      }

      stack.push(Visit { ..visit, next_need: visit.next_need + 1 })
      provider = declarations.provider(visit.id, need, attempt) else continue
      if finished.has(provider) { continue }
      if started.has(provider) or not declarations.has(provider) {
        fail outer.origin.mistake(why_unmet(outer, provider, is_cycle: started.has(provider)))
      }

      started.add(provider)
      stack.push(Visit { id: provider })
    }
  }

  Order { ids, records }
}

const mutual_need = "this needs another declaration to come first, and that one needs this"

fn why_unmet(declared: Declared, provider: Id, is_cycle: Bool) -> Text {
  if provider is :record(inner) {
    fault = "{inner} {if is_cycle { "contains itself" } else { "isn't declared" }}"
    if declared.record is some(outer)
        and outer.fields.first_where(field => field.type.kind == :record(inner)) is some(field) {
      return "in {outer.name.trim_prefix("struct ")}.{field.name}, {fault}"
    }

    if not is_cycle { return fault }
  }

  mutual_need
}

spec fn is_needs_first(ids: [Id], declarations: Declarations, attempt: Attempt) -> Bool {
  every i, id in ids {
    not ids[..i].has(id)
      and declarations.by_id.get(id) is some(declared)
      and every need in declared.needs {
        declarations.provider(id, need, attempt) is not some(provider) or ids[..i].has(provider)
      }
  }
}
