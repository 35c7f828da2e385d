// Puts each declaration after those that it needs, such as the records that it contains.
part proofs/order

import ./header { Id }
import ./records { Record }
import ./scope { is_inner_first, scope_after }
import ./source { Origin }

type Declared { record: Record?, needs: List<Id>, origin: Origin }

// The declarations in the input's order.
pub type Declarations { by_id: Map<Id, Declared> }
  claim every id, declared in @by_id { is_filed_rightly(id, declared) }

pub data Order { ids: List<Id>, records: List<Record> }

pub fn Declarations.new() -> Declarations { Declarations { by_id: Map() } }

pub fn Declarations.has(self, id: Id) -> Bool { @by_id.has(id) }

// Whether `name` stands for one of the records themselves.
pub fn Declarations.has_named(self, name: Str) -> Bool {
  @by_id.get(:record(name))?.record is some(record) and record.is_named
}

pub fn Declarations.has_records(self) -> Bool { @by_id.any((id, _) => id is :record(_)) }

// A record needs its inner records, whether or not `needs` has put them in some order.
pub fn Declarations.add_record(
  edit self,
  take record: Record,
  take needs: Set<Id>,
  origin: Origin,
) {
  for at, field in record.fields {
    invariant every done in record.fields[..at] {
      done.kind is not :record(name) or needs.has(:record(name))
    }

    if field.kind is :record(inner) { needs.add(:record(inner)) }
  }

  id = Id.record(record.name)
  @by_id[id] = Declared { record, needs: needs.keys(), origin }
}

pub fn Declarations.add_passage(edit self, index: Size, needs: Set<Id>, origin: Origin) {
  @by_id[:passage(index)] = Declared { record: none, needs: needs.keys(), origin }
}

pub spec fn Declarations.record_of(self, id: Id) -> Record? { @by_id.get(id)?.record }

pub fn Declarations.replace_needs(edit self, id: Id, take needs: Set<Id>) {
  claim every other: Id { @record_of(other) == (old self).record_of(other) }

  declared = @by_id.get(id) else panic("it has been added")
  match id {
    :record(_) => @add_record(declared.record else panic("it's a record"), needs, declared.origin)
    :passage(index) => @add_passage(index, needs, declared.origin)
  }
}

data Visit { id: Id, next_need: Size = 0 }

// A depth-first search, which keeps its own stack because the input chooses the depth. Declarations
// that are already in a good order stay in it.
pub fn Declarations.in_order(self) -> Order {
  claim if succeeds { is_inner_first(result.records) }

  // No record is lost, and none is made up.
  claim if succeeds {
    (every _, declared in @by_id {
      declared.record is not some(record) or result.records.has(record)
    }) and every record in result.records { @by_id.get(:record(record.name))?.record == record }
  }

  // Every declaration is there once, after all that it needs.
  claim if succeeds {
    is_needs_first(result.ids, @by_id) and every id, _ in @by_id { result.ids.has(id) }
  }

  var ids = List<Id>(), records = List<Record>(), started = Set<Id>(), finished = Set<Id>()
  for root, _ in @by_id {
    invariant every id: Id { started.has(id) == finished.has(id) }
    invariant every id, _ in @by_id { _rest.has(id) or finished.has(id) }

    if started.has(root) { continue }
    started.add(root)
    spec done = finished
    var stack: List<Visit> = [Visit { id: root }]
    while stack.pop() is some(visit) {
      invariant is_needs_first(ids, @by_id) and every id: Id { finished.has(id) == ids.has(id) }
      invariant is_progress(records, finished, @by_id)
      invariant is_path(stack, finished, @by_id)
      invariant every id: Id {
        started.has(id) == (finished.has(id) or any open in stack { open.id == id })
      }

      invariant started.has(root) and every id: Id { not done.has(id) or finished.has(id) }

      outer = @by_id.get(visit.id) else panic("only what's declared is visited")
      need = outer.needs.get(visit.next_need) else {
        finished.add(visit.id)
        ids.push(visit.id)
        if outer.record is some(record) { records.push(record) }
        continue
      }

      stack.push(Visit { ..visit, next_need: visit.next_need + 1 })
      if finished.has(need) { continue }
      if started.has(need) or not @by_id.has(need) {
        fail outer.origin.mistake(outer.fault(need, is_cycle: started.has(need)))
      }

      started.add(need)
      stack.push(Visit { id: need })
    }
  }

  Order { ids, records }
}

pub const mutual_need = "this needs another declaration to come first, and that one needs this"

// Says why a need can't be met.
fn Declared.fault(self, need: Id, is_cycle: Bool) -> Text {
  if need is :record(inner) {
    fault = "{inner} {if is_cycle { "contains itself" } else { "isn't declared" }}"
    if @record is some(outer)
        and outer.fields.first_where(field => field.kind == :record(inner)) is some(field) {
      return "in {outer.name.trim_prefix("struct ")}.{field.name}, {fault}"
    }

    if not is_cycle { return fault }
  }

  mutual_need
}

spec fn is_filed_rightly(id: Id, declared: Declared) -> Bool {
  record = declared.record else return id is :passage(_)
  id == :record(record.name) and every field in record.fields {
    field.kind is not :record(inner) or declared.needs.has(:record(inner))
  }
}

spec fn is_needs_first(ids: [Id], by_id: Map<Id, Declared>) -> Bool {
  every i, id in ids {
    not ids[..i].has(id)
      and by_id.get(id) is some(declared)
      and every need in declared.needs { ids[..i].has(need) }
  }
}
