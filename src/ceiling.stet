// A size that a record can't exceed on any machine, repaired or not. This is for claims.
import ./fit { common_room, least_alignment, rewritten_size, widened }
import ./machine { Alignment, Machine }
import ./records { Field, Kind }
import ./rooms { Room, end_of, room_for_all }
import ./scope { Scope, room_of_each }

// Each number counts as 8 bytes, and there are 15 of padding before each field and at the end.
pub spec fn ceiling(fields: [Field], scope: Scope) -> Int {
  decreases (scope.size(), fields.size + 1)

  last = fields.last() else return 15
  ceiling(fields[..fields.size - 1], scope)
    + 15
    + item_ceiling(last.type.kind, scope) * last.type.count
}

pub spec fn item_ceiling(kind: Kind, scope: Scope) -> Int {
  decreases (scope.size(), 0)

  :record(name) = kind else return 8
  :after(latest, fields, earlier) = scope else return 0
  if latest == name { ceiling(fields, earlier) } else { item_ceiling(kind, earlier) }
}

// Whether no record in `scope` is over the ceiling that it has in `declared`.
pub spec fn is_under_ceilings(scope: Scope, declared: Scope, machines: [Machine]) -> Bool {
  every machine in machines {
    every name: Text {
      0 <= scope.item_room(:record(name), machine).size <= item_ceiling(:record(name), declared)
    }
  }
}

pub proof fn layouts_under_ceiling(
  fields: [Field],
  scope: Scope,
  declared: Scope,
  machines: [Machine],
) {
  require is_under_ceilings(scope, declared, machines)
  claim every machine in machines {
    scope.size_on(machine, fields) <= ceiling(fields, declared)
  } by {
    room_of_each(scope, fields, machine)
    rooms_under_ceiling(scope.rooms(fields, machine), machine.record_alignment, fields, declared)
  }
}

pub proof fn rewritten_under_ceiling(
  fields: [Field],
  scope: Scope,
  declared: Scope,
  machines: [Machine],
) {
  require machines.size > 0, is_under_ceilings(scope, declared, machines)
  claim rewritten_size(fields, scope, machines) <= ceiling(fields, declared)

  rooms = fields.map(
    field => common_room(widened(field.type.kind, machines), scope, machines)
      .times(field.type.count)
  )

  rooms_under_ceiling(rooms, least_alignment(machines), fields, declared)
}

proof fn rooms_under_ceiling(rooms: [Room], least: Alignment, fields: [Field], declared: Scope) {
  require rooms.size == fields.size and every i, field in fields {
    0 <= rooms[i].size <= item_ceiling(field.type.kind, declared) * field.type.count
  }

  claim 0 <= end_of(rooms) <= ceiling(fields, declared) - 15
  claim room_for_all(rooms, least).size <= ceiling(fields, declared)

  if rooms.size > 0 {
    last = rooms.size - 1
    rooms_under_ceiling(rooms[..last], least, fields[..last], declared)
  }
}
