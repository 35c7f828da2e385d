// How large a record is once it has a common layout, and whether that fits. This is for claims.
import ./machine { Alignment, Machine }
import ./records { Field, Kind }
import ./rooms { Room, room_for_all, strictest }
import ./scope { Scope }
import ./widths { narrowest_common }

// Whether every machine can address the record, and each record inside it.
pub spec fn fits(fields: [Field], scope: Scope, machines: [Machine]) -> Bool {
  is_addressable(common_size(fields, scope, machines), machines)
    and every field in fields { item_fits(field.type.kind, scope, machines) }
}

pub spec fn item_fits(kind: Kind, scope: Scope, machines: [Machine]) -> Bool {
  :record(name) = kind else return true
  :after(latest, fields, earlier) = scope else return true
  if latest != name { return item_fits(kind, earlier, machines) }
  is_addressable(common_size(fields, earlier, machines), machines)
    and every field in fields { item_fits(field.type.kind, earlier, machines) }
}

pub spec fn is_addressable(size: Int, machines: [Machine]) -> Bool {
  every machine in machines { size < machine.address_count() }
}

pub spec fn common_size(fields: [Field], scope: Scope, machines: [Machine]) -> Int {
  first = machines.first() else return 0
  if scope.agrees_on(fields, machines) { return scope.size_on(first, fields) }
  rewritten_size(fields, scope, machines)
}

// The size with the narrowest common widths, on a machine with everyone's strictest alignments.
pub spec fn rewritten_size(fields: [Field], scope: Scope, machines: [Machine]) -> Int {
  rooms = fields.map(
    field => common_room(widened(field.type.kind, machines), scope, machines)
      .times(field.type.count)
  )
  room_for_all(rooms, least_alignment(machines)).size
}

pub spec fn widened(kind: Kind, machines: [Machine]) -> Kind {
  if kind is :number(number) { :number(narrowest_common(number, machines)) } else { kind }
}

pub spec fn common_room(kind: Kind, scope: Scope, machines: [Machine]) -> Room {
  first = machines.first() else return Room { size: 0, alignment: 1 }
  Room {
    size: scope.item_room(kind, first).size,
    alignment: strictest(machines.map(machine => scope.item_room(kind, machine).alignment)),
  }
}

pub spec fn least_alignment(machines: [Machine]) -> Alignment {
  strictest(machines.map(machine => machine.record_alignment))
}
