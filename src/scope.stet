// What a record's fields mean after some other records have been declared. This is for claims. It
// works from the declarations alone, down through every inner record, and keeps no results.
import ./layout { Layout }
import ./machine { Machine }
import ./records { Field, Kind, Record }
import ./rooms { Room, offset_in, room_for_all }
import ./widths { has_one_double }

// The latest record's name and fields, and the scope in which it was declared.
pub spec type Scope = empty | after(Text, [Field], Scope)

pub spec fn scope_after(records: [Record]) -> Scope {
  last = records.last() else return :empty
  :after(last.name, last.fields, scope_after(records[..records.size - 1]))
}

pub spec fn Scope.size(self) -> Int {
  claim result >= 0

  if self is :after(_, _, earlier) { earlier.size() + 1 } else { 0 }
}

pub spec fn Scope.declares(self, name: Text) -> Bool {
  self is :after(latest, _, earlier) and (latest == name or earlier.declares(name))
}

// Whether each record has a name of its own, and comes after those that it contains.
pub spec fn is_inner_first(records: [Record]) -> Bool {
  every i, record in records { scope_after(records[..i]).can_declare(record) }
}

pub spec fn Scope.can_declare(self, record: Record) -> Bool {
  not @declares(record.name)
    and every field in record.fields { field.type.kind is not :record(inner) or @declares(inner) }
}

pub spec fn Scope.are_layouts_of(
  self,
  layouts: [Layout],
  fields: [Field],
  machines: [Machine],
) -> Bool {
  layouts.size == machines.size and every i in 0..machines.size {
    layouts[i].follows(@rooms(fields, machines[i]), machines[i].record_alignment)
  }
}

pub spec fn Scope.rooms(self, fields: [Field], machine: Machine) -> [Room] {
  decreases (@size(), fields.size + 1)

  last = fields.last() else return []
  item = @item_room(last.type.kind, machine)
  @rooms(fields[..fields.size - 1], machine) + [item.times(last.type.count)]
}

pub proof fn room_of_each(scope: Scope, fields: [Field], machine: Machine) {
  claim scope.rooms(fields, machine).size == fields.size
  claim every i, field in fields {
    scope.rooms(fields, machine)[i]
      == scope.item_room(field.type.kind, machine).times(field.type.count)
  }
}

pub spec fn Scope.item_room(self, kind: Kind, machine: Machine) -> Room {
  decreases (@size(), 0)

  match kind {
    :number(number) => {
      width = machine.stated_format(number).width
      Room { size: width, alignment: machine.stated_alignment(width) }
    }
    :address => Room { size: machine.pointer, alignment: machine.stated_alignment(machine.pointer) }
    :record(name) => {
      :after(latest, fields, earlier) = self else return Room { size: 0, alignment: 1 }
      if latest != name { return earlier.item_room(kind, machine) }
      room_for_all(earlier.rooms(fields, machine), machine.record_alignment)
    }
  }
}

// Whether the machines agree on the record's size, on each field's place, and on all that's in
// them.
pub spec fn Scope.agrees_on(self, fields: [Field], machines: [Machine]) -> Bool {
  @agrees_before(fields.size, fields, machines) and @has_one_size(fields, machines)
}

pub spec fn Scope.agrees_before(self, end: Int, fields: [Field], machines: [Machine]) -> Bool {
  every index in 0..end { @agrees_at(index, fields, machines) }
}

pub spec fn Scope.agrees_at(self, index: Int, fields: [Field], machines: [Machine]) -> Bool {
  field = fields.get(index) else return false
  @has_one_place(index, fields, machines) and @agrees_inside(field.type.kind, machines)
}

pub spec fn Scope.agrees_inside(self, kind: Kind, machines: [Machine]) -> Bool {
  match kind {
    :number(number) => every a in machines {
      every b in machines { a.stated_format(number) == b.stated_format(number) }
    }
    :address => true
    :record(name) => {
      :after(latest, fields, earlier) = self else return true
      if latest != name { return earlier.agrees_inside(kind, machines) }
      earlier.has_one_size(fields, machines) and every index, field in fields {
        earlier.has_one_place(index, fields, machines)
          and earlier.agrees_inside(field.type.kind, machines)
      }
    }
  }
}

pub spec fn Scope.has_one_place(self, index: Int, fields: [Field], machines: [Machine]) -> Bool {
  every a in machines {
    every b in machines {
      offset_in(@rooms(fields, a), index) == offset_in(@rooms(fields, b), index)
        and @rooms(fields, a).get(index)?.size == @rooms(fields, b).get(index)?.size
    }
  }
}

pub spec fn Scope.has_one_size(self, fields: [Field], machines: [Machine]) -> Bool {
  every a in machines {
    every b in machines { @size_on(a, fields) == @size_on(b, fields) }
  }
}

pub spec fn Scope.size_on(self, machine: Machine, fields: [Field]) -> Int {
  room_for_all(@rooms(fields, machine), machine.record_alignment).size
}

// Whether an item of this kind is a `leaf`, or has one inside it, however deep.
pub spec fn Scope.holds(self, kind: Kind, leaf: Kind) -> Bool {
  :record(name) = kind else return kind == leaf
  :after(latest, fields, earlier) = self else return false
  if latest != name { return earlier.holds(kind, leaf) }
  any field in fields { earlier.holds(field.type.kind, leaf) }
}

// An obstacle is a raw address, or a double if the machines differ on its size.
pub spec fn Scope.holds_obstacle(self, kind: Kind, machines: [Machine]) -> Bool {
  @holds(kind, :address) or (@holds(kind, :number(:double)) and not has_one_double(machines))
}

pub spec fn Scope.has_obstacle(self, fields: [Field], machines: [Machine]) -> Bool {
  any field in fields { @holds_obstacle(field.type.kind, machines) }
}
