// Lays out a record as one machine's compiler would.
import ./machine { Alignment, Machine }
import ./records { Field, Kind }
import ./rooms { Room, alignment_of, end_of, end_only_grows, offset_in, room_for_all }

// The bytes that one field takes up in its record.
pub data Slot { offset: Size, size: Size }

pub data Layout { slots: List<Slot>, size: Size, alignment: Alignment }

// The room that one item of a field needs.
pub data Shape { size: Size, alignment: Alignment }

// A machine, with the records that it has laid out so far, by name.
pub data Target { machine: Machine, layouts: Map<Text, Layout> = Map() }

// An offset or a size doesn't fit in a Size.
pub data TooLarge {}

pub const max_size = 1 << 56

pub fn to_size(bytes: i128) -> Size { Size.of(bytes) else fail TooLarge {} }

fn Target.layout_of(self, record: Str) -> read Layout {
  @layouts.get(record) else panic("an inner record is laid out before those that contain it")
}

pub fn Target.shape(self, kind: Kind) -> Shape {
  claim result.size == @item_size(kind) and result.alignment == @item_alignment(kind)

  match kind {
    :number(number) => {
      width = @machine.format(number).width
      Shape { size: width, alignment: @machine.alignment(width) }
    }
    :address => Shape { size: @machine.pointer, alignment: @machine.alignment(@machine.pointer) }
    :record(name) => {
      inner = @layout_of(name)
      Shape { size: inner.size, alignment: inner.alignment }
    }
  }
}

pub fn Target.lay_out(self, fields: [Field]) -> Layout {
  claim if succeeds { @is_layout_of(result, fields) }
  claim fails == (room_for_all(@rooms(fields), @machine.record_alignment).size > max_size)

  var slots = List<Slot>(), end: Size = 0, alignment = @machine.record_alignment
  for at, field in fields {
    invariant slots.size == at and end == @end(fields[..at])
    invariant alignment == @record_alignment(fields[..at])
    invariant every i in 0..at { slots[i].is_place_of(@rooms(fields), i) }

    prove @rooms(fields[..at]) == @rooms(fields)[..at]
    prove @rooms(fields[..at + 1]) == @rooms(fields[..at]) + [@room(field)]

    prove @rooms(fields[..at + 1]) == @rooms(fields)[..at + 1]
    proof end_only_grows(@rooms(fields), at)
    proof end_only_grows(@rooms(fields), at + 1)
    shape = @shape(field.type.kind)
    offset = to_size(end.round_up(shape.alignment))
    size = to_size(i128(shape.size) * field.type.count)
    slots.push(Slot { offset, size })
    end = to_size(offset + size)
    alignment = max(alignment, shape.alignment)
  }

  Layout { slots, size: to_size(end.round_up(alignment)), alignment }
}

// Whether this is what C's rule makes of these fields.
pub spec fn Layout.follows(self, rooms: [Room], least: Alignment) -> Bool {
  @slots.size == rooms.size
    and (every i in 0..rooms.size { @slots[i].is_place_of(rooms, i) })
    and @size == room_for_all(rooms, least).size
    and @alignment == room_for_all(rooms, least).alignment
}

pub spec fn Slot.is_place_of(self, rooms: [Room], index: Int) -> Bool {
  0 <= index < rooms.size and @size == rooms[index].size and @offset == offset_in(rooms, index)
}

pub spec fn Target.is_layout_of(self, layout: Layout, fields: [Field]) -> Bool {
  layout.follows(@rooms(fields), @machine.record_alignment)
}

pub spec fn Target.end(self, fields: [Field]) -> Int { end_of(@rooms(fields)) }

pub spec fn Target.record_alignment(self, fields: [Field]) -> Alignment {
  alignment_of(@rooms(fields), @machine.record_alignment)
}

pub spec fn Target.rooms(self, fields: [Field]) -> [Room] { fields.map(field => @room(field)) }

pub spec fn Target.room(self, field: Field) -> Room {
  Room { size: @field_size(field), alignment: @item_alignment(field.type.kind) }
}

pub spec fn Target.field_size(self, field: Field) -> Int {
  @item_size(field.type.kind) * field.type.count
}

pub spec fn Target.item_size(self, kind: Kind) -> Size {
  match kind {
    :number(number) => @machine.stated_format(number).width
    :address => @machine.pointer
    :record(name) => @layouts.get(name)?.size else 0
  }
}

pub spec fn Target.item_alignment(self, kind: Kind) -> Alignment {
  match kind {
    :number(number) => @machine.stated_alignment(@machine.stated_format(number).width)
    :address => @machine.stated_alignment(@machine.pointer)
    :record(name) => @layouts.get(name)?.alignment else 1
  }
}

// A layout depends only on the sizes and alignments of the record's own fields.
pub proof fn same_shapes_same_layout(
  fields: [Field],
  a: Target,
  on_a: Layout,
  b: Target,
  on_b: Layout,
) {
  require a.is_layout_of(on_a, fields), b.is_layout_of(on_b, fields), have_same_shapes(fields, a, b)
  claim on_a == on_b
}

pub spec fn have_same_shapes(fields: [Field], a: Target, b: Target) -> Bool {
  a.machine.record_alignment == b.machine.record_alignment and every field in fields {
    a.item_size(field.type.kind) == b.item_size(field.type.kind)
      and a.item_alignment(field.type.kind) == b.item_alignment(field.type.kind)
  }
}
