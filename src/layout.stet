// Lays out a record as one machine's compiler would.
import ./machine { Alignment, Machine }
import ./records { Field, Kind }

// The bytes that one field takes up in its record.
pub data Slot { offset: Size, size: Size }

pub data Layout { slots: List<Slot>, size: Size, alignment: Alignment }

// The room that one item of a field needs.
pub data Shape { size: Size, alignment: Alignment }

// A machine, with the records that it has laid out so far, by name.
pub data Target { machine: Machine, layouts: Map<Text, Layout> = Map() }

// An offset or a size doesn't fit in a Size.
pub data TooLarge {}

pub fn to_size(bytes: i128) -> Size { Size.of(bytes) else fail TooLarge {} }

fn Target.layout_of(self, record: Str) -> read Layout {
  @layouts.get(record) else panic("an inner record is laid out before those that contain it")
}

pub fn Target.shape(self, kind: Kind) -> Shape {
  claim result.size == @item_size(kind) and result.alignment == @item_alignment(kind)

  match kind {
    :number(number) => {
      width = @machine.format(number).width
      Shape { size: width, alignment: @machine.alignment(width) }
    }
    :address => Shape { size: @machine.pointer, alignment: @machine.alignment(@machine.pointer) }
    :record(name) => {
      inner = @layout_of(name)
      Shape { size: inner.size, alignment: inner.alignment }
    }
  }
}

pub fn Target.lay_out(self, fields: [Field]) -> Layout {
  claim if succeeds { @is_layout_of(result, fields) }

  var slots = List<Slot>(), end: Size = 0, alignment = @machine.record_alignment
  for at, field in fields {
    invariant slots.size == at and end == @end(fields[..at])
    invariant alignment == @record_alignment(fields[..at])
    invariant every i in 0..at { @is_slot_of(slots[i], fields, i) }

    shape = @shape(field.kind)
    offset = to_size(end.round_up(shape.alignment))
    size = to_size(i128(shape.size) * field.count)
    slots.push(Slot { offset, size })
    end = to_size(offset + size)
    alignment = max(alignment, shape.alignment)
  }

  Layout { slots, size: to_size(end.round_up(alignment)), alignment }
}

// C's rule. Each field goes at the first aligned offset after the one before it. The record is
// aligned as its strictest field is, and its size is rounded up to that.
pub spec fn Target.is_layout_of(self, layout: Layout, fields: [Field]) -> Bool {
  layout.slots.size == fields.size
    and (every i in 0..fields.size { @is_slot_of(layout.slots[i], fields, i) })
    and layout.alignment == @record_alignment(fields)
    and layout.size == aligned(@end(fields), layout.alignment)
}

pub spec fn aligned(offset: Int, alignment: Int) -> Int {
  if alignment <= 0 or offset % alignment == 0 { return offset }
  offset + alignment - offset % alignment
}

pub spec fn Target.is_slot_of(self, slot: Slot, fields: [Field], index: Int) -> Bool {
  0 <= index < fields.size
    and slot.size == @field_size(fields[index])
    and slot.offset == aligned(@end(fields[..index]), @item_alignment(fields[index].kind))
}

// Where the last of the fields ends.
pub spec fn Target.end(self, fields: [Field]) -> Int {
  last = fields.last() else return 0
  aligned(@end(fields[..fields.size - 1]), @item_alignment(last.kind)) + @field_size(last)
}

pub spec fn Target.record_alignment(self, fields: [Field]) -> Alignment {
  last = fields.last() else return @machine.record_alignment
  max(@record_alignment(fields[..fields.size - 1]), @item_alignment(last.kind))
}

pub spec fn Target.field_size(self, field: Field) -> Int { @item_size(field.kind) * field.count }

pub spec fn Target.item_size(self, kind: Kind) -> Size {
  match kind {
    :number(number) => @machine.stated_format(number).width
    :address => @machine.pointer
    :record(name) => @layouts.get(name)?.size else 0
  }
}

pub spec fn Target.item_alignment(self, kind: Kind) -> Alignment {
  match kind {
    :number(number) => @machine.stated_alignment(@machine.stated_format(number).width)
    :address => @machine.stated_alignment(@machine.pointer)
    :record(name) => @layouts.get(name)?.alignment else 1
  }
}

// A layout depends only on the sizes and alignments of the record's own fields.
pub proof fn same_shapes_same_layout(
  fields: [Field],
  a: Target,
  on_a: Layout,
  b: Target,
  on_b: Layout,
) {
  require a.is_layout_of(on_a, fields), b.is_layout_of(on_b, fields), have_same_shapes(fields, a, b)
  claim on_a == on_b

  same_shapes_same_end(fields, a, b)
}

proof fn same_shapes_same_end(fields: [Field], a: Target, b: Target) {
  require have_same_shapes(fields, a, b)
  claim a.end(fields) == b.end(fields) and a.record_alignment(fields) == b.record_alignment(fields)

  if fields.size > 0 { same_shapes_same_end(fields[..fields.size - 1], a, b) }
}

pub spec fn have_same_shapes(fields: [Field], a: Target, b: Target) -> Bool {
  a.machine.record_alignment == b.machine.record_alignment and every field in fields {
    a.item_size(field.kind) == b.item_size(field.kind)
      and a.item_alignment(field.kind) == b.item_alignment(field.kind)
  }
}
