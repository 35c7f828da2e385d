// Inserts bytes of padding wherever any machine would, so that no machine has to.
import ./layout { Layout, Slot, Target, max_size, to_size }
import ./machine { Alignment }
import ./records { Count, Field, Kind, Length, Type }
import ./rooms { Room, aligned, alignment_of, end_of, end_only_grows, room_for_all, strictest }

const byte: Kind = :number(:fixed(:unsigned, :bits8))

// Lays the fields out as a machine with everyone's strictest alignments would. Alignments are
// powers of two, so an offset that suits the strictest machine suits the others too.
pub fn pad(fields: [Field], targets: [Target], reserved: Set<Text> = Set()) -> List<Field> {
  require targets.size > 0
  proved require have_common_sizes(fields, targets)

  claim if succeeds {
    every target in targets { is_packed(target, result) }
  }

  claim if succeeds { have_common_sizes(result, targets) }

  // There's no more padding than that machine would add.
  claim if succeeds { targets[0].end(result) == padded_size(fields, targets) }
  claim fails == (padded_size(fields, targets) > max_size)

  // The padding is all that changes.
  claim if succeeds { without_padding(result) == without_padding(fields) }
  claim if succeeds {
    every field in result { fields.has(field) or field.type.kind == byte }
  }

  var names = PaddingNames { taken: Set.of(fields.map(field => field.name)), reserved }
  var packer = Packer {
    targets,
    fields: [],
    end: 0,
    alignment: strictest_record_alignment(targets),
  }

  for at, field in fields {
    invariant packer.end == end_of(strict_rooms(fields[..at], targets))
    invariant packer.alignment
      == alignment_of(strict_rooms(fields[..at], targets), strict_least(targets))

    prove strict_rooms(fields[..at + 1], targets)
      == strict_rooms(fields[..at], targets) + [strict_room(field, targets)]
    prove strict_rooms(fields[..at + 1], targets) == strict_rooms(fields, targets)[..at + 1]
    proof end_only_grows(strict_rooms(fields, targets), at + 1)
    packer.pad_to(strictest_alignment(field.type.kind, targets), edit names)
    packer.push(field)
  }

  packer.pad_to(packer.alignment, edit names)
  packer.fields
}

// The start of a record, in which no machine has had to leave a gap.
type Packer { targets: [Target], fields: List<Field>, end: Size, alignment: Alignment }
  claim @targets.size > 0 and have_common_sizes(@fields, @targets)
  claim every target in @targets {
    has_no_gaps(target, @fields)
      and target.end(@fields) == @end
      and target.record_alignment(@fields) <= @alignment
  }

fn Packer.pad_to(edit self, alignment: Alignment, edit names: PaddingNames) {
  claim identical(@targets, old @targets)
  claim if succeeds { @alignment == max(old @alignment, alignment) }
  claim if succeeds { @end == aligned(old @end, alignment) }
  claim fails == (aligned(old @end, alignment) > max_size)
  claim if succeeds {
    every smaller: Alignment { smaller > alignment or @end % smaller == 0 }
  }

  claim if succeeds { without_padding(@fields) == without_padding(old @fields) }
  claim if succeeds {
    every field in @fields { (old @fields).has(field) or field.type.kind == byte }
  }

  @alignment = max(@alignment, alignment)
  offset = to_size(@end.round_up(alignment))
  if offset > @end { @push(padding(names.next(), offset - @end)) }
}

fn Packer.push(edit self, field: Field) {
  proved require has_common_size(field.type.kind, @targets)
  proved require every target in @targets {
    @end % target.item_alignment(field.type.kind) == 0
      and target.item_alignment(field.type.kind) <= @alignment
  }

  claim identical(@targets, old @targets) and @alignment == old @alignment
  claim if succeeds { @fields == old @fields + [field] }
  claim if succeeds { @end == old @end + @targets[0].field_size(field) }
  claim fails == (old @end + @targets[0].field_size(field) > max_size)

  @end = to_size(@end + i128(@targets[0].shape(field.type.kind).size) * field.type.count)
  @fields.push(field)
}

fn strictest_record_alignment(targets: [Target]) -> Alignment {
  claim every target in targets { target.machine.record_alignment <= result }
  claim result == strict_least(targets)

  var alignment: Alignment = 1
  for target in targets { alignment = max(alignment, target.machine.record_alignment) }
  alignment
}

fn strictest_alignment(kind: Kind, targets: [Target]) -> Alignment {
  claim every target in targets { target.item_alignment(kind) <= result }
  claim result == strict_alignment(kind, targets)

  var alignment: Alignment = 1
  for at, target in targets {
    invariant alignment == strict_alignment(kind, targets[..at])

    alignment = max(alignment, target.shape(kind).alignment)
  }

  alignment
}

fn padding(take name: Text, count: Count) -> Field {
  Field {
    name,
    type: Type { kind: byte, dimensions: [Length { value: count }], count },
    spelling: "uint8_t",
    is_padding: true,
  }
}

// Hands out _pad0, _pad1 and so on, apart from those that the record already uses or
// that are reserved.
type PaddingNames { taken: Set<Text>, reserved: read Set<Text>, number: Int = 0 }

fn PaddingNames.next(edit self) -> Text {
  loop {
    name = "_pad{@number}"
    @number += 1
    if not @taken.has(name) and not @reserved.has(name) { return name }
  }
}

pub spec fn padded_size(fields: [Field], targets: [Target]) -> Int {
  room_for_all(strict_rooms(fields, targets), strict_least(targets)).size
}

pub spec fn strict_rooms(fields: [Field], targets: [Target]) -> [Room] {
  fields.map(field => strict_room(field, targets))
}

pub spec fn strict_room(field: Field, targets: [Target]) -> Room {
  first = targets.first() else return Room { size: 0, alignment: 1 }
  Room { size: first.field_size(field), alignment: strict_alignment(field.type.kind, targets) }
}

pub spec fn strict_alignment(kind: Kind, targets: [Target]) -> Alignment {
  strictest(targets.map(target => target.item_alignment(kind)))
}

pub spec fn strict_least(targets: [Target]) -> Alignment {
  strictest(targets.map(target => target.machine.record_alignment))
}

pub spec fn have_common_sizes(fields: [Field], targets: [Target]) -> Bool {
  every field in fields { has_common_size(field.type.kind, targets) }
}

pub spec fn has_common_size(kind: Kind, targets: [Target]) -> Bool {
  every target in targets { target.item_size(kind) == targets[0].item_size(kind) }
}

pub spec fn without_padding(fields: [Field]) -> [Field] {
  fields.filter(field => not field.is_padding)
}

// Whether the machine adds no padding of its own, either between the fields or after them.
pub spec fn is_packed(target: Target, fields: [Field]) -> Bool {
  has_no_gaps(target, fields) and target.end(fields) % target.record_alignment(fields) == 0
}

pub spec fn has_no_gaps(target: Target, fields: [Field]) -> Bool {
  last = fields.last() else return true
  before = fields[..fields.size - 1]
  has_no_gaps(target, before) and target.end(before) % target.item_alignment(last.type.kind) == 0
}

// Two machines that add no padding, and agree on each field's size, agree on every offset.
pub proof fn packed_layouts_agree(
  fields: [Field],
  a: Target,
  on_a: Layout,
  b: Target,
  on_b: Layout,
) {
  require is_packed(a, fields), is_packed(b, fields)
  require a.is_layout_of(on_a, fields), b.is_layout_of(on_b, fields)
  require every field in fields { a.item_size(field.type.kind) == b.item_size(field.type.kind) }
  claim on_a.size == on_b.size and on_a.slots == on_b.slots

  prove every i in 0..fields.size { on_a.slots[i] == on_b.slots[i] } by {
    ends_agree(fields, a, b, i)
    ends_agree(fields, a, b, i + 1)
    prove a.rooms(fields)[..i] == a.rooms(fields[..i])
      and b.rooms(fields)[..i] == b.rooms(fields[..i])
  }
}

pub proof fn ends_agree(fields: [Field], a: Target, b: Target, count: Int) {
  require has_no_gaps(a, fields), has_no_gaps(b, fields), 0 <= count <= fields.size
  require every field in fields { a.item_size(field.type.kind) == b.item_size(field.type.kind) }
  claim has_no_gaps(a, fields[..count]) and has_no_gaps(b, fields[..count])
  claim a.end(fields[..count]) == b.end(fields[..count])

  if fields.size > 0 {
    ends_agree(fields[..fields.size - 1], a, b, min(count, fields.size - 1))
  }
}

pub proof fn packed_layout_is_full(fields: [Field], target: Target, layout: Layout) {
  require is_packed(target, fields), target.is_layout_of(layout, fields)
  claim layout.slots.sum(slot => slot.size) == layout.size

  end_is_total(fields, target, layout.slots)
}

proof fn end_is_total(fields: [Field], target: Target, slots: [Slot]) {
  require has_no_gaps(target, fields), slots.size == fields.size
  require every i, slot in slots { slot.size == target.field_size(fields[i]) }
  claim slots.sum(slot => slot.size) == target.end(fields)

  if fields.size > 0 {
    last = fields.size - 1
    end_is_total(fields[..last], target, slots[..last])
  }
}
