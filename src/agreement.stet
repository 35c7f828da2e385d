// Finds the first point in a record at which the machines disagree. Byte order doesn't count here,
// since it moves nothing and is dealt with by swapping.
import ./layout { Layout }
import ./machine { Machine }
import ./records { Field, Kind }

// `inside` means that the field is a record on which the machines disagree.
pub type Difference = offset | inside | width | sign

pub type Disagreement = field(Size, Difference) | size

// What's compared: the fields' layout on each machine, and the inner records that are in dispute.
pub data Comparison {
  fields: [Field],
  machines: [Machine],
  layouts: [Layout],
  disputed: read Set<Text>,
}

pub fn Comparison.first_disagreement(self) -> Disagreement? {
  claim (result is none) == @agrees()
  claim match result {
    some(:field(index, _)) =>
      index < @fields.size and @agrees_before(index) and not @agrees_on(index)
    some(:size) => @agrees_before(@fields.size) and not @agrees_on_size()
    none => @agrees()
  }

  for index in 0..@fields.size {
    if @difference(index) is some(difference) { return :field(index, difference) }
  }

  if @layouts.any(layout => layout.size != @layouts[0].size) { :size } else { none }
}

fn Comparison.difference(self, index: Size) -> Difference? {
  claim (result is none) == @agrees_on(index)

  kind = @fields[index].type.kind
  slot = @layouts[0].slots[index]
  if @layouts.any(layout => layout.slots[index].offset != slot.offset) { return :offset }
  if kind is :record(name) and @disputed.has(name) { return :inside }
  if @layouts.any(layout => layout.slots[index].size != slot.size) { return :width }
  if kind is :number(number) {
    format = @machines[0].format(number)
    if @machines.any(machine => machine.format(number) != format) { return :sign }
  }

  none
}

pub spec fn Comparison.agrees(self) -> Bool { @agrees_before(@fields.size) and @agrees_on_size() }

pub spec fn Comparison.agrees_before(self, end: Int) -> Bool {
  every index in 0..end { @agrees_on(index) }
}

pub spec fn Comparison.agrees_on(self, index: Int) -> Bool {
  field = @fields.get(index) else return false
  (every a in @layouts {
    every b in @layouts { a.slots.get(index) == b.slots.get(index) }
  }) and @agrees_on_values(field.type.kind)
}

pub spec fn Comparison.agrees_on_values(self, kind: Kind) -> Bool {
  match kind {
    :number(number) => every a in @machines {
      every b in @machines { a.stated_format(number) == b.stated_format(number) }
    }
    :record(name) => not @disputed.has(name)
    :address => true
  }
}

pub spec fn Comparison.agrees_on_size(self) -> Bool {
  every a in @layouts {
    every b in @layouts { a.size == b.size }
  }
}
