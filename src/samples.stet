// Makes up a value for every number in a record, and shows the bytes that each machine would hold.
// They're written a line at a time, since a record may be far larger than its declaration.
import ./findings { bytes }
import ./leaves { Leaf, each_leaf }
import ./machine { ByteOrder }
import ./plan { Plan }
import ./repair { Outcome }

pub fn write_sample<E>(plan: Plan, outcome: Outcome, add: fn([u8]) fails E) {
  name = outcome.record.name
  if not outcome.revision.verdict.is_portable() {
    return add("{name}: UNPORTABLE, so it has no sample\n")
  }

  add("{name}: {bytes(outcome.revision.layouts[0].size)}\n")
  each_leaf(plan, outcome, leaf => add("  {leaf.path} = {value_text(leaf)}\n"))

  swaps = outcome.revision.fields.any(field => plan.is_swapped_anywhere(field))
  natives = if swaps { plan.machines_with(plan.wire) } else { "every machine" }
  add(if natives.is_empty() { "  on the wire:\n" } else { "  on the wire, and on {natives}:\n" })
  write_bytes(plan, outcome, plan.wire, add)
  if swaps {
    add("  on {plan.swappers()}:\n")
    write_bytes(plan, outcome, plan.wire.opposite(), add)
  }
}

// Returns the number's byte at `place`, counting from the most significant. Nearby bytes all
// differ, so a wrong offset or order shows. Each has its top bit set, so a wrong sign or width
// shows too, and none looks like padding. A float's first byte keeps it finite and of an everyday
// size.
fn sample_byte(leaf: Leaf, place: Size) -> u8 {
  if leaf.format.encoding is :ieee and place == 0 { return 0xc0 }
  byte = u8(0x81 + (leaf.offset + place) % 125)
  if byte >= 0xc0 { byte + 1 } else { byte }
}

fn value_text(leaf: Leaf) -> Text {
  width = leaf.format.width
  var bits: u64 = 0
  for place in 0..width { bits = (bits << 8) | u64(sample_byte(leaf, place)) }
  match leaf.format.encoding {
    :integer(:unsigned) => "{bits}"
    :integer(:signed) => "{i128(bits) - (i128(1) << (8 * width))}"  // Its top bit is always set.
    :ieee => if width == 4 { "{F32.from_bits(u32(bits))}" } else { "{F64.from_bits(bits)}" }
  }
}

fn write_bytes<E>(plan: Plan, outcome: Outcome, order: ByteOrder, add: fn([u8]) fails E) {
  var dump = Dump { size: outcome.revision.layouts[0].size }
  each_leaf(plan, outcome, leaf => {
    dump.zero_to(leaf.offset, add)
    width = leaf.format.width
    for at in 0..width {
      dump.push(sample_byte(leaf, if order is :big { at } else { width - 1 - at }), add)
    }
  })

  dump.zero_to(dump.size, add)
}

// A hex dump of `size` bytes, in lines of 16 that begin with their decimal offset.
type Dump { size: Size, offset: Size = 0, line: Text = "" }

fn Dump.push<E>(edit self, byte: u8, add: fn([u8]) fails E) {
  if @line.is_empty() { @line.add("{"{@offset}".pad_start(8)} ") }
  @line.add(" {byte.hex(2)}")
  @offset += 1
  if @offset % 16 == 0 or @offset == @size {
    add("{@line}\n")
    @line.clear()
  }
}

fn Dump.zero_to<E>(edit self, offset: Size, add: fn([u8]) fails E) {
  while @offset < offset { @push(0, add) }
}
