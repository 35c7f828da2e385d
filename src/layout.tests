import ./examples { byte_field, crane, heron, long_field, number_field, record_field, wren }

// Returns the offsets, followed by the size.
fn outline(target: Target, fields: [Field]) -> List<Int> {
  layout = target.lay_out(fields)
  layout.slots.map(slot => Int(slot.offset)) + [Int(layout.size)]
}

test "each machine pads before a field and at the end" {
  fields = [byte_field("a"), long_field("b"), byte_field("c", 3)]
  expect outline(Target { machine: wren() }, fields) == [0, 1, 5, 8]
  expect outline(Target { machine: heron() }, fields) == [0, 2, 6, 10]
  expect outline(Target { machine: crane() }, fields) == [0, 8, 16, 24]
}

test "a machine's least record alignment rounds up a record, and moves it inside another" {
  var target = Target { machine: Machine { ..wren(), record_alignment: 4 } }
  target.layouts["Inner"] = target.lay_out([byte_field("a")])
  fields = [byte_field("a"), record_field("b", "Inner"), byte_field("c")]
  expect outline(target, fields) == [0, 4, 8, 12]
}

test "a three-byte integer is aligned as a byte is" {
  target = Target { machine: Machine { ..crane(), int: 3 } }
  expect outline(target, [byte_field("a"), number_field("b", :ordinary(:signed, :int))])
    == [0, 1, 4]
}

test "a size that can't be counted is refused" {
  target = Target { machine: crane() }
  expect target.lay_out([number_field("a", :double, 1 << 55)]) fails TooLarge {}
  expect target.lay_out([byte_field("a", 1 << 56), byte_field("b")]) fails TooLarge {}
}
