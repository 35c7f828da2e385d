import ./examples { birds, crane, heron, wren }

test "an ordinary integer gets the widest size, and keeps its sign" {
  expect common_type(:ordinary(:signed, :short), birds()).spelling() == "int16_t"
  expect common_type(:ordinary(:signed, :int), birds()).spelling() == "int32_t"
  expect common_type(:ordinary(:unsigned, :long), birds()).spelling() == "uint64_t"
  expect common_type(:ordinary(:unsigned, :long), [wren(), heron()]).spelling() == "uint32_t"
}

test "an odd size is rounded up to the next fixed width" {
  for (int, spelling) in [(1, "int8_t"), (3, "int32_t"), (5, "int64_t"), (7, "int64_t")] {
    expect common_type(:ordinary(:signed, :int), [Machine { ..wren(), int }]).spelling() == spelling
  }
}

test "plain char grows only if its sign differs" {
  expect common_type(:plain_char, [wren(), crane()]) == :plain_char
  expect common_type(:plain_char, [heron()]) == :plain_char
  expect common_type(:plain_char, birds()).spelling() == "int16_t"
}

test "floats and fixed-width integers stay as they are" {
  number: Number = each(:float, :double, :fixed(:unsigned, :bits8), :fixed(:signed, :bits64))
  expect common_type(number, birds()) == number
}

test "an enum gets the widest size that any machine gives it, and keeps its sign" {
  small = Machine { ..crane(), enum_size: :smallest }
  expect common_type(:enumerated(:unsigned, :bits8), [small]).spelling() == "uint8_t"
  expect common_type(:enumerated(:signed, :bits8), [small, wren()]).spelling() == "int16_t"
  expect common_type(:enumerated(:unsigned, :bits16), [small, crane()]).spelling() == "uint32_t"
}
