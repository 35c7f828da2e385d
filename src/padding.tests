import ./examples { birds, byte_field, heron, number_field, wren }
import ./machine { Machine }

fn padded(fields: [Field], machines: [Machine]) -> Text {
  targets = machines.map(machine => Target { machine })
  pad(fields, targets).map(field => field.declarator()).join(" ")
}

test "padding goes where the strictest machine would put it" {
  fields = [byte_field("a"), number_field("b", :double), byte_field("c", 3)]
  expect padded(fields, birds()) == "a _pad0[7] b c[3] _pad1[5]"
  expect padded(fields, [wren(), heron()]) == "a _pad0[1] b c[3] _pad1[1]"
  expect padded(fields, [wren()]) == "a b c[3]"
}

test "a record is padded to the largest least alignment" {
  machines = [wren(), Machine { ..wren(), record_alignment: 4 }]
  expect padded([byte_field("a")], machines) == "a _pad0[3]"
}

test "padding never takes a field's name" {
  fields = [byte_field("_pad0"), number_field("b", :float), byte_field("_pad2")]
  expect padded(fields, birds()) == "_pad0 _pad1[3] b _pad2 _pad3[3]"
}
