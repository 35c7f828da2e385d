import ./examples { birds, byte_field, crane, heron, long_field, number_field, record_field, wren }
import ./layout { Target }

// The fields may use Inner, which is one byte everywhere.
fn first(fields: [Field], machines: [Machine], disputed: [Text] = []) -> Disagreement? {
  layouts = machines.map(machine => {
    var target = Target { machine }
    target.layouts["Inner"] = target.lay_out([byte_field("a")])
    target.lay_out(fields)
  })

  names = Set.of(disputed)
  Comparison { fields, machines, layouts, disputed: names }.first_disagreement()
}

test "byte order alone isn't a disagreement" {
  expect first([long_field("a"), long_field("b")], [wren(), heron()]) is none
}

test "one machine agrees with itself" {
  expect first([byte_field("a"), long_field("b")], [crane()]) is none
}

test "the earliest difference is the one that's found" {
  expect first([long_field("a"), byte_field("b")], birds()) == :field(0, :width)
  expect first([byte_field("a"), long_field("b")], birds()) == :field(1, :offset)
  expect first([number_field("a", :plain_char), long_field("b")], birds()) == :field(0, :sign)
  expect first([number_field("a", :float), byte_field("b")], birds()) == :size
}

test "only the last machine may differ" {
  expect first([long_field("a")], [wren(), heron(), wren(), crane()]) == :field(0, :width)
}

test "an inner record of one size can still be in dispute" {
  fields = [byte_field("a"), record_field("b", "Inner")]
  expect first(fields, birds()) is none
  expect first(fields, birds(), ["Inner"]) == :field(1, :inside)
}
