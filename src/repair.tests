import ./examples { birds, byte_field, crane, heron, long_field, number_field, record_field, wren }
import ./records { Type }

fn record(name: Str, fields: [Field]) -> Record { Record { name, fields } }

fn listing(outcome: Outcome) -> Text {
  outcome.revision.fields.map(field => "{field.spelling} {field.declarator()}").join("; ")
}

fn int_field(name: Str, count: u16 = 1) -> Field {
  number_field(name, :ordinary(:signed, :int), Int(count))
}

test "a record is widened and padded" {
  outcomes = repair_all([record("A", [byte_field("a"), long_field("b"), int_field("c")])], birds())
  expect outcomes[0].revision.verdict == :repaired
  expect listing(outcomes[0])
    == "uint8_t a; uint8_t _pad0[7]; int64_t b; int32_t c; uint8_t _pad1[4]"
  expect outcomes[0].declared.map(layout => layout.size) == [7, 8, 24]
  expect outcomes[0].revision.layouts.map(layout => layout.size) == [24, 24, 24]
}

test "a record that agrees keeps its ordinary integers and its hidden padding" {
  fields = [byte_field("a"), number_field("b", :ordinary(:signed, :short))]
  outcomes = repair_all([record("A", fields)], [heron(), crane()])
  expect outcomes[0].revision.verdict == :kept and outcomes[0].disagreement is none
  expect listing(outcomes[0]) == "uint8_t a; short b"
}

test "repairing an inner record can be enough" {
  records = [record("In", [int_field("a")]), record("Out", [record_field("b", "In")])]
  outer = repair_all(records, birds())[1]
  expect outer.disagreement == :field(0, :inside) and outer.revision.verdict == :kept
}

test "an inner record that agrees can still be aligned differently" {
  records = [
    record("In", [number_field("a", :float)]),
    record("Out", [byte_field("a"), record_field("b", "In")]),
  ]

  outcomes = repair_all(records, birds())
  expect outcomes[0].revision.verdict == :kept
  expect listing(outcomes[1]) == "uint8_t a; uint8_t _pad0[3]; struct In b"
}

test "an address is unportable even where its size agrees, and so is all that contains it" {
  records = [
    record("A", [
      int_field("a"),
      Field { name: "b", type: Type { kind: :address }, spelling: "char *" },
    ]),
    record("B", [record_field("a", "A")]),
    record("C", [record_field("a", "B"), byte_field("b"), record_field("c", "A")]),
  ]

  verdicts = repair_all(records, [crane(), crane()]).map(outcome => outcome.revision.verdict)
  expect verdicts == [:unportable([1]), :unportable([0]), :unportable([0, 2])]
}

test "a repair that would outgrow a machine isn't made" {
  expect repair_all([record("A", [int_field("a", 16_383)])], birds())[0].revision.verdict
    == :repaired

  records = [record("A", [int_field("a", 16_384)]), record("B", [record_field("a", "A")])]
  outcomes = repair_all(records, [crane(), wren()])
  expect outcomes[0].revision.verdict == :outgrows("wren")
    and listing(outcomes[0]) == "int a[16384]"
  expect outcomes[1].revision.verdict == :unportable([0])
}

test "a record that agrees is portable up to the last size that a pointer can hold" {
  machines = [crane(), wren()]
  expect repair_all([record("A", [byte_field("a", 65_535)])], machines)[0].revision.verdict == :kept
  expect repair_all([record("A", [byte_field("a", 65_536)])], machines)[0].revision.verdict
    == :outgrows("wren")
}

test "a record of just 2^56 bytes is still counted" {
  outcomes = repair_all([record("A", [byte_field("a", 1 << 56)])], [crane()])
  expect outcomes[0].revision.verdict == :kept
}

test "a record too large to count is named" {
  records = [record("A", [number_field("a", :double, 1 << 55)])]
  expect repair_all(records, birds()) fails Uncountable { record: "A" }
}
