// Why the swap marks are right.
part of plan

proof fn when_to_swap(swaps: Bool, width: Width, order: ByteOrder, wire: ByteOrder) {
  about is_right_to_swap(swaps, width, order, wire)

  require swaps == (order != wire and width > 1)

  claim is_right_to_swap(swaps, width, order, wire)
}

// No record has an earlier one's name, or is inside itself or an earlier one.
proof fn inner_records_come_first(outcomes: [Outcome], records: [Record], machines: [Machine]) {
  require is_inner_first(records), are_outcomes_of(outcomes, records, machines)
  claim every later in 0..outcomes.size {
    every i in 0..=later {
      (i == later or outcomes[i].record.name != outcomes[later].record.name)
        and every field in outcomes[i].revision.fields {
          field.type.kind != :record(outcomes[later].record.name)
        }
    }
  }

  prove every count in 0..=records.size {
    every name: Text {
      scope_after(records[..count]).declares(name) == any i in 0..count { records[i].name == name }
    }
  }
}

spec fn has_one_format(kind: Kind, machines: [Machine]) -> Bool {
  :number(number) = kind else return kind is not :address
  every machine in machines {
    machine.stated_format(number) == machines[0].stated_format(number)
  }
}

proof fn portable_formats_agree(
  outcomes: [Outcome],
  records: [Record],
  machines: [Machine],
  index: Int,
) {
  require are_outcomes_of(outcomes, records, machines), 0 <= index < outcomes.size

  spec revision = outcomes[index].revision
  claim not revision.verdict.is_portable()
    or every field in revision.fields { has_one_format(field.type.kind, machines) }

  scope = revised_scope(outcomes[..index])
  if revision.verdict.is_portable() {
    prove every at, field in revision.fields { has_one_format(field.type.kind, machines) } by {
      prove scope.agrees_at(at, revision.fields, machines)
    }
  }
}
