// What's claimed of each record's outcome. These are rules 1 to 5 of NOTES.md.
import ./agreement { Disagreement }
import ./fit { common_size, fits }
import ./layout { Layout }
import ./machine { Machine }
import ./padding { without_padding }
import ./records { Field, Kind, Record }
import ./repair { Outcome, Revision }
import ./scope { Scope, scope_after }
import ./widths { holds_all }

pub spec fn are_outcomes_of(outcomes: [Outcome], records: [Record], machines: [Machine]) -> Bool {
  outcomes.size == records.size and every i in 0..records.size {
    keeps_rules(
      outcomes[i],
      records[i],
      scope_after(records[..i]),
      revised_scope(outcomes[..i]),
      machines,
    )
  }
}

// `declared` has the records before this one as they were written, and `revised` has them as
// they're finally declared.
pub spec fn keeps_rules(
  outcome: Outcome,
  record: Record,
  declared: Scope,
  revised: Scope,
  machines: [Machine],
) -> Bool {
  is_outcome_of(outcome, record, machines)
    and is_laid_out(outcome, declared, revised, machines)
    and is_first_disagreement(outcome.disagreement, record.fields, declared, machines)
    and (not outcome.revision.verdict.is_portable()
      or revised.agrees_on(outcome.revision.fields, machines))
    and is_portable_if_possible(outcome, declared, revised, machines)
    and is_rewritten_well(outcome, revised, machines)
    and (not declared.has_obstacle(record.fields, machines)
      or outcome.revision.verdict is :unportable(_))
}

pub spec fn is_outcome_of(outcome: Outcome, record: Record, machines: [Machine]) -> Bool {
  outcome.record == record
    and is_revision_of(outcome.revision, record.fields, machines)
    and (outcome.disagreement is not none or is_unchanged(outcome))
}

// The records as they're finally declared.
pub spec fn revised_scope(outcomes: [Outcome]) -> Scope {
  last = outcomes.last() else return :empty
  :after(last.record.name, last.revision.fields, revised_scope(outcomes[..outcomes.size - 1]))
}

// The old layouts follow from the old declarations, and the new ones from the new, at every depth.
spec fn is_laid_out(
  outcome: Outcome,
  declared: Scope,
  revised: Scope,
  machines: [Machine],
) -> Bool {
  declared.are_layouts_of(outcome.declared, outcome.record.fields, machines)
    and revised.are_layouts_of(outcome.revision.layouts, outcome.revision.fields, machines)
}

pub spec fn is_first_disagreement(
  found: Disagreement?,
  fields: [Field],
  scope: Scope,
  machines: [Machine],
) -> Bool {
  match found {
    some(:field(index, _)) => index < fields.size
      and scope.agrees_before(index, fields, machines)
      and not scope.agrees_at(index, fields, machines)
    some(:size) => scope.agrees_before(fields.size, fields, machines)
      and not scope.has_one_size(fields, machines)
    none => scope.agrees_on(fields, machines)
  }
}

// Only an obstacle or its size makes a record unportable, and a repair makes it no larger than
// needed.
pub spec fn is_portable_if_possible(
  outcome: Outcome,
  declared: Scope,
  revised: Scope,
  machines: [Machine],
) -> Bool {
  fields = outcome.record.fields
  if not outcome.revision.verdict.is_portable() {
    return declared.has_obstacle(fields, machines) or not fits(fields, revised, machines)
  }

  fits(fields, revised, machines) and every layout in outcome.revision.layouts {
    layout.size == common_size(fields, revised, machines)
  }
}

// A record is rewritten only if repairing its inner records wasn't enough.
spec fn is_rewritten_well(outcome: Outcome, revised: Scope, machines: [Machine]) -> Bool {
  if outcome.revision.verdict is not :repaired { return true }
  not revised.agrees_on(outcome.record.fields, machines) and are_full(outcome.revision.layouts)
}

// Whether every byte belongs to a field, so that no machine has added padding of its own.
pub spec fn are_full(layouts: [Layout]) -> Bool {
  every layout in layouts { layout.slots.sum(slot => slot.size) == layout.size }
}

spec fn is_unchanged(outcome: Outcome) -> Bool {
  all_agree(outcome.declared)
    and outcome.revision.fields == outcome.record.fields
    and outcome.revision.layouts == outcome.declared
}

pub spec fn is_revision_of(revision: Revision, fields: [Field], machines: [Machine]) -> Bool {
  if revision.layouts.size != machines.size { return false }
  if revision.verdict is not :repaired and revision.fields != fields { return false }
  if not revision.verdict.is_portable() { return true }
  all_agree(revision.layouts)
    and (every field in revision.fields { field.type.kind is :number(_) or fields.has(field) })
    and loses_nothing(without_padding(revision.fields), fields, machines)
    and every field in fields { field.type.kind is not :address }
}

pub spec fn all_agree(layouts: [Layout]) -> Bool {
  every a in layouts {
    every b in layouts { a.size == b.size and a.slots == b.slots }
  }
}

// Whether the fields are the same ones in the same order, and each can still hold all its values.
pub spec fn loses_nothing(after: [Field], before: [Field], machines: [Machine]) -> Bool {
  after.size == before.size and every i in 0..before.size {
    after[i].name == before[i].name
      and after[i].type.dimensions == before[i].type.dimensions
      and after[i].type.count == before[i].type.count
      and keeps_values(after[i].type.kind, before[i].type.kind, machines)
  }
}

spec fn keeps_values(after: Kind, before: Kind, machines: [Machine]) -> Bool {
  :number(old_number) = before else return after == before
  :number(new_number) = after else return false
  every from in machines {
    every to in machines {
      holds_all(to.stated_format(new_number), from.stated_format(old_number))
    }
  }
}
