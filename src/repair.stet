// Decides what becomes of each record, inner records first.
part proofs/repair

import ./agreement { Disagreement }
import ./ceiling { ceiling, is_under_ceilings, layouts_under_ceiling, rewritten_under_ceiling }
import ./fit {
  common_room, common_size, fits, is_addressable, item_fits, least_alignment, rewritten_size,
  widened,
}
import ./layout { Layout, TooLarge, max_size, same_shapes_same_layout }
import ./machine { Machine }
import ./padding {
  ends_agree, is_packed, packed_layout_is_full, pad, packed_layouts_agree, padded_size,
  strict_alignment, strict_least, strict_room, strict_rooms, without_padding,
}
import ./records { Field, Kind, Record }
import ./rules {
  all_agree, are_full, are_outcomes_of, is_outcome_of, is_portable_if_possible, is_revision_of,
  keeps_rules, loses_nothing, revised_scope,
}
import ./scope { Scope, is_inner_first, scope_after }
import ./shelf { Shelf, comparison_follows_scope, layouts_follow_scope, rooms_follow_scope }
import ./widths { common_type, has_common_type, holds_all }

pub type Verdict =
  | kept  // It needs no change, at least once its inner records are repaired.
  | repaired
  // These fields are raw addresses, doubles of mixed sizes or unportable records.
  | unportable(List<Size>)
  | outgrows(Text)  // A common layout would be too large for this machine to address.

pub data Outcome {
  record: Record,               // As it was declared.
  declared: List<Layout>,       // Its layout on each machine, before any record was repaired.
  disagreement: Disagreement?,  // The first one in those layouts.
  revision: Revision,
}

// The fields are the declared ones unless the verdict is `repaired`.
pub data Revision { verdict: Verdict, fields: List<Field>, layouts: List<Layout> }

pub fn Verdict.is_portable(self) -> Bool { self is :kept | :repaired }

pub data Uncountable { record: Text }

// No padding is given one of the `reserved` names.
pub fn repair_all(
  records: [Record],
  machines: [Machine],
  reserved: Set<Text> = Set(),
) -> List<Outcome> {
  require machines.size > 0
  proved require is_inner_first(records)

  claim if fails {
    any i, record in records { ceiling(record.fields, scope_after(records[..i])) > max_size }
  }

  claim if succeeds { are_outcomes_of(result, records, machines) }

  var declared = Shelf.new(machines), revised = Shelf.new(machines), outcomes = List<Outcome>()
  for at, record in records {
    invariant identical(declared.scope, scope_after(records[..at]))
    invariant identical(revised.scope, revised_scope(outcomes))

    // Each outcome is judged in the scope of those before it, so no later record can disturb it.
    invariant are_outcomes_of(outcomes, records[..at], machines)
    invariant are_in_step(declared, revised) and are_under_ceilings(declared, revised)

    outcome = examine(record, declared, revised, reserved) catch TooLarge {} {
      fail Uncountable { record: record.name }
    }

    declared.add(record.name, record.fields, outcome.declared, outcome.disagreement is none)
    revision = outcome.revision
    revised.add(record.name, revision.fields, revision.layouts, revision.verdict.is_portable())
    outcomes.push(outcome)
  }

  outcomes
}

fn examine(record: Record, declared: Shelf, revised: Shelf, reserved: Set<Text>) -> Outcome {
  proved require are_in_step(declared, revised) and are_under_ceilings(declared, revised)
  spec most = ceiling(record.fields, declared.scope)
  claim if fails { most > max_size }
  claim if succeeds {
    every machine in revised.machines {
      declared.scope.size_on(machine, record.fields) <= most
        and revised.scope.size_on(machine, result.revision.fields) <= most
    }
  }

  claim if succeeds {
    keeps_rules(result, record, declared.scope, revised.scope, revised.machines)
  }

  claim if succeeds {
    (result.disagreement is none) == declared.scope.agrees_on(record.fields, declared.machines)
  }

  claim if succeeds {
    result.revision.verdict.is_portable()
      == (not declared.scope.has_obstacle(record.fields, revised.machines)
        and fits(result.revision.fields, revised.scope, revised.machines))
  }

  proof layouts_under_ceiling(record.fields, declared.scope, declared.scope, revised.machines)
  proof layouts_under_ceiling(record.fields, revised.scope, declared.scope, revised.machines)
  proof rewritten_under_ceiling(record.fields, revised.scope, declared.scope, revised.machines)
  before = declared.lay_out(record.fields)
  disagreement = declared.compare(record.fields, before).first_disagreement()
  proof comparison_follows_scope(declared, before, record.fields)
  current = revised.lay_out(record.fields)

  // If the machines agree on a record, they agree on all that it contains, so none of that changed.
  prove if disagreement is none {
    every field in record.fields {
      field.type.kind is not :record(name) or not declared.disputed.has(name)
    }
  }

  prove every i in 0..before.size {
    if disagreement is none { current[i] == before[i] }
  } by {
    same_shapes_same_layout(
      record.fields,
      revised.targets[i],
      current[i],
      declared.targets[i],
      before[i],
    )
  }

  revision = revise(record.fields, current, revised, reserved)
  proof layouts_follow_scope(declared, before, record.fields)
  proof layouts_follow_scope(revised, revision.layouts, revision.fields)
  prove if disagreement is none { revision.verdict is not :repaired and all_agree(before) }
  prove if disagreement is none { revision.layouts == before }
  outcome = Outcome { record, declared: before, disagreement, revision }
  prove is_outcome_of(outcome, record, revised.machines)
  prove is_portable_if_possible(outcome, declared.scope, revised.scope, revised.machines)
  outcome
}

// `layouts` are those of the fields as they stand, now that their inner records are repaired.
fn revise(fields: [Field], layouts: [Layout], shelf: Shelf, reserved: Set<Text>) -> Revision {
  require fields.all(field => not field.is_padding)
  proved require shelf.are_layouts_of(layouts, fields) and is_agreed_if_settled(shelf)

  claim if fails {
    rewritten_size(fields, shelf.scope, shelf.machines) > max_size
  }

  claim if succeeds { is_revision_of(result, fields, shelf.machines) }
  claim if succeeds { shelf.are_layouts_of(result.layouts, result.fields) }
  claim if succeeds {
    (result.verdict is :unportable(_))
      == any field in fields { not shelf.is_settled(field.type.kind) }
  }

  claim if succeeds and result.verdict.is_portable() {
    shelf.scope.agrees_on(result.fields, shelf.machines)
  }

  spec common = common_size(fields, shelf.scope, shelf.machines)
  claim if succeeds and result.verdict is not :unportable(_) {
    result.verdict.is_portable() == is_addressable(common, shelf.machines)
  }

  claim if succeeds and result.verdict.is_portable() {
    result.layouts[0].size == common
      and every field in result.fields { shelf.is_settled(field.type.kind) }
  }

  claim if succeeds and result.verdict is :repaired {
    not shelf.scope.agrees_on(fields, shelf.machines) and are_full(result.layouts)
  }

  claim if succeeds and result.verdict is :repaired { not shelf.compare(fields, layouts).agrees() }
  claim if succeeds and result.verdict is not :repaired { result.layouts == layouts }

  unchanged = Revision { verdict: :kept, fields, layouts }
  obstacles = shelf.obstacles(fields)
  if not obstacles.is_empty() {
    return Revision { ..unchanged, verdict: :unportable(obstacles) }
  }

  proof comparison_follows_scope(shelf, layouts, fields)
  proof layouts_follow_scope(shelf, layouts, fields)
  agrees = shelf.compare(fields, layouts).first_disagreement() is none
  revision = if agrees { unchanged } else { rewrite(fields, shelf, reserved) }
  size = revision.layouts[0].size
  if shelf.machines.first_where(machine => not machine.can_address(size)) is some(machine) {
    return Revision { ..unchanged, verdict: :outgrows(machine.name) }
  }

  revision
}

fn rewrite(fields: [Field], shelf: Shelf, reserved: Set<Text>) -> Revision {
  proved require every field in fields {
    shelf.is_settled(field.type.kind) and not field.is_padding
  }

  proved require is_agreed_if_settled(shelf)

  claim if fails {
    rewritten_size(fields, shelf.scope, shelf.machines) > max_size
  }

  claim if succeeds { shelf.scope.agrees_on(result.fields, shelf.machines) }
  claim if succeeds {
    result.layouts[0].size == rewritten_size(fields, shelf.scope, shelf.machines)
  }

  claim if succeeds {
    every field in result.fields { shelf.is_settled(field.type.kind) }
  }

  claim if succeeds {
    every field in result.fields { field.type.kind is :number(_) or fields.has(field) }
  }

  claim if succeeds { are_full(result.layouts) }
  claim if succeeds { result.verdict is :repaired and all_agree(result.layouts) }
  claim if succeeds { shelf.are_layouts_of(result.layouts, result.fields) }
  claim if succeeds {
    loses_nothing(without_padding(result.fields), fields, shelf.machines)
  }

  claim if succeeds {
    every target in shelf.targets { is_packed(target, result.fields) }
  }

  wider = fields.map(field => widen(field, shelf.machines))
  proof padding_follows_scope(shelf, fields, wider)
  padded = pad(wider, shelf.targets, reserved)
  proof rooms_follow_scope(shelf, padded)
  prove every i in 0..shelf.targets.size {
    shelf.scope.size_on(shelf.machines[i], padded) == shelf.targets[0].end(padded)
  } by {
    ends_agree(padded, shelf.targets[i], shelf.targets[0], padded.size)
  }

  layouts = shelf.lay_out(padded)
  prove every i, layout in layouts { layout.slots.sum(slot => slot.size) == layout.size } by {
    packed_layout_is_full(padded, shelf.targets[i], layout)
  }

  prove without_padding(wider) == wider
  prove every i in 0..layouts.size {
    layouts[i].size == layouts[0].size and layouts[i].slots == layouts[0].slots
  } by {
    packed_layouts_agree(padded, shelf.targets[i], layouts[i], shelf.targets[0], layouts[0])
  }

  prove every field in wider {
    shelf.is_settled(field.type.kind) and shelf.scope.agrees_inside(field.type.kind, shelf.machines)
  }

  prove every field in padded {
    shelf.is_settled(field.type.kind) and shelf.scope.agrees_inside(field.type.kind, shelf.machines)
  }

  proof comparison_follows_scope(shelf, layouts, padded)
  Revision { verdict: :repaired, fields: padded, layouts }
}

fn widen(field: Field, machines: [Machine]) -> Field {
  proved require field.type.kind is not :number(number) or has_common_type(number, machines)

  // A typedef's or an enum's name stays just if it still means the field's type on every machine.
  claim if field.type.kind is :number(before) and result.type.kind is :number(after) {
    if field.alias is not none and every machine in machines {
      machine.stated_format(after) == machine.stated_format(before)
    } {
      result.spelling == field.spelling and result.alias == field.alias
    } else {
      result.spelling == after.spelling() and result.alias is none
    }
  }

  :number(number) = field.type.kind else return field
  common = common_type(number, machines)
  keeps_name = field.alias is not none
    and machines.all(machine => machine.format(common) == machine.format(number))
  var wider = copy field
  wider.type.kind = :number(common)
  if keeps_name { wider } else { Field { ..wider, spelling: common.spelling(), alias: none } }
}
