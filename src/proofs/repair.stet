// What holds of the shelves from one record to the next.
part of repair

// What the two shelves have to do with each other.
spec fn are_in_step(declared: Shelf, revised: Shelf) -> Bool {
  // No repair so far has disturbed a record that the machines agreed on.
  revised.keeps_undisputed(declared) and is_agreed_if_settled(revised) and every name: Text {
    declared.disputed.has(name)
        == not declared.scope.agrees_inside(:record(name), declared.machines)
      and revised.disputed.has(name)
        == (declared.scope.holds_obstacle(:record(name), revised.machines)
          or not item_fits(:record(name), revised.scope, revised.machines))
      and (declared.scope.declares(name)
        or not (declared.disputed.has(name) or revised.disputed.has(name)))
  }
}

spec fn are_under_ceilings(declared: Shelf, revised: Shelf) -> Bool {
  is_under_ceilings(declared.scope, declared.scope, revised.machines)
    and is_under_ceilings(revised.scope, declared.scope, revised.machines)
}

spec fn is_agreed_if_settled(shelf: Shelf) -> Bool {
  every name: Text {
    shelf.disputed.has(name) or shelf.scope.agrees_inside(:record(name), shelf.machines)
  }
}

proof fn padding_follows_scope(shelf: Shelf, fields: [Field], wider: [Field]) {
  require wider.size == fields.size and every i, field in fields {
    wider[i].type.kind == widened(field.type.kind, shelf.machines)
      and wider[i].type.count == field.type.count
  }

  claim padded_size(wider, shelf.targets) == rewritten_size(fields, shelf.scope, shelf.machines)

  prove every field in wider {
    strict_room(field, shelf.targets)
      == common_room(field.type.kind, shelf.scope, shelf.machines).times(field.type.count)
  } by {
    prove shelf.targets.map(target => target.item_alignment(field.type.kind))
      == shelf.machines.map(machine => shelf.scope.item_room(field.type.kind, machine).alignment)
  }
}
