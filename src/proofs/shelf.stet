// Why what's read from a shelf is what the declarations give.
part of shelf

// The shelf is a cache, and laying fields out by it gives what their declarations do.
pub proof fn layouts_follow_scope(shelf: Shelf, layouts: [Layout], fields: [Field]) {
  require shelf.are_layouts_of(layouts, fields)
  claim shelf.scope.are_layouts_of(layouts, fields, shelf.machines)

  rooms_follow_scope(shelf, fields)
}

pub proof fn rooms_follow_scope(shelf: Shelf, fields: [Field]) {
  claim every i in 0..shelf.targets.size {
    shelf.targets[i].rooms(fields) == shelf.scope.rooms(fields, shelf.machines[i])
  }
}

// Whether the shelf's word on each of these inner records is what their declarations give.
pub spec fn Shelf.knows_disputes(self, fields: [Field]) -> Bool {
  every field in fields {
    field.type.kind is not :record(name)
      or @disputed.has(name) == not @scope.agrees_inside(field.type.kind, @machines)
  }
}

// Comparing the layouts then gives the same answers as comparing the declarations.
pub proof fn comparison_follows_scope(shelf: Shelf, layouts: [Layout], fields: [Field]) {
  require shelf.are_layouts_of(layouts, fields), shelf.knows_disputes(fields)

  spec comparison = shelf.compare(fields, layouts)
  claim every index in 0..fields.size {
    comparison.agrees_on(index) == shelf.scope.agrees_at(index, fields, shelf.machines)
  }

  claim comparison.agrees_on_size() == shelf.scope.has_one_size(fields, shelf.machines)
  claim comparison.agrees() == shelf.scope.agrees_on(fields, shelf.machines)

  layouts_follow_scope(shelf, layouts, fields)
}
