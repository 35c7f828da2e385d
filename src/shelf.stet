// The records that have been laid out so far, on all the machines at once.
import ./agreement { Comparison }
import ./layout { Layout, Target, max_size }
import ./machine { Machine }
import ./records { Field, Kind }
import ./scope { Scope, room_of_each }

pub type Shelf {
  pub readonly machines: [Machine],
  pub readonly targets: List<Target>,
  pub readonly disputed: Set<Text>,      // The records that have no common layout.
  pub readonly scope: ProofOnly<Scope>,  // The declarations that the layouts were made from.
}
  claim @machines.size > 0 and @targets.size == @machines.size
  claim every i in 0..@machines.size { @targets[i].machine == @machines[i] }
  claim every name: Text {
    @disputed.has(name) or every target in @targets {
      target.layouts.get(name)?.size == @targets[0].layouts.get(name)?.size
    }
  }
  claim every i in 0..@targets.size {
    every name: Text {
      room = @scope.item_room(:record(name), @machines[i])
      @targets[i].item_size(:record(name)) == room.size
        and @targets[i].item_alignment(:record(name)) == room.alignment
    }
  }

pub fn Shelf.new(machines: [Machine]) -> Shelf {
  require machines.size > 0
  claim identical(result.machines, machines) and result.scope is :empty
  claim every target in result.targets { target.layouts.is_empty() }

  Shelf {
    machines,
    targets: machines.map(machine => Target { machine }),
    disputed: Set(),
    scope: proof_only(:empty),
  }
}

pub fn Shelf.lay_out(self, fields: [Field]) -> List<Layout> {
  claim if succeeds { @are_layouts_of(result, fields) }
  claim fails == any machine in @machines { @scope.size_on(machine, fields) > max_size }

  proof rooms_follow_scope(self, fields)
  var layouts = List<Layout>()
  for at, target in @targets {
    invariant layouts.size == at
    invariant every i in 0..at { @scope.size_on(@machines[i], fields) <= max_size }

    layouts.push(target.lay_out(fields))
  }

  layouts
}

pub fn Shelf.compare(self, fields: [Field], layouts: [Layout]) -> Comparison {
  Comparison { fields, machines: @machines, layouts, disputed: @disputed }
}

pub fn Shelf.add(edit self, name: Str, fields: [Field], layouts: [Layout], is_common: Bool) {
  require layouts.size == @targets.size
  proved require @scope.are_layouts_of(layouts, fields, @machines)
  proved require not is_common or every layout in layouts { layout.size == layouts[0].size }
  claim identical(@machines, old @machines)
  claim identical(@scope, :after(name, fields, old @scope))
  claim every other: Text {
    @disputed.has(other) == ((old @disputed).has(other) or (other == name and not is_common))
  }

  claim every i in 0..@targets.size {
    every other: Text {
      @targets[i].layouts.get(other)
        == if other == name { some(layouts[i]) } else { (old @targets)[i].layouts.get(other) }
    }
  }

  @scope = proof_only(:after(name, fields, @scope))
  if not is_common { @disputed.add(name) }
  for i, edit target in @targets { target.layouts[name] = layouts[i] }
}

// Returns the positions of the fields that no choice of widths or padding could make portable.
pub fn Shelf.obstacles(self, fields: [Field]) -> List<Size> {
  claim result.is_empty() == every field in fields { @is_settled(field.kind) }

  var found = List<Size>()
  for index, field in fields {
    if not @is_settled(field.kind) { found.push(index) }
  }

  found
}

pub fn Shelf.is_settled(self, kind: Kind) -> Bool {
  match kind {
    :number(_) => true
    :address => false
    :record(name) => not @disputed.has(name)
  }
}

pub spec fn Shelf.are_layouts_of(self, layouts: [Layout], fields: [Field]) -> Bool {
  layouts.size == @targets.size
    and every i in 0..layouts.size { @targets[i].is_layout_of(layouts[i], fields) }
}

// The shelf is a cache, and laying fields out by it gives what their declarations do.
pub proof fn layouts_follow_scope(shelf: Shelf, layouts: [Layout], fields: [Field]) {
  require shelf.are_layouts_of(layouts, fields)
  claim shelf.scope.are_layouts_of(layouts, fields, shelf.machines)

  rooms_follow_scope(shelf, fields)
}

pub proof fn rooms_follow_scope(shelf: Shelf, fields: [Field]) {
  claim every i in 0..shelf.targets.size {
    shelf.targets[i].rooms(fields) == shelf.scope.rooms(fields, shelf.machines[i])
  } by {
    room_of_each(shelf.scope, fields, shelf.machines[i])
  }
}

// Whether each record that the machines agree on in `other` has the same layouts here.
pub spec fn Shelf.keeps_undisputed(self, other: Shelf) -> Bool {
  @machines == other.machines and every name: Text {
    other.disputed.has(name) or every i in 0..@targets.size {
      @targets[i].layouts.get(name) == other.targets[i].layouts.get(name)
    }
  }
}

// Whether the shelf's word on each of these inner records is what their declarations give.
pub spec fn Shelf.knows_disputes(self, fields: [Field]) -> Bool {
  every field in fields {
    field.kind is not :record(name)
      or @disputed.has(name) == not @scope.agrees_inside(field.kind, @machines)
  }
}

// Comparing the layouts then gives the same answers as comparing the declarations.
pub proof fn comparison_follows_scope(shelf: Shelf, layouts: [Layout], fields: [Field]) {
  require shelf.are_layouts_of(layouts, fields), shelf.knows_disputes(fields)

  spec comparison = shelf.compare(fields, layouts)
  claim every index in 0..fields.size {
    comparison.agrees_on(index) == shelf.scope.agrees_at(index, fields, shelf.machines)
  }

  claim comparison.agrees_on_size() == shelf.scope.has_one_size(fields, shelf.machines)
  claim comparison.agrees() == shelf.scope.agrees_on(fields, shelf.machines)

  layouts_follow_scope(shelf, layouts, fields)
  prove every index in 0..fields.size {
    comparison.agrees_on(index) == shelf.scope.agrees_at(index, fields, shelf.machines)
  } by {
    places_follow_scope(shelf.scope, layouts, fields, shelf.machines, index)
  }
}

proof fn places_follow_scope(
  scope: Scope,
  layouts: [Layout],
  fields: [Field],
  machines: [Machine],
  index: Int,
) {
  require scope.are_layouts_of(layouts, fields, machines), 0 <= index < fields.size
  claim scope.has_one_place(index, fields, machines) == every a in layouts {
    every b in layouts { a.slots.get(index) == b.slots.get(index) }
  }

  prove every i in 0..machines.size {
    layouts[i].slots.size == fields.size
      and layouts[i].slots[index].is_place_of(scope.rooms(fields, machines[i]), index)
  } by {
    room_of_each(scope, fields, machines[i])
  }
}
