// The records that have been laid out so far, on all the machines at once.
part proofs/shelf

import ./agreement { Comparison }
import ./layout { Layout, Target, max_size }
import ./machine { Machine }
import ./records { Field, Kind }
import ./scope { Scope, room_of_each }
import ./widths { has_common_type }

pub type Shelf {
  pub readonly machines: [Machine],
  pub readonly targets: List<Target>,
  pub readonly disputed: Set<Text>,      // The records that have no common layout.
  pub readonly scope: ProofOnly<Scope>,  // The declarations that the layouts were made from.
}
  claim @machines.size > 0 and @targets.size == @machines.size
  claim every i in 0..@machines.size { @targets[i].machine == @machines[i] }
  claim every name: Text {
    @disputed.has(name) or every target in @targets {
      target.layouts.get(name)?.size == @targets[0].layouts.get(name)?.size
    }
  }
  claim every i in 0..@targets.size {
    every name: Text {
      room = @scope.item_room(:record(name), @machines[i])
      @targets[i].item_size(:record(name)) == room.size
        and @targets[i].item_alignment(:record(name)) == room.alignment
    }
  }

pub fn Shelf.new(machines: [Machine]) -> Shelf {
  require machines.size > 0
  claim identical(result.machines, machines) and result.scope is :empty
  claim every target in result.targets { target.layouts.is_empty() }

  Shelf {
    machines,
    targets: machines.map(machine => Target { machine }),
    disputed: Set(),
    scope: proof_only(:empty),
  }
}

pub fn Shelf.lay_out(self, fields: [Field]) -> List<Layout> {
  claim if succeeds { @are_layouts_of(result, fields) }
  claim fails == any machine in @machines { @scope.size_on(machine, fields) > max_size }

  proof rooms_follow_scope(self, fields)
  var layouts = List<Layout>()
  for target in @targets { layouts.push(target.lay_out(fields)) }
  layouts
}

pub fn Shelf.compare(self, fields: [Field], layouts: [Layout]) -> Comparison {
  Comparison { fields, machines: @machines, layouts, disputed: @disputed }
}

// `fields` are for the claims, which tie the layouts to the record's declaration.
pub fn Shelf.add(edit self, name: Str, fields: [Field], layouts: [Layout], is_common: Bool) {
  require layouts.size == @targets.size
  proved require @scope.are_layouts_of(layouts, fields, @machines)
  proved require not is_common or every layout in layouts { layout.size == layouts[0].size }
  claim identical(@machines, old @machines)
  claim identical(@scope, :after(name, fields, old @scope))
  claim every other: Text {
    @disputed.has(other) == ((old @disputed).has(other) or (other == name and not is_common))
  }

  claim every i in 0..@targets.size {
    every other: Text {
      @targets[i].layouts.get(other)
        == if other == name { some(layouts[i]) } else { (old @targets)[i].layouts.get(other) }
    }
  }

  @scope = proof_only(:after(name, fields, @scope))
  if not is_common { @disputed.add(name) }
  for i, edit target in @targets { target.layouts[name] = layouts[i] }
}

// Returns the positions of the fields that no choice of widths or padding could make portable.
pub fn Shelf.obstacles(self, fields: [Field]) -> List<Size> {
  claim result.is_empty() == every field in fields { @is_settled(field.type.kind) }

  var found = List<Size>()
  for index, field in fields {
    if not @is_settled(field.type.kind) { found.push(index) }
  }

  found
}

pub fn Shelf.is_settled(self, kind: Kind) -> Bool {
  match kind {
    :number(number) => has_common_type(number, @machines)
    :address => false
    :record(name) => not @disputed.has(name)
  }
}

pub spec fn Shelf.are_layouts_of(self, layouts: [Layout], fields: [Field]) -> Bool {
  layouts.size == @targets.size
    and every i in 0..layouts.size { @targets[i].is_layout_of(layouts[i], fields) }
}

// Whether each record that the machines agree on in `other` has the same layouts here.
pub spec fn Shelf.keeps_undisputed(self, other: Shelf) -> Bool {
  @machines == other.machines and every name: Text {
    other.disputed.has(name) or every i in 0..@targets.size {
      @targets[i].layouts.get(name) == other.targets[i].layouts.get(name)
    }
  }
}
