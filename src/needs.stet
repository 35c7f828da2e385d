// What each declaration needs to come after, and which declarations can meet a pointer's needs.
import ./header { Id }
import ./order { Declarations, Order, mutual_need }
import ./scope { is_inner_first }
import ./source { Mistake }
import ./records { Record }

// A struct is called as C spells it, such as "struct Cell".
pub type Need =
  | declaration(Id)
  | announcer(Id)  // The forward declaration or typedef that made a parameter's tag known.
  | body(Text)     // A struct's fields, if it's declared anywhere. It may come from an #include.
  | tag(Text, Id)  // Any declaration that makes this tag known, and the one that's preferred.

pub data Ties {
  id: Id,
  needs: List<Need>,  // In the order of use.
  tags: List<Text>,   // The structs that it makes known, by naming them outside any parameters.
}

// Returns the needs that the first try at an order goes by.
pub fn Ties.plain_needs(self) -> Set<Id> {
  var ids = Set<Id>()
  for need in @needs {
    if need is :declaration(id) | :announcer(id) { ids.add(id) }
  }

  ids
}

// Orders the declarations by their plain needs. Nothing else is moved, unless that leaves a pointer
// without a body or a tag. The standard headers make `known_tags` known.
pub fn arrange(take declarations: Declarations, ties: [Ties], known_tags: [Text]) -> Order {
  claim if succeeds { is_inner_first(result.records) }

  // No record is lost, and none is made up.
  claim if succeeds {
    every record: Record {
      result.records.has(record) == ((old declarations).record_of(:record(record.name)) == record)
    }
  }

  plain = declarations.in_order()
  if not ties.any(tie => tie.needs.any(need => need is :body(_) | :tag(_, _))) { return plain }
  var graph = Graph.new(ties, known_tags)
  if graph.is_met_by(plain.ids) { return plain }
  graph.avoid_cycles()
  for at, links in graph.links {
    invariant every id: Id {
      declarations.record_of(id) == (old declarations).record_of(id)
    }

    declarations.replace_needs(ties[at].id, Set.of(links.map(link => ties[link.to].id)))
  }

  declarations.in_order() catch Mistake { origin, .. } {
    advice = "If a parameter needs just a tag, begin with a line like 'struct Node;'"
    fail Mistake { origin, message: "{mutual_need}. {advice}" }
  }
}

// A need, as the position of the declaration that meets it. If it has a tag, others could too.
data Link { to: Size, tag: Text? = none }

type Graph { ties: [Ties], positions: Map<Id, Size>, links: List<List<Link>> }

fn Graph.new(ties: [Ties], known_tags: [Text]) -> Graph {
  var positions = Map<Id, Size>()
  for at, tie in ties { positions[tie.id] = at }
  links = ties.map(tie => tie.needs.filter_map(need => tie.link_for(need, positions, known_tags)))
  Graph { ties, positions, links }
}

fn Ties.link_for(self, need: Need, positions: Map<Id, Size>, known_tags: [Text]) -> Link? {
  match need {
    :declaration(id) => Link { to: try positions.get(id) }
    :body(name) if @id != :record(name) => Link { to: try positions.get(:record(name)) }
    :tag(tag, id) if not known_tags.has(tag) => Link { to: try positions.get(id), tag }
    :body(_) | :tag(_, _) | :announcer(_) => none
  }
}

fn Graph.is_met_by(self, order: [Id]) -> Bool {
  var is_placed = List.filled(@ties.size, false), tags = Set<Text>()
  for id in order {
    at = @positions.get(id) else panic("every declaration has its ties")
    for link in @links[at] {
      if not (is_placed[link.to] or (link.tag is some(tag) and tags.has(tag))) { return false }
    }

    is_placed[at] = true
    tags.extend(@ties[at].tags)
  }

  true
}

// Places each declaration once its links are met. When none is ready, the links that wait for a tag
// are pointed at the earliest placed declaration that makes it known.
fn Graph.avoid_cycles(edit self) {
  var unmet = @links.map(links => links.size), ready = List<Size>()
  var by_target = Map<Size, List<(Size, Size)>>(), by_tag = Map<Text, List<(Size, Size)>>()
  for from, links in @links {
    if links.is_empty() { ready.push(from) }
    for index, link in links {
      by_target.get_or_insert(link.to, []).push((from, index))
      if link.tag is some(tag) { by_tag.get_or_insert(tag, []).push((from, index)) }
    }
  }

  var placed = Heap<Size>(), met = Set<(Size, Size)>()
  loop {
    is_stuck = ready.is_empty()
    at = ready.pop() else placed.pop((a, b) => a < b) else return
    waiting = if is_stuck {
      @ties[at].tags.flat_map(tag => by_tag.swap_remove(tag) else [])
    } else {
      placed.push(at, (a, b) => a < b)
      by_target.swap_remove(at) else []
    }

    for (from, index) in waiting {
      if not met.add((from, index)) { continue }
      @links[from][index].to = at
      unmet[from] -= 1
      if unmet[from] == 0 { ready.push(from) }
    }
  }
}
