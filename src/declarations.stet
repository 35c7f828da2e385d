// The declarations that have been read, with what each needs, and which of them meets each need.
import ./header { Id, Passage }
import ./needs { Need }
import ./records { Record }
import ./source { Origin }

pub type Declaration = record(Record) | passage(Passage)

pub data Declared {
  record: Record?,
  needs: List<Need>,  // In the order of use.
  tags: List<Text>,   // The structs that it makes known, by naming them outside any parameters.
  origin: Origin,
}

// The declarations in the input's order.
pub type Declarations { pub readonly by_id: Map<Id, Declared> }
  claim every id, declared in @by_id { is_filed_rightly(id, declared) }

pub fn Declarations.new() -> Declarations { Declarations { by_id: Map() } }

pub fn Declarations.has(self, id: Id) -> Bool { @by_id.has(id) }

// Returns its place in the input's order.
pub fn Declarations.position(self, id: Id) -> Size {
  @by_id.position(id) else panic("the first attempt refuses a need that isn't declared")
}

// Whether `name` stands for one of the records themselves.
pub fn Declarations.has_named(self, name: Str) -> Bool {
  @by_id.get(:record(name))?.record is some(record) and record.is_named
}

pub fn Declarations.has_records(self) -> Bool { @by_id.any((id, _) => id is :record(_)) }

// A record needs its inner records, whether or not `needs` has put them in some order.
pub fn Declarations.add_record(
  edit self,
  take record: Record,
  take needs: Set<Need>,
  take tags: List<Text>,
  origin: Origin,
) {
  for at, field in record.fields {
    invariant every done in record.fields[..at] {
      done.type.kind is not :record(name) or needs.has(:declaration(:record(name)))
    }

    if field.type.kind is :record(inner) { needs.put(:declaration(:record(inner))) }
  }

  id = Id.record(record.name)
  @by_id[id] = Declared { record, needs: needs.into_list(), tags, origin }
}

pub fn Declarations.add_passage(
  edit self,
  index: Size,
  take needs: Set<Need>,
  take tags: List<Text>,
  origin: Origin,
) {
  @by_id[:passage(index)] = Declared { record: none, needs: needs.into_list(), tags, origin }
}

// There are up to two attempts at an order.
//
// The first moves little. Of all that a pointer needs, it meets only an announcer.
//
// The second meets every body and tag. It leaves the announcers out, since one that's needed is its
// tag's preferred source anyway. As that it can give way to a stand-in, if it can't come first.
pub type Attempt = first | second(TagSources)

// Where the parameters' tags come from, apart from their preferred sources.
pub data TagSources {
  standard: List<Text>,                       // The tags that the copied #includes make known.
  stand_ins: Map<Id, Map<Text, Id>> = Map(),  // By the declaration that needs a tag, and that tag.
}

// Returns the declaration that this attempt puts before `id` to meet one of its needs, if any.
pub fn Declarations.provider(self, id: Id, need: Need, attempt: Attempt) -> Id? {
  // The order's claims rest on this function, so these say which needs it can't pass over.
  claim if need is :declaration(other) { result == other }
  claim if need is :announcer(other) and attempt is :first { result == other }
  claim if need is :body(name) and attempt is :second(_) and @by_id.has(:record(name)) {
    result == Id.record(name) or id == :record(name)
  }

  claim if need is :tag(tag, _) and attempt is :second(sources) {
    result is not none or sources.standard.has(tag)
  }

  match (need, attempt) {
    (:declaration(other), _) | (:announcer(other), :first) => other
    (:body(_) | :tag(_, _), :first) | (:announcer(_), :second(_)) => none
    (:body(name), :second(_)) => {
      other = Id.record(name)
      if other != id and @has(other) { other } else { none }
    }
    (:tag(tag, preferred), :second(sources)) => {
      if sources.standard.has(tag) { return none }
      sources.stand_ins.get(id)?.get(tag) else preferred
    }
  }
}

pub spec fn Declarations.record_of(self, id: Id) -> Record? { @by_id.get(id)?.record }

spec fn is_filed_rightly(id: Id, declared: Declared) -> Bool {
  record = declared.record else return id is :passage(_)
  id == :record(record.name) and every field in record.fields {
    field.type.kind is not :record(inner) or declared.needs.has(:declaration(:record(inner)))
  }
}
