// Gathers what the declaration that's being read needs to come after. A struct is called as C
// spells it, such as "struct Cell".
import ./header { Id }

pub type Need =
  | declaration(Id)
  | announcer(Id)  // The forward declaration or typedef that made a parameter's tag known.
  | body(Text)     // A struct's fields, if it's declared anywhere. It may come from an #include.
  | tag(Text, Id)  // Any declaration that makes this tag known, and the one that's preferred.

pub type Needs {
  declarers: Map<Text, Id> = Map(),  // Where each macro, member, enum and typedef comes from.
  structs: Map<Text, History> = Map(),
  current: Current = Current {},
}

// What the earlier declarations have said of a struct, outside any parameters.
data History {
  first_mention: Id,
  announcer: Id? = none,  // Its first forward declaration or typedef.
  has_body: Bool = false,
}

// What the declaration that's being read provides, and what it needs.
data Current {
  names: List<Text> = [],
  tags: Set<Text> = Set(),
  announced: Text? = none,   // The one of those that it's a forward declaration or a typedef of.
  needs: Set<Need> = Set(),  // In the order of use.
}

pub fn Needs.new() -> Needs { Needs {} }

pub fn Needs.provide_name(edit self, name: Str) { @current.names.push(name) }

// Until a declaration has made a tag known, it means some other struct among parameters.
pub fn Needs.provide_tag(edit self, struct: Str) { @current.tags.add(struct) }

pub fn Needs.announce(edit self, struct: Str) { @current.announced = struct }

// Needs the declaration of a macro, a member, an enum or a typedef, if an earlier one has it.
pub fn Needs.need_name(edit self, name: Str) {
  if @declarers.get(name) is some(declarer) { @current.needs.put(:declaration(declarer)) }
}

// A parameter's tag has to stay known, if an earlier declaration has made it so.
pub fn Needs.need_tag(edit self, struct: Str, is_in_length: Bool) {
  history = @structs.get(struct) else return
  if history.announcer is some(announcer) and not is_in_length {
    @current.needs.put(:announcer(announcer))
  }

  if @current.tags.has(struct) { return }
  preferred = history.announcer
    else if history.has_body { :record(struct) } else { history.first_mention }
  @current.needs.put(:tag(struct, preferred))
}

// Why a declaration needs a struct's body.
pub type BodyUse =
  | held      // It holds the struct, which has to be declared.
  | measured  // It points to an array of the struct, or a parameter takes its size.
  | entered   // A length may look inside it. That isn't certain, so a later struct isn't moved up.

// A place in the order of use.
pub type Turn { needs_before: Size }

pub fn Needs.turn(self) -> Turn { Turn { needs_before: @current.needs.size } }

// A struct is named before the lengths that follow it, but only they show how it's used. So a
// reader can keep the struct's turn, and the need then goes before those that have been found
// since.
pub fn Needs.need_body(edit self, struct: Str, use: BodyUse, turn: Turn? = none) {
  need: Need = match use {
    :held => :declaration(:record(struct))
    :measured => :body(struct)
    :entered => if @structs.get(struct)?.has_body == true { :body(struct) } else { return }
  }

  edit needs = @current.needs
  start = turn?.needs_before else needs.size
  later: List<Need> = List.filled_by(needs.size - start, at => needs.key_at(start + at))
  for other in later { needs.swap_remove(other) }
  needs.put(need)
  needs.extend(later)
}

// Ends the declaration that's being read. Returns its needs, and the tags that it makes known.
pub fn Needs.finish(edit self, id: Id) -> (Set<Need>, List<Text>) {
  Current { names, tags, announced, needs } = replace(edit @current, Current {})
  for name in take names { @declarers.put(name, id) }
  for tag in tags {
    edit history = @structs.get_or_insert_by(tag, () => History { first_mention: id })
    if id is :record(record) and record == tag { history.has_body = true }
    if announced == tag and history.announcer is none { history.announcer = id }
  }

  (needs, tags.into_list())
}
