// Finds another declaration to give a parameter its tag, where the preferred one can't come first.
import ./declarations { Attempt, Declarations, TagSources }
import ./header { Id }

// Places all that can be placed. Whenever that stops, the earliest placed declaration that hasn't
// yet offered its tags stands in for any source of them that's still awaited.
pub fn choose_stand_ins(declarations: Declarations, sources: TagSources) -> Map<Id, Map<Text, Id>> {
  var trial = Trial.new(declarations, :second(sources))
  loop {
    trial.place_ready()
    at = trial.placed.pop(is_earlier) else return trial.stand_ins
    trial.offer_tags(at)
  }
}

// One of a declaration's needs, by the declaration's position and the need's index.
data Wait { waiter: Size, need: Size }

// A rehearsal of the second attempt. It knows each declaration by its position in the input.
type Trial {
  declarations: read Declarations,
  unmet_counts: List<Int>,
  by_provider: Map<Size, List<Wait>> = Map(),
  by_tag: Map<Text, List<Wait>> = Map(),  // These are under their providers too.
  met: Set<Wait> = Set(),
  ready: List<Size> = [],       // Those that wait for nothing, and haven't been placed.
  placed: Heap<Size> = Heap(),  // Those that have, until they've offered their tags.
  stand_ins: Map<Id, Map<Text, Id>> = Map(),
}

fn Trial.new(declarations: Declarations, attempt: Attempt) -> Trial {
  var trial = Trial { declarations, unmet_counts: List.filled(declarations.by_id.size, 0) }
  for waiter in 0..declarations.by_id.size {
    id = declarations.by_id.key_at(waiter)
    for index, need in declarations.by_id.value_at(waiter).needs {
      provider = declarations.provider(id, need, attempt) else continue
      wait = Wait { waiter, need: index }
      trial.by_provider.get_or_insert(declarations.position(provider), []).push(wait)
      if need is :tag(tag, _) { trial.by_tag.get_or_insert(tag, []).push(wait) }
      trial.unmet_counts[waiter] += 1
    }

    if trial.unmet_counts[waiter] == 0 { trial.ready.push(waiter) }
  }

  trial
}

fn Trial.place_ready(edit self) {
  while @ready.pop() is some(at) {
    @placed.push(at, is_earlier)
    waits = @by_provider.swap_remove(at) else continue
    for wait in waits {
      if not @met.has(wait) { @meet(wait) }
    }
  }
}

fn Trial.offer_tags(edit self, at: Size) {
  by_id = @declarations.by_id
  for tag in by_id.value_at(at).tags {
    waits = @by_tag.swap_remove(tag) else continue
    for wait in waits {
      if @met.has(wait) { continue }
      @stand_ins.get_or_insert(by_id.key_at(wait.waiter), Map()).set(tag, by_id.key_at(at))
      @meet(wait)
    }
  }
}

fn Trial.meet(edit self, wait: Wait) {
  @met.add(wait)
  @unmet_counts[wait.waiter] -= 1
  if @unmet_counts[wait.waiter] == 0 { @ready.push(wait.waiter) }
}

fn is_earlier(a: Size, b: Size) -> Bool { a < b }
