// All that the readers know of the input so far. The functions here are the steps that concern both
// the names and the needs.
import ./judges { Judges }
import ./machine { Machine }
import ./names { Meaning, Names }
import ./needs { Needs }
import ./source { Origin }
import ./tokens { Macro }

pub data Context { names: Names, needs: Needs, judges: Judges }

pub fn Context.new(take machines: List<Machine>) -> Context {
  Context { names: Names.new(), needs: Needs.new(), judges: Judges.new(machines) }
}

// Returns false if the macro only repeats an earlier one.
pub fn Context.define(edit self, macro: Macro) -> Bool {
  is_new = @names.define(macro)
  if is_new { @needs.provide_name(macro.name) }
  is_new
}

// Declares a member or a type.
pub fn Context.declare(edit self, name: Str, take meaning: Meaning, origin: Origin) {
  @names.declare(name, meaning, origin)
  @needs.provide_name(name)
}

// Returns what a name means, and notes that the declaration that's being read needs it.
pub fn Context.use(edit self, name: Str) -> Meaning? {
  @needs.need_name(name)
  @names.meaning_of(name)
}

// The same for a name that may come from an #include.
pub fn Context.use_or_assume(edit self, name: Str, origin: Origin) -> Meaning? {
  meaning = @use(name)
  if meaning is none { @names.assume(name, origin) }
  meaning
}
