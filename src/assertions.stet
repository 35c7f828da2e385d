// The lines that have a compiler check each record's size.
import ./findings { bytes }
import ./repair { Outcome }

// Returns the size that the record's assertion gives, or none if it gets no assertion.
pub fn asserted_size(outcome: Outcome) -> Size? {
  if not (outcome.revision.verdict.is_portable() and outcome.record.is_named) { return none }
  outcome.revision.layouts[0].size
}

pub fn assertion(name: Str, size: Int) -> Text {
  "_Static_assert(sizeof({name}) == {size}, {message(name, size)});"
}

fn message(name: Str, size: Int) -> Text { "\"onelayout: {name} should be {bytes(size)}\"" }
