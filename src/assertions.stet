// The lines that have a compiler check each record's size, and how to know one that's read back.
import ./findings { bytes }
import ./machine { Machine }
import ./repair { Outcome }
import ./rules { keeps_rules }
import ./scope { Scope }
import ./tokens { Tokens }

// Returns the size that the record's assertion gives, or none if it gets no assertion.
pub fn asserted_size(outcome: Outcome) -> Size? {
  claim (result is not none) == (outcome.revision.verdict.is_portable() and outcome.record.is_named)

  // Rule 10 of NOTES.md. Plan.new claims that each of its outcomes keeps the rules.
  claim every declared: Scope, revised: Scope, machines: [Machine] {
    if result is some(size) and keeps_rules(outcome, outcome.record, declared, revised, machines) {
      every machine in machines { revised.size_on(machine, outcome.revision.fields) == size }
    }
  }

  if not (outcome.revision.verdict.is_portable() and outcome.record.is_named) { return none }
  outcome.revision.layouts[0].size
}

pub fn assertion(name: Str, size: Int) -> Text {
  "_Static_assert(sizeof({name}) == {size}, {message(name, size)});"
}

// Reads up to the ';' of what `assertion` wrote, and returns the name in it. Returns none at the
// first token that it couldn't have written.
pub fn read_assertion(edit tokens: Tokens) -> Text? {
  if not tokens.eat_each(["_Static_assert", "(", "sizeof", "("]) { return none }
  keyword = if tokens.eat("struct") { "struct " } else { "" }
  name = "{keyword}{tokens.next}"
  tokens.advance()
  if not tokens.eat_each([")", "=="]) { return none }
  size = try tokens.number()
  if tokens.eat_each(["{size}", ",", message(name, size), ")"]) and tokens.next == ";" {
    name
  } else {
    none
  }
}

fn message(name: Str, size: Int) -> Text { "\"onelayout: {name} should be {bytes(size)}\"" }
