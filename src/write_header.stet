// Writes the revised declarations, as a C header that this command can read again.
import ./assertions { asserted_size, assertion }
import ./findings { wire_summary }
import ./header { Passage }
import ./marks { mark }
import ./plan { Plan }
import ./records { Field, Record, qualifier_prefix }
import ./repair { Outcome }
import ./source { original_bytes }

pub fn write_header<E>(plan: Plan, asserts: Bool, add: fn([u8]) fails E) {
  add(preamble(plan))
  var follows_macro = false
  for id in plan.header.body {
    is_macro = id is :passage(at) and plan.header.passages[at].is_macro
    if not (follows_macro and is_macro) { add("\n") }
    follows_macro = is_macro
    match id {
      :record(name) => {
        outcome = plan.outcome_of(name)
        add(declaration(plan, outcome))
        if asserts { add(size_check(plan, outcome)) }
      }
      :passage(index) => add(copied(plan.header.passages[index]))
    }
  }

  if plan.header.guard is some(:named(_)) { add("\n#endif\n") }
}

// This, `copied` and `declaration` return bytes, since comments keep whatever encoding they had.
fn preamble(plan: Plan) -> List<u8> {
  guard: Text = match plan.header.guard {
    some(:pragma_once) => "#pragma once\n"
    some(:named(name)) => "#ifndef {name}\n#define {name}\n"
    none => ""
  }

  var bytes = original_bytes("{mark(wire_summary(plan))}\n{guard}")
  for line in plan.header.top {
    match line {
      :include(name) => bytes.extend("#include {name}\n")
      :macro(index) => bytes.append(copied(plan.header.passages[index]))
    }
  }

  bytes
}

fn copied(passage: Passage) -> List<u8> {
  original_bytes("{lines(passage.heading, indent: "")}{passage.text}{trailing(passage.beside)}\n")
}

fn declaration(plan: Plan, outcome: Outcome) -> List<u8> {
  record = outcome.record
  var text = lines(record.heading, indent: "")
  match outcome.revision.verdict {
    :repaired => text.add(rewritten(plan, record, outcome.revision.fields))
    :kept => text.add(as_written(record, field => swap_mark(plan, field)))
    :unportable(_) | :outgrows(_) => {
      text.add("{mark("UNPORTABLE, so it's left as it was")}\n")
      text.add(as_written(record, _ => ""))
    }
  }

  original_bytes(text + trailing(record.ending.beside) + "\n")
}

// Returns the line that --assert puts under a record, if there is one.
fn size_check(plan: Plan, outcome: Outcome) -> Text {
  size = asserted_size(outcome) else return ""

  // Such a macro could make the assertion false.
  if plan.header.macros.has("sizeof") { return "{mark("no assertion, since sizeof is a macro")}\n" }
  "{assertion(outcome.record.name, size)}\n"
}

// Returns the record's own text, with whatever `suffix` adds after each field.
fn as_written(record: Record, suffix: fn(Field) -> Text) -> Text {
  var text = ""
  for field in record.fields { text.add("{field.wording.text}{suffix(field)}") }
  text + record.ending.text
}

fn rewritten(plan: Plan, record: Record, fields: [Field]) -> Text {
  var text = "{record.typedef?.opening else record.name} \{\n"
  for field in fields {
    text.add(lines(field.wording.above, indent: "  "))
    qualifiers = qualifier_prefix(field.own_qualifiers())
    text.add("  {qualifiers}{field.spelling} {field.worded_declarator()};")
    text.add("{swap_mark(plan, field)}{trailing(field.wording.beside)}\n")
  }

  text.add(lines(record.ending.above, indent: "  "))
  text + if record.typedef is some(typedef) { "} {typedef.closing};" } else { "};" }
}

fn swap_mark(plan: Plan, field: Field) -> Text {
  if not plan.is_swapped_anywhere(field) { return "" }
  "  " + mark("{swap_action(field)} on {plan.swappers()}")
}

pub fn swap_action(field: Field) -> Text {
  if field.type.kind is :record(_) { return "swap its marked fields" }
  if field.type.count > 1 { "swap each" } else { "swap" }
}

fn lines(comments: [Text], indent: Str) -> Text {
  comments.map(comment => "{indent}{comment}\n").join("")
}

fn trailing(comments: [Text]) -> Text { comments.map(comment => "  {comment}").join("") }
