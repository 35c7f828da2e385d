// Visits every number in a portable record, through its arrays and inner records, in offset order.
import ./numbers { Format }
import ./plan { Plan }
import ./records { Field }
import ./repair { Outcome }

// The path is written as in C, such as "corners[1].x".
pub data Leaf { path: Str, offset: Size, format: Format }

// A place in one of the nested records: which item of which field comes next.
data Cursor { record: Text, start: Size, path_size: Size, field: Size = 0, item: Size = 0 }

// This keeps its own stack, because the input chooses the depth.
pub fn each_leaf<E>(plan: Plan, outcome: Outcome, visit: fn(Leaf) fails E) {
  require outcome.revision.verdict.is_portable()

  var stack: List<Cursor> = [Cursor { record: outcome.record.name, start: 0, path_size: 0 }]
  var path = ""
  while stack.pop() is some(cursor) {
    revision = plan.outcome_of(cursor.record).revision
    field = revision.fields.get(cursor.field) else continue
    if field.is_padding or cursor.item == field.type.count {
      stack.push(Cursor { ..cursor, field: cursor.field + 1, item: 0 })
      continue
    }

    slot = revision.layouts[0].slots[cursor.field]
    offset = cursor.start + slot.offset + cursor.item * (slot.size / field.type.count)
    path.truncate(cursor.path_size)
    path.add("{field.name}{subscripts(field, cursor.item)}")
    stack.push(Cursor { ..cursor, item: cursor.item + 1 })
    match field.type.kind {
      :number(number) => visit(Leaf { path, offset, format: plan.machines[0].format(number) })
      :record(inner) => {
        path.add(".")
        stack.push(Cursor { record: inner, start: offset, path_size: path.size })
      }
      :address => panic("a portable record has no address")
    }
  }
}

// The last subscript changes fastest.
fn subscripts(field: Field, item: Size) -> Text {
  var text = "", stride: Int = field.type.count
  for length in field.type.dimensions {
    stride /= length.value
    text.add("[{item / stride % length.value}]")
  }

  text
}
