// Comments are kept byte for byte, in whatever encoding they have.
import ./examples { plan_of, printed, three_machines }

test "a record with a comment in Latin-1 stays unchanged" {
  degree: [u8; 1] = [0xb0]
  record = concat(["struct A \{ uint8_t heat; /* in ", degree, "C */ };\n"])
  expect printed(plan_of([record], three_machines), :declarations).ends_with(record)
}

type Comment = block([u8; 6]) | line([u8; 6])

// Leaves out only the bytes that could end the comment early.
fn Comment.written(self) -> List<u8> {
  match self {
    :block(inside) => concat(["/* <", inside.filter(byte => byte != '/'), "> */"])
    :line(inside) => concat(["// <", inside.filter(byte => byte is not '\r' | '\n'), ">"])
  }
}

test "every comment above, in or beside a struct is kept, byte for byte" (comments: [Comment; 7]) {
  // These make a record that's unchanged, marked, repaired and unportable.
  kind = each("uint8_t", "uint16_t", "long", "uintptr_t")
  code: [Str] = ["", "struct A", "\{ {kind}", "a,", "b;", "}", ";"]
  var declarations = List<u8>()
  for at, comment in comments {
    declarations.append(concat([code[at], comment.written(), "\n"]))
  }

  header = printed(plan_of([declarations], three_machines), :declarations)
  var rest = header[..]
  for comment in comments {
    written = comment.written()
    expect rest.contains(written)
    rest = rest.cut_bytes(written).1 else panic("it was just found")
  }

  expect printed(plan_of([header], three_machines), :declarations) == header
}
