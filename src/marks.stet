// The comments that the command writes in its header. They're dropped when they're read back, since
// they may be out of date, and only the wire's order is taken from them.
import ./machine { ByteOrder }
import ./source { Origin }

const mark_start = "/* onelayout: "

pub fn mark(message: Str) -> Text { "{mark_start}{message} */" }

pub fn is_mark(comment: Str) -> Bool { comment.starts_with(mark_start) }

// A header's first mark begins so. Other words would lose the order of the headers that are in use.
pub table wire_statement(order: ByteOrder) -> Str {
  :little => "Records travel little-endian"
  :big    => "Records travel big-endian"
}

// Returns the byte order that a comment gives, if it's such a mark.
pub fn wire_in(comment: Str) -> ByteOrder? {
  message = try comment.strip_prefix(mark_start)
  ByteOrder.all.first_where(order => message.starts_with(wire_statement(order)))
}

// What a header that's read back says of the wire, and where.
pub data StatedWire { order: ByteOrder, origin: Origin }
