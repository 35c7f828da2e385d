// What becomes of the input's #includes, none of which is followed.
import ./source { readable }

// These are C11's. They're safe to copy, since none of them changes how a struct is packed.
const standard_headers: [Str; 29] = [
  "<assert.h>", "<complex.h>", "<ctype.h>", "<errno.h>", "<fenv.h>", "<float.h>", "<inttypes.h>",
  "<iso646.h>", "<limits.h>", "<locale.h>", "<math.h>", "<setjmp.h>", "<signal.h>", "<stdalign.h>",
  "<stdarg.h>", "<stdatomic.h>", "<stdbool.h>", "<stddef.h>", "<stdint.h>", "<stdio.h>",
  "<stdlib.h>", "<stdnoreturn.h>", "<string.h>", "<tgmath.h>", "<threads.h>", "<time.h>",
  "<uchar.h>", "<wchar.h>", "<wctype.h>",
]

pub type Includes {
  // The standard headers, each with the number of passages before its first #include.
  headers: Map<Text, Size> = Map(),
  pub readonly warnings: List<Text> = [],  // One for each #include that's dropped.
}

pub fn Includes.new() -> Includes { Includes {} }

// Returns the headers that the new one includes, each with the number of passages before it. Any
// repair may need <stdint.h>, which goes just before the first of the others.
pub fn Includes.copied(self) -> Map<Text, Size> {
  var copied = Map<Text, Size>()
  copied["<stdint.h>"] = @headers.values().first() else 0
  for name, position in @headers {
    if not copied.has(name) { copied[name] = position }
  }

  copied
}

// The name is as it was written, with its brackets or quotes.
pub fn Includes.add(edit self, name: Str, passage_count: Size, place: Str) {
  if standard_headers.has(name) {
    if not @headers.has(name) { @headers[name] = passage_count }
  } else {
    @warnings.push(
      "{place}: warning: {readable(name)} isn't read, so any packing that it sets is ignored"
    )
  }
}

// Returns the structs that C11 has the copied headers declare.
pub fn Includes.known_tags(self) -> List<Text> {
  @headers.keys().flat_map(header => tags_in(header))
}

fn tags_in(header: Str) -> List<Text> {
  match header {
    "<locale.h>" => ["struct lconv"]
    "<threads.h>" | "<time.h>" => ["struct timespec", "struct tm"]
    "<wchar.h>" => ["struct tm"]
    else => []
  }
}
