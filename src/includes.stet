// What becomes of the input's #includes, none of which is followed.
import ./source { readable }

// These are C11's. They're safe to copy, since none of them changes how a struct is packed.
const standard_headers: [Str; 29] = [
  "<assert.h>", "<complex.h>", "<ctype.h>", "<errno.h>", "<fenv.h>", "<float.h>", "<inttypes.h>",
  "<iso646.h>", "<limits.h>", "<locale.h>", "<math.h>", "<setjmp.h>", "<signal.h>", "<stdalign.h>",
  "<stdarg.h>", "<stdatomic.h>", "<stdbool.h>", "<stddef.h>", "<stdint.h>", "<stdio.h>",
  "<stdlib.h>", "<stdnoreturn.h>", "<string.h>", "<tgmath.h>", "<threads.h>", "<time.h>",
  "<uchar.h>", "<wchar.h>", "<wctype.h>",
]

pub type Includes {
  pub readonly headers: List<Text>,   // Those that the revised declarations include, in order.
  pub readonly warnings: List<Text>,  // One for each #include that's dropped.
}

// Any repair may need the fixed-width integers.
pub fn Includes.new() -> Includes { Includes { headers: ["<stdint.h>"], warnings: [] } }

// The name is as it was written, with its brackets or quotes.
pub fn Includes.add(edit self, name: Str, place: Str) {
  if standard_headers.has(name) {
    @headers.push_unique(name)
  } else {
    @warnings.push(
      "{place}: warning: {readable(name)} isn't read, so any packing that it sets is ignored"
    )
  }
}
