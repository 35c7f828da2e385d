// What becomes of the input's #includes, none of which is followed.
import ./header { Id, TopLine }
import ./source { Origin, Places, Source, readable }

// These are C11's. They're safe to copy, since none of them changes how a struct is packed.
const standard_headers: [Str; 29] = [
  "<assert.h>", "<complex.h>", "<ctype.h>", "<errno.h>", "<fenv.h>", "<float.h>", "<inttypes.h>",
  "<iso646.h>", "<limits.h>", "<locale.h>", "<math.h>", "<setjmp.h>", "<signal.h>", "<stdalign.h>",
  "<stdarg.h>", "<stdatomic.h>", "<stdbool.h>", "<stddef.h>", "<stdint.h>", "<stdio.h>",
  "<stdlib.h>", "<stdnoreturn.h>", "<string.h>", "<tgmath.h>", "<threads.h>", "<time.h>",
  "<uchar.h>", "<wchar.h>", "<wctype.h>",
]

// Any repair may need this one.
const stdint = "<stdint.h>"

// The name is as it was written, with its brackets or quotes.
data Dropped { name: Text, origin: Origin }

pub type Includes {
  top: Set<TopLine> = Set(),        // All up to the last #include that's been copied.
  waiting_macros: List<Size> = [],  // Those since then, which the next one would bring to the top.
  dropped: List<Dropped> = [],
}

pub fn Includes.new() -> Includes { Includes {} }

pub fn Includes.add(edit self, take name: Text, origin: Origin) {
  if not standard_headers.has(name) {
    @dropped.push(Dropped { name, origin })
  } else if not @top.has(:include(name)) {
    for index in replace(edit @waiting_macros, []) { @top.put(:macro(index)) }
    @top.put(:include(stdint))
    @top.put(:include(name))
  }
}

// A macro may set a later header up, as NDEBUG does, and so keeps its place above it.
pub fn Includes.add_macro(edit self, index: Size) { @waiting_macros.push(index) }

pub fn Includes.top_lines(self) -> List<TopLine> {
  if @top.is_empty() { [:include(stdint)] } else { @top.keys() }
}

pub fn Includes.is_at_top(self, id: Id) -> Bool {
  id is :passage(index) and @top.has(:macro(index))
}

// Returns a warning for each #include that's dropped.
pub fn Includes.warnings(self, sources: [Source]) -> List<Text> {
  var warnings = List<Text>()
  for in_one_file in @dropped.chunks_by(include => include.origin.source) {
    var places = Places.new(sources[in_one_file[0].origin.source])
    for include in in_one_file {
      (place, name) = (places.at(include.origin.offset), readable(include.name))
      warnings.push("{place}: warning: {name} isn't read, so any packing that it sets is ignored")
    }
  }

  warnings
}

// Returns the structs that C11 has the copied headers declare.
pub fn Includes.known_tags(self) -> List<Text> {
  standard_headers.filter(name => @top.has(:include(name))).flat_map(name => tags_in(name))
}

fn tags_in(header: Str) -> List<Text> {
  match header {
    "<locale.h>" => ["struct lconv"]
    "<threads.h>" | "<time.h>" => ["struct timespec", "struct tm"]
    "<wchar.h>" => ["struct tm"]
    else => []
  }
}
