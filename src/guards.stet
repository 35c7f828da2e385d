// What keeps a header from being included twice.
import ./source { Origin }

pub type Guard = pragma_once | named(Text)

// The prefix keeps the old header from hiding the new one.
pub fn new_guard_name(name: Str) -> Text { "ONELAYOUT_{name.trim_prefix("ONELAYOUT_")}" }

// How far a file has got, as to an #ifndef around all of it.
pub type Enclosure = untouched | unguarded | open(Origin) | closed

// A machine isn't C, so it can be outside the guard, as it is when files are piped in together.
pub fn Enclosure.after(self, keyword: Str, origin: Origin) -> Enclosure {
  match (self, keyword) {
    (_, "machine" | "#pragma") => self
    (:untouched, "#ifndef") => :open(origin)
    (:open(_), "#endif") => :closed
    (:untouched | :unguarded, "#endif") => fail origin.mistake("this #endif has no #ifndef")
    (_, "#ifndef") | (:closed, _) => fail origin.mistake("a guard has to be around a whole file")
    (:untouched, _) => :unguarded
    else => self
  }
}

pub fn Enclosure.check_end(self) {
  if self is :open(start) { fail start.mistake("this #ifndef has no #endif") }
}
