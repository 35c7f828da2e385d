// All that goes into the new header, apart from the records themselves.
import ./guards { Guard }

// Stands for one declaration: a record by its name, or any other by its place among the passages.
pub type Id = record(Text) | passage(Size)

// A declaration that's copied as it was written. These are pieces of a Source's text.
pub data Passage {
  heading: List<Text>,  // The comments above it.
  text: Text,
  beside: List<Text> = [],  // The comments after it, on the same line.
  is_macro: Bool = false,
}

// A line among the #includes. A macro is given by its place among the passages.
pub type TopLine = include(Text) | macro(Size)

pub data Header {
  guard: Guard?,
  top: List<TopLine>,
  body: List<Id>,  // The other declarations, each after those that it needs.
  passages: List<Passage>,
  macros: Set<Text>,  // The names of those that it copies.
}
