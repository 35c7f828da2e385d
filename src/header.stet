// All that goes into the new header, apart from the records themselves.
import ./includes { Includes }
import ./guards

// Stands for one declaration: a record by its name, or any other by its place among the passages.
pub type Id = record(Text) | passage(Size)

// A declaration that's copied as it was written. These are pieces of a Source's text.
pub data Passage {
  heading: List<Text>,  // The comments above it.
  text: Text,
  beside: List<Text> = [],  // The comments after it, on the same line.
  is_macro: Bool = false,
}

pub data Header {
  guard: guards.Guard? = none,
  includes: Includes,
  passages: List<Passage> = [],
  macros: Set<Text> = Set(),
  order: List<Id> = [],  // Each declaration comes after those that it needs.
}

pub fn Header.is_macro(self, id: Id) -> Bool { id is :passage(index) and @passages[index].is_macro }
