// Record declarations, which mean nothing in bytes until a machine lays them out. What most
// of them lack is Frozen, so that it takes up only a pointer's room.
import ./numbers { Number }

pub type Count = Size where it >= 1

// An array's length. It has a wording only if it wasn't written as a plain number.
pub data Length { value: Count, wording: Frozen<Text>? = none }

pub type Kind = number(Number) | address | record(Text)

pub type Qualifier = const | volatile | restrict

// Returns them as they stand before a type, such as "const volatile ".
pub fn qualifier_prefix(qualifiers: [Qualifier]) -> Text {
  var prefix = ""
  for qualifier in qualifiers { prefix.add("{qualifier.name} ") }
  prefix
}

// What a field's or a typedef's type comes to, with every typedef in it followed.
pub data Type {
  kind: Kind,
  qualifiers: List<Qualifier> = [],  // Its own, and then any others from its typedef.
  dimensions: List<Length> = [],     // Its own, and then any from its typedef.
  count: Count = 1,                  // The product of the dimensions.
}

// How a field, or the end of a record, was written. These are pieces of a Source's text.
pub data Wording {
  text: Text = "",  // All since the previous field or the record's start, through the ',' or ';'.
  above: List<Text> = [],  // The comments before that ',' or ';'.
  beside: List<Text> = [],  // The comments after it, on the same line.
}

// Marks a field whose type is spelled by a typedef's or an enum's name. It counts the qualifiers
// and dimensions that the field adds to that name's.
pub data Alias { own_qualifiers: Size, own_dimensions: Size }

pub data Field {
  name: Text,
  type: Type,
  spelling: Text,  // The type as it's written, without its qualifiers.
  alias: Frozen<Alias>? = none,
  is_padding: Bool = false,  // True only for padding that a repair has just inserted.
  wording: Wording = Wording {},
}

// What stands on each side of a struct's braces in a typedef, such as "typedef struct" and "Point".
pub data Typedef { opening: Text, closing: Text }

pub data Record {
  name: Text,  // Its type as C spells it, such as "struct Point", or "Point" if it has no tag.
  is_named: Bool = true,  // False if `name` only stands for a pointer to it, or an array of it.
  fields: List<Field>,
  heading: List<Text> = [],  // The comments above it.
  typedef: Frozen<Typedef>? = none,
  ending: Wording = Wording {},
}

// Returns the name with its dimensions' values, such as "grid[2][3]".
pub fn Field.declarator(self) -> Text {
  var text = copy @name
  for length in @own_dimensions() { text.add("[{length.value}]") }
  text
}

// The same as the header has it, such as "grid[ROWS][3]".
pub fn Field.worded_declarator(self) -> Text {
  var text = copy @name
  for length in @own_dimensions() {
    text.add(if length.wording is some(wording) { "[{wording[..]}]" } else { "[{length.value}]" })
  }

  text
}

fn Field.own_dimensions(self) -> [Length] {
  @type.dimensions[..@alias?.own_dimensions else @type.dimensions.size]
}

// Returns those that are written before its spelling.
pub fn Field.own_qualifiers(self) -> [Qualifier] {
  @type.qualifiers[..@alias?.own_qualifiers else @type.qualifiers.size]
}
