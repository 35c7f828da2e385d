// Record declarations, which mean nothing in bytes until a machine lays them out.
import ./numbers { Number }

pub type Count = Size where it >= 1

pub type Kind = number(Number) | address | record(Text)

pub data Field {
  name: Text,
  kind: Kind,
  spelling: Text,         // The type as it's written, without its qualifiers.
  qualifiers: Text = "",  // Such as "const ".
  dimensions: List<Count> = [],
  count: Count = 1,          // The product of the dimensions.
  is_padding: Bool = false,  // True only for padding that a repair has just inserted.
}

pub data Record { name: Text, fields: List<Field> }

// Returns the name with its dimensions, such as "grid[2][3]".
pub fn Field.declarator(self) -> Text {
  var text = copy @name
  for length in @dimensions { text.add("[{length}]") }
  text
}
