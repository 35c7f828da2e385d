// One input file, and the mistakes that can be found in it.
import scan

// An old machine's comments may be in any encoding, and have to be written out as they came. So
// `text` has one character for each byte of the file, and `original_bytes` turns a piece of it
// back.
pub type Source { name: Text, pub readonly text: Text }

pub fn Source.new(name: Str, contents: [u8]) -> Source {
  Source { name, text: Text.from_latin1(contents.strip_prefix("\u{feff}") else contents) }
}

pub fn original_bytes(text: Str) -> List<u8> {
  var bytes = List<u8>()
  for character in text.chars { bytes.push(u8(Int(character))) }
  bytes
}

// A line may end in LF, CR LF or just CR.
pub fn with_line_feeds(text: Str) -> Text { text.replace("\r\n", "\n").replace("\r", "\n") }

// Messages are in UTF-8, and take the file to be so too.
pub fn readable(text: Str) -> Text { original_bytes(text).utf8_lossy() }

// Returns the character that begins at `offset`, for a message.
pub fn Source.character_at(self, offset: Size) -> Char? { readable(@text[offset..]).chars.first() }

// A place in the input: the index of a source, and an offset there.
pub data Origin { source: Size, offset: Size }

// A mistake in the input. It has no origin if no one place is to blame.
pub data Mistake { origin: Origin? = none, message: Text }

pub fn Origin.mistake(self, message: Str) -> Mistake { Mistake { origin: self, message } }

// Returns the message, after its file, line and column.
pub fn Mistake.with_place(self, sources: [Source]) -> Text {
  origin = @origin else return @message
  var places = Places.new(sources[origin.source])
  "{places.at(origin.offset)}: {@message}"
}

// Finds places in a source, from first to last. It counts on from the previous one, since a file
// may have a warning on every line.
pub type Places { source: read Source, offset: Size = 0, line: Int = 1, column: Int = 1 }

pub fn Places.new(source: Source) -> Places { Places { source } }

// Returns the place of the token that begins at `offset`, such as "wire.h:3:1".
pub fn Places.at(edit self, offset: Size) -> Text {
  require offset >= @offset

  passed = with_line_feeds(readable(@source.text[@offset..offset]))
  end = scan.position(passed, passed.size)
  @column = if end.line == 1 { @column + end.column - 1 } else { end.column }
  @line += end.line - 1
  @offset = offset
  "{@source.name}:{@line}:{@column}"
}
