// Plays the part of the user in rule 6: stores a sample's values on a model computer, and swaps
// just what the printed header says to. Like the model, it calls none of the program's code.
import ./model { Computer, Member }

// One number in a struct.
pub data Cell { path: Text, spelling: Text, offset: Int, width: Int }

pub fn cells(computer: Computer, structs: [List<Member>], index: Int) -> List<Cell> {
  placed = computer.place(structs, index)
  var found = List<Cell>()
  for at, member in structs[index] {
    if member.is_padding() { continue }
    width = placed.sizes[at] / member.count()
    for item, path in item_paths(member) {
      offset = placed.offsets[at] + item * width
      inner = member.inner() else {
        found.push(Cell { path, spelling: member.spelling, offset, width })
        continue
      }

      for cell in cells(computer, structs, inner) {
        found.push(Cell { ..cell, path: "{path}.{cell.path}", offset: offset + cell.offset })
      }
    }
  }

  found
}

fn item_paths(member: Member) -> List<Text> {
  var paths: List<Text> = [member.name]
  for length in member.lengths {
    paths = paths.flat_map(path => List.filled_by(length, item => "{path}[{item}]"))
  }

  paths
}

// Returns the struct's bytes once each cell has been given its value, with zeros for padding.
pub fn stored(computer: Computer, size: Int, cells: [Cell], values: [Text]) -> List<u8> {
  var memory = List.filled(size, u8(0))
  for at, cell in cells {
    bits = bits_of(computer, cell.spelling, values[at])
    for place in 0..cell.width {
      position = if computer.is_big { cell.width - 1 - place } else { place }
      memory[cell.offset + position] = u8.wrap(bits >> (8 * place))
    }
  }

  memory
}

fn bits_of(computer: Computer, spelling: Str, value: Str) -> u64 {
  if spelling is "float" | "double" {
    if computer.width(spelling) == 4 { return (value.to_f32() else panic("not a float")).bits() }
    return (value.to_float() else panic("not a double")).bits()
  }

  magnitude = i128(value.trim_prefix("-").to_u64() else panic("not an integer"))
  number = if value.starts_with("-") { -magnitude } else { magnitude }
  (low, high) = computer.range(spelling)
  if not (low <= number <= high) { panic("{value} doesn't fit in a {spelling}") }
  u64.wrap(number)
}

// Returns what the header tells one machine to do to each member of each struct, or "" for nothing.
pub fn read_marks(header: Str, machine: Str) -> List<List<Text>> {
  var marks = List<List<Text>>()
  for line in header.lines() {
    if line.starts_with("struct") { marks.push([]) }
    if not line.starts_with("  ") { continue }
    (action, names) =
      (line.cut_text("/* onelayout: ").1 else "").trim_suffix(" */").cut_text(" on ")
    marks[marks.size - 1].push(if is_listed(machine, names else "") { action } else { "" })
  }

  marks
}

fn is_listed(machine: Str, names: Str) -> Bool { names.split_text(", ").has(machine) }

// Does to a struct's bytes exactly what its marks say.
pub fn follow_marks(
  computer: Computer,
  structs: [List<Member>],
  marks: [List<Text>],
  index: Int,
  edit memory: [u8],
) {
  placed = computer.place(structs, index)
  for at, member in structs[index] {
    mark = marks[index][at]
    pieces = if mark == "swap" { 1 } else { member.count() }
    width = placed.sizes[at] / pieces
    for piece in 0..pieces {
      start = placed.offsets[at] + piece * width
      match (mark[..], member.inner()) {
        ("", _) => {}
        ("swap" | "swap each", none) => memory[start..start + width].reverse()
        ("swap its marked fields", some(inner)) =>
          follow_marks(computer, structs, marks, inner, edit memory[start..start + width])
        else => panic("'{mark}' makes no sense for {member.spelling}")
      }
    }
  }
}

// One struct's sample, as it's printed. Each dump comes with the line above it.
pub data Sample { paths: List<Text>, values: List<Text>, dumps: List<(Text, List<u8>)> }

pub fn read_sample(text: Str) -> Sample {
  var sample = Sample { paths: [], values: [], dumps: [] }
  for line in text.lines()[1..] {
    if line.trim().cut_text(" = ") is (path, some(value)) {
      sample.paths.push(path)
      sample.values.push(value)
    } else if line.ends_with(":") {
      sample.dumps.push((line.trim().trim_suffix(":"), []))
    } else {
      edit dump = sample.dumps[sample.dumps.size - 1].1
      words = line.words().list()
      if words[0] != "{dump.size}" { panic("a line of bytes has the wrong offset") }
      for word in words[1..] {
        dump.push(u8(word.parse_digits(16) else panic("not a byte")))
      }
    }
  }

  sample
}

pub fn Sample.on_wire(self) -> List<u8> {
  (@dumps.first_where(dump => dump.0.starts_with("on the wire")) else panic("no wire")).1
}

// Returns every dump that's said to be this machine's.
pub fn Sample.on(self, machine: Str) -> List<List<u8>> {
  @dumps.filter_map(((label, bytes)) => {
    names = label.trim_prefix("on the wire, and ").trim_prefix("on ")
    if names == "every machine" or is_listed(machine, names) { copy bytes } else { none }
  })
}
