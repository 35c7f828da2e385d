// A slow, plain model of the machines, written from the spec and README.md. It calls none of the
// program's code, and deals only in the text that the program reads and prints.

pub type Bytes = Int where 1 <= it <= 8
pub type Power = Int where 0 <= it <= 3

pub data Computer {
  is_big: Bool,
  has_signed_char: Bool,
  int: Bytes,
  long: Bytes,
  align: Power,
  align_for_8: Power,
  record_align: Power,
}

pub fn Computer.text(self, name: Str) -> Text {
  order = if @is_big { "big" } else { "little" }
  sign = if @has_signed_char { "signed" } else { "unsigned" }
  "machine {name} \{ order {order}; char {sign}; int {@int}; long {@long}; pointer 4; "
    + "align {1 << @align}; align {1 << @align_for_8} for 8; record align {1 << @record_align}; }\n"
}

// A struct is spelled as "struct S0", where the digit is its place in the list of structs.
pub data Member { spelling: Text, name: Text, count: Int }

pub fn Member.inner(self) -> Int? { (try @spelling.strip_prefix("struct S")).to_int() }

pub data Placed { offsets: List<Int>, sizes: List<Int>, size: Int, alignment: Int }

pub fn Computer.place(self, structs: [List<Member>], index: Int) -> Placed {
  var placed = Placed { offsets: [], sizes: [], size: 0, alignment: 1 << @record_align }
  for member in structs[index] {
    (size, alignment) = if member.inner() is some(inner) {
      nested = @place(structs, inner)
      (nested.size, nested.alignment)
    } else {
      (@width(member.spelling), @alignment(@width(member.spelling)))
    }

    while placed.size % alignment != 0 { placed.size += 1 }
    placed.offsets.push(placed.size)
    placed.sizes.push(size * member.count)
    placed.size += size * member.count
    placed.alignment = max(placed.alignment, alignment)
  }

  while placed.size % placed.alignment != 0 { placed.size += 1 }
  placed
}

pub fn Computer.width(self, spelling: Str) -> Int {
  match spelling {
    "char" | "uint8_t" | "int8_t" => 1
    "short" | "int16_t" | "uint16_t" => 2
    "int" => @int
    "unsigned long" => @long
    "int32_t" | "uint32_t" | "float" | "uintptr_t" => 4
    "long long" | "int64_t" | "uint64_t" | "double" => 8
    else => panic("the model doesn't know {spelling}")
  }
}

fn Computer.alignment(self, width: Int) -> Int {
  if width == 8 { return 1 << @align_for_8 }
  var alignment = 1 << @align
  while width % alignment != 0 { alignment /= 2 }
  alignment
}

// Returns the least and greatest values of an integer type.
pub fn Computer.range(self, spelling: Str) -> (i128, i128) {
  var values: i128 = 1
  for _ in 0..@width(spelling) { values *= 256 }
  is_signed = if spelling == "char" { @has_signed_char } else { not spelling.starts_with("u") }
  if is_signed { (-values / 2, values / 2 - 1) } else { (0, values - 1) }
}

// Returns the index of the first member in dispute, or the number of members if only the size is.
pub fn first_dispute(computers: [Computer], structs: [List<Member>], index: Int) -> Int? {
  layouts = computers.map(computer => computer.place(structs, index))
  for at, member in structs[index] {
    for i, layout in layouts {
      if layout.offsets[at] != layouts[0].offsets[at] { return at }
      if member.inner() is some(inner) {
        if first_dispute(computers, structs, inner) is not none { return at }
      } else if computers[i].range(member.spelling) != computers[0].range(member.spelling) {
        return at
      }
    }
  }

  if layouts.all(layout => layout.size == layouts[0].size) { none } else { structs[index].size }
}

pub fn has_address(structs: [List<Member>], index: Int) -> Bool {
  structs[index].any(member => {
    member.spelling == "uintptr_t"
      or (member.inner() is some(inner) and has_address(structs, inner))
  })
}

pub fn struct_text(members: [Member], index: Int) -> Text {
  lines = members.map(member => "  {member.spelling} {member.name}[{member.count}];\n")
  "struct S{index} \{\n{lines.join("")}};\n"
}

// Reads structs that are written as `struct_text` writes them, with any comments after the fields.
pub fn read_structs(text: Str) -> List<List<Member>> {
  var structs = List<List<Member>>()
  for line in text.lines() {
    if line.starts_with("struct") { structs.push([]) }
    if not line.starts_with("  ") { continue }
    (spelling, some(declarator)) = line.cut(';').0.trim().cut_last(' ') else panic("no name")
    (name, some(length)) = declarator.cut('[') else panic("no length")
    count = length.trim_suffix("]").to_int() else panic("a bad length")
    structs[structs.size - 1].push(Member { spelling, name, count })
  }

  structs
}
