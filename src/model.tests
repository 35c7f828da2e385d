// A slow, plain model of the machines, written from the spec and README.md. It calls none of the
// program's code, and deals only in the text that the program reads and prints.

pub type Bytes = Int where 1 <= it <= 8
pub type FloatBytes = Int where it == 4 or it == 8
pub type Power = Int where 0 <= it <= 4

// The alignments are given as powers of two. A rule that's none is left out of the text.
pub data Computer {
  is_big: Bool,
  has_signed_char: Bool,
  short: Bytes?,
  int: Bytes,
  long: Bytes,
  long_long: Bytes?,
  double: FloatBytes?,
  has_smallest_enums: Bool?,
  pointer: Bytes,
  align: Power,
  align_for: [Power?; 8],  // The exceptions, for numbers of 1 to 8 bytes.
  record_align: Power?,
}

pub fn Computer.text(self, name: Str) -> Text {
  order = if @is_big { "big" } else { "little" }
  sign = if @has_signed_char { "signed" } else { "unsigned" }
  var rules = "order {order}; char {sign}; int {@int}; long {@long}; pointer {@pointer};"
  rules.add(" align {1 << @align};")
  if @short is some(width) { rules.add(" short {width};") }
  if @long_long is some(width) { rules.add(" long long {width};") }
  if @double is some(width) { rules.add(" double {width};") }
  if @has_smallest_enums is some(has) {
    rules.add(if has { " enum smallest;" } else { " enum int;" })
  }

  if @record_align is some(power) { rules.add(" record align {1 << power};") }
  for at, exception in @align_for {
    if exception is not none { rules.add(" align {@alignment(at + 1)} for {at + 1};") }
  }

  "machine {name} \{ {rules} }\n"
}

// A struct is spelled as "struct S0", where the digit is its place in the list of structs.
pub data Member { spelling: Text, name: Text, lengths: List<Int> }

pub fn Member.count(self) -> Int {
  var count = 1
  for length in @lengths { count *= length }
  count
}

pub fn Member.declarator(self) -> Text { @name + @lengths.map(length => "[{length}]").join("") }

pub fn Member.is_padding(self) -> Bool { @name.starts_with("_pad") }

pub fn Member.is_address(self) -> Bool { @spelling is "uintptr_t" | "char *" }

pub fn Member.is_float(self) -> Bool { @spelling is "float" | "double" }

// An enum is spelled as "enum U3" or "enum I3". Its one member is the largest int of that many
// bytes, and is negated in an I.
fn enum_bytes(spelling: Str) -> Int? { (try spelling.strip_prefix("enum "))[1..].to_int() }

pub fn enums_text(structs: [List<Member>]) -> Text {
  var lines = Set<Text>()
  for member in structs.flat_map(members => members) {
    bytes = enum_bytes(member.spelling) else continue
    tag = member.spelling.trim_prefix("enum ")
    sign = if tag.starts_with("I") { "-" } else { "" }
    lines.add("enum {tag} \{ IN_{tag} = {sign}{(i128(1) << (8 * bytes - 1)) - 1} };\n")
  }

  lines.keys().join("")
}

pub fn Member.inner(self) -> Int? { (try @spelling.strip_prefix("struct S")).to_int() }

pub data Placed { offsets: List<Int>, sizes: List<Int>, size: Int, alignment: Int }

pub fn Computer.place(self, structs: [List<Member>], index: Int) -> Placed {
  var placed = Placed { offsets: [], sizes: [], size: 0, alignment: 1 << (@record_align else 0) }
  for member in structs[index] {
    (size, alignment) = if member.inner() is some(inner) {
      nested = @place(structs, inner)
      (nested.size, nested.alignment)
    } else {
      (@width(member.spelling), @alignment(@width(member.spelling)))
    }

    while placed.size % alignment != 0 { placed.size += 1 }
    placed.offsets.push(placed.size)
    placed.sizes.push(size * member.count())
    placed.size += size * member.count()
    placed.alignment = max(placed.alignment, alignment)
  }

  while placed.size % placed.alignment != 0 { placed.size += 1 }
  placed
}

pub fn Computer.width(self, spelling: Str) -> Int {
  if enum_bytes(spelling) is some(bytes) {
    if @has_smallest_enums != true { return @int }
    return [1, 2, 4, 8].first_where(width => width >= bytes) else panic("no int is wider")
  }

  match spelling.trim_prefix("unsigned ") {
    "char" | "signed char" | "uint8_t" | "int8_t" => 1
    "int16_t" | "uint16_t" => 2
    "int32_t" | "uint32_t" | "float" => 4
    "int64_t" | "uint64_t" => 8
    "short" => @short else 2
    "int" => @int
    "long" => @long
    "long long" => @long_long else 8
    "double" => @double else 8
    "uintptr_t" | "char *" => @pointer
    else => panic("the model doesn't know {spelling}")
  }
}

fn Computer.alignment(self, width: Int) -> Int {
  var alignment = 1 << (@align_for[width - 1] else @align)
  while width % alignment != 0 { alignment /= 2 }
  alignment
}

// Returns the least and greatest values of an integer type.
pub fn Computer.range(self, spelling: Str) -> (i128, i128) {
  var values: i128 = 1
  for _ in 0..@width(spelling) { values *= 256 }
  is_signed = if spelling == "char" {
    @has_signed_char
  } else {
    not (spelling.starts_with("u") or spelling.starts_with("enum U"))
  }

  if is_signed { (-values / 2, values / 2 - 1) } else { (0, values - 1) }
}

// Returns the index of the first member in dispute, or the number of members if only the size is.
pub fn first_dispute(computers: [Computer], structs: [List<Member>], index: Int) -> Int? {
  layouts = computers.map(computer => computer.place(structs, index))
  for at, member in structs[index] {
    for i, layout in layouts {
      if layout.offsets[at] != layouts[0].offsets[at] { return at }
      if member.inner() is some(inner) {
        if first_dispute(computers, structs, inner) is not none { return at }
      } else if computers[i].range(member.spelling) != computers[0].range(member.spelling) {
        return at
      }
    }
  }

  if layouts.all(layout => layout.size == layouts[0].size) { none } else { structs[index].size }
}

pub fn has_address(structs: [List<Member>], index: Int) -> Bool {
  structs[index].any(member => {
    member.is_address() or (member.inner() is some(inner) and has_address(structs, inner))
  })
}

// The structs as they should be printed, and whether each is portable.
pub data Repair { structs: List<List<Member>> = [], is_portable: List<Bool> = [] }

pub fn repair(computers: [Computer], structs: [List<Member>]) -> Repair {
  var done = Repair {}
  for index, members in structs {
    var trial = done.structs + [members]
    is_blocked = members.any(member => done.obstacle(computers, member) is not none)
    if not is_blocked and first_dispute(computers, trial, index) is not none {
      trial[index] = rewritten(computers, done.structs, members)
    }

    is_portable = not is_blocked and computers.all(computer => {
      computer.place(trial, index).size < i128(1) << (8 * computer.pointer)
    })

    done.structs.push(if is_portable { trial[index] } else { members })
    done.is_portable.push(is_portable)
  }

  done
}

// Returns what the findings say of a member that makes its struct unportable.
pub fn Repair.obstacle(self, computers: [Computer], member: Member) -> Text? {
  if member.is_address() {
    return "{member.name} is a raw address: send an index or an offset instead"
  }

  if member.inner() is some(inner) and not @is_portable[inner] {
    return "{member.name} is a {member.spelling}, which is unportable"
  }

  if member.spelling != "double" { return none }
  short = List.filled_by(computers.size, at => at).filter(at => computers[at].width("double") == 4)
  if short.is_empty() or short.size == computers.size { return none }
  names = short.map(at => "m{at}").join(", ")
  "{member.name} is a double, which is only 4 bytes on {names}: declare it float if that's precise enough"
}

// Adds a byte of padding at a time, for as long as any computer would leave a gap.
fn rewritten(computers: [Computer], earlier: [List<Member>], members: [Member]) -> List<Member> {
  var done = List<Member>()
  for member in members {
    var widened = Member { ..member, spelling: narrowest(computers, member) }
    if member.spelling.starts_with("enum") and is_alike(computers, member, widened) {
      widened = member
    }

    while computers.any(computer => computer.gaps(earlier, done + [widened]).0 > 0) {
      add_padding(edit done)
    }

    done.push(widened)
  }

  while computers.any(computer => computer.gaps(earlier, done).1 > 0) { add_padding(edit done) }
  done
}

// Whether two members' types have the same width and sign on each computer.
pub fn is_alike(computers: [Computer], a: Member, b: Member) -> Bool {
  a.spelling == b.spelling
    or computers.all(computer => computer.range(a.spelling) == computer.range(b.spelling))
}

// Returns the number of unused bytes before the last member, and after it.
fn Computer.gaps(self, earlier: [List<Member>], members: [Member]) -> (Int, Int) {
  var structs = copy earlier
  structs.push(copy members)
  placed = @place(structs, earlier.size)
  last = members.size - 1
  end = placed.offsets[last] + placed.sizes[last]
  (end - placed.sizes.sum(), placed.size - end)
}

fn add_padding(edit members: List<Member>) {
  if members[members.size - 1].is_padding() {
    members[members.size - 1].lengths[0] += 1
  } else {
    name = "_pad{members.count(member => member.is_padding())}"
    members.push(Member { spelling: "uint8_t", name, lengths: [1] })
  }
}

fn narrowest(computers: [Computer], member: Member) -> Text {
  if member.inner() is not none or member.is_float() { return member.spelling }
  ranges = computers.map(computer => computer.range(member.spelling))
  if member.spelling == "char" and ranges.all(range => range == ranges[0]) { return "char" }
  for bits in [8, 16, 32, 64] {
    for spelling in ["uint{bits}_t", "int{bits}_t"] {
      (low, high) = computers[0].range(spelling)
      if ranges.all(range => low <= range.0 and range.1 <= high) { return spelling }
    }
  }

  panic("no type holds every {member.spelling}")
}

pub fn struct_text(members: [Member], index: Int) -> Text {
  lines = members.map(member => "  {member.spelling} {member.declarator()};\n")
  "struct S{index} \{\n{lines.join("")}};\n"
}

// Reads structs that are written as `struct_text` writes them, with any comments after the fields.
pub fn read_structs(text: Str) -> List<List<Member>> {
  var structs = List<List<Member>>()
  for line in text.lines() {
    if line.starts_with("struct") { structs.push([]) }
    if not line.starts_with("  ") { continue }
    (spelling, some(declarator)) = line.cut(';').0.trim().cut_last(' ') else panic("no name")
    parts = declarator.split('[').list()
    lengths = parts[1..].map(part => part.trim_suffix("]").to_int() else panic("a bad length"))
    structs[structs.size - 1].push(Member { spelling, name: parts[0], lengths })
  }

  structs
}

// Puts a line under each portable struct in a header, with the size that it has on this computer.
pub fn Computer.with_assertions(self, header: Str, done: Repair) -> Text {
  var text = "", index = 0
  for line in header.lines() {
    text.add("{line}\n")
    if line != "};" { continue }
    if done.is_portable[index] {
      size = @place(done.structs, index).size
      message = "onelayout: struct S{index} should be {size} byte{if size == 1 { "" } else { "s" }}"
      text.add("_Static_assert(sizeof(struct S{index}) == {size}, \"{message}\");\n")
    }

    index += 1
  }

  text
}
