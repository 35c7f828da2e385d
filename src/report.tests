// Compares the printed report with the plain models, on generated machines and structs.
import ./examples { plan_of, printed }
import ./machine { ByteOrder }
import ./model {
  Bytes, Computer, FloatBytes, Member, Placed, enums_text, first_dispute, has_address, is_alike,
  read_structs, repair, struct_text,
}
import ./wire_model { cells, follow_marks, read_marks, read_sample, stored }

table Choice      | spelling: Str {
  char            | "char"
  byte            | "uint8_t"
  signed_char     | "signed char"
  unsigned_char   | "unsigned char"
  short           | "short"
  unsigned_short  | "unsigned short"
  int             | "int"
  unsigned_int    | "unsigned int"
  long            | "long"
  unsigned_long   | "unsigned long"
  widest          | "long long"
  unsigned_widest | "unsigned long long"
  fixed16         | "uint16_t"
  fixed32         | "int32_t"
  fixed64         | "int64_t"
  float           | "float"
  double          | "double"
  pointer         | "char *"
}

// `inner` is one of the structs before this one.
type Pick = plain(Choice) | inner(Earlier) | enumerated(Bool, Bytes)
type Earlier = Int where 0 <= it <= 2
type Length = Int where 1 <= it <= 3
type Extent = single | row(Length) | grid
type Picks = List<(Pick, Extent)> where 1 <= it.size <= 5
type Computers = List<Computer> where 1 <= it.size <= 4

// No enum has a member that's too large for one of the computers, since that's a mistake.
fn structs_from(picks: [Picks], computers: [Computer] = []) -> List<List<Member>> {
  List.filled_by(picks.size, index => List.filled_by(picks[index].size, at => {
    (pick, extent) = picks[index][at]
    spelling: Text = match pick {
      :plain(choice) => choice.spelling
      :enumerated(is_signed, bytes) => {
        fitting = min(bytes, computers.map(computer => computer.int).min() else bytes)
        "enum {if is_signed { "I" } else { "U" }}{fitting}"
      }
      :inner(which) if index > 0 => "struct S{which % index}"
      :inner(which) => if which == 2 { "uintptr_t" } else { "uint8_t" }
    }

    lengths: List<Int> = match extent {
      :single => []
      :row(length) => [length]
      :grid => [2, 3]
    }

    Member { spelling, name: "f{at}", lengths }
  }))
}

// The computers are called m0, m1 and so on.
fn described(computers: [Computer]) -> Text {
  List.filled_by(computers.size, at => computers[at].text("m{at}")).join("")
}

fn Plan.section(self, section: Section, asserts: Bool = false) -> Text {
  printed(self, section, asserts).utf8_lossy()
}

test "the printed report keeps every rule, as a plain model sees it" (
  computers: Computers,
  picks: [Picks; 4],
  wire: ByteOrder?,
) {
  expect_report(computers, structs_from(picks, computers), wire)
}

// Machines that are generated apart seldom agree on anything, so these differ in one rule at most.
test "the same, on machines that are nearly alike" (
  first: Computer,
  other: Computer,
  rule: Rule?,
  picks: [Picks; 4],
  wire: ByteOrder?,
) {
  second = Computer { ..with_rule(first, rule, other), is_big: other.is_big }
  expect_report([first, second], structs_from(picks, [first, second]), wire)
}

type Rule =
  | char
  | short
  | int
  | long
  | long_long
  | double
  | enum
  | pointer
  | align
  | align_for
  | record_align

fn with_rule(computer: Computer, rule: Rule?, from: Computer) -> Computer {
  match rule else return computer {
    :char => Computer { ..computer, has_signed_char: from.has_signed_char }
    :short => Computer { ..computer, short: from.short }
    :int => Computer { ..computer, int: from.int }
    :long => Computer { ..computer, long: from.long }
    :long_long => Computer { ..computer, long_long: from.long_long }
    :double => Computer { ..computer, double: from.double }
    :enum => Computer { ..computer, has_smallest_enums: from.has_smallest_enums }
    :pointer => Computer { ..computer, pointer: from.pointer }
    :align => Computer { ..computer, align: from.align }
    :align_for => Computer { ..computer, align_for: from.align_for }
    :record_align => Computer { ..computer, record_align: from.record_align }
  }
}

// A computer on which everything that can have this width does.
fn uniform(width: Bytes, is_big: Bool) -> Computer {
  Computer {
    is_big,
    has_signed_char: true,
    short: width,
    int: width,
    long: width,
    long_long: width,
    double: FloatBytes.of(width),
    has_smallest_enums: none,
    pointer: width,
    align: 4,
    align_for: [none; 8],
    record_align: none,
  }
}

test "the same, for each type whose size a machine chooses, at each pair of sizes" {
  choice: Choice = each(:short, :unsigned_int, :long, :unsigned_widest, :double, :pointer)
  structs = structs_from([[(:plain(choice), :single)], [(:inner(0), :row(2))]])
  for little in 1..=8 {
    for big in 1..=8 {
      expect_report([uniform(little, false), uniform(big, true)], structs)
    }
  }
}

fn plain_text(structs: [List<Member>]) -> Text {
  enums_text(structs)
    + List.filled_by(structs.size, index => struct_text(structs[index], index)).join("")
}

fn expect_report(computers: [Computer], before: [List<Member>], wire: ByteOrder? = none) {
  rules = described(computers)
  plan = plan_of([plain_text(before)], rules, wire)
  header = plan.section(:declarations)
  findings = paragraphs(plan.section(:findings))
  tables = plan.section(:tables)
  samples = paragraphs(plan.section(:samples))
  after = read_structs(header)
  expected = repair(computers, before)
  expect after == expected.structs
  expect plan_of([header], rules, wire).section(:declarations) == header

  // Rules 7 and 10, with --assert.
  asserted = plan.section(:declarations, asserts: true)
  for computer in computers {
    expect asserted == computer.with_assertions(header, expected)
  }

  read_back = plan_of([asserted], rules, wire)
  expect read_back.section(:declarations, asserts: true) == asserted
  expect read_back.section(:declarations) == header

  order = wire else commonest_order(computers)
  expect findings[0].starts_with("Records travel {order.name}-endian")

  for index, is_portable in expected.is_portable {
    lines = findings[index + 1].lines()
    dispute = first_dispute(computers, before, index)
    expect lines[1] == "  first disagreement: {dispute_text(computers, before, index)}"
    expect lines[0].contains("UNPORTABLE") == not is_portable
    expect lines[2..].filter(line => line.contains(" is a ")).map(line => "{line.trim()}")
      == before[index].filter_map(member => expected.obstacle(computers, member))
    if has_address(before, index) { expect not is_portable }
    if dispute is none or not is_portable { expect after[index] == before[index] }
    if is_portable {
      expect first_dispute(computers, after, index) is none
      expect_nothing_lost(computers, before[index], after[index])
    }

    for at, computer in computers {
      (now, was) = (computer.place(after, index), computer.place(before, index))
      (_, some(rest)) = tables.cut_text("S{index} on m{at}: ") else panic("no table")
      marks = read_marks(header, "m{at}")
      expect_table(rest.cut_text("\n\n").0, after[index], marks[index], now, was)
      expect_swap_list(lines, "m{at}", after[index], marks[index])
      if is_portable {
        expect_exchange(computer, "m{at}", after, marks, index, samples[index + 1], order)
      } else {
        expect marks[index].all(mark => mark.is_empty())
        expect samples[index + 1].trim() == "struct S{index}: UNPORTABLE, so it has no sample"
      }
    }
  }
}

// How many typedefs stand between a field and its type, and how many of its lengths are in them.
data Disguise { depth: Earlier, hidden: Earlier }

fn Disguise.of(self, member: Member, name: Str) -> Member {
  if @depth == 0 { return member }
  own = member.lengths.size - min(@hidden, member.lengths.size)
  Member { spelling: name, name: member.name, lengths: member.lengths[..own] }
}

// Rule 8.
test "typedefs and macros change nothing but the spelling" (
  computers: Computers,
  picks: [Picks; 3],
  disguises: [[Disguise; 5]; 3],
) {
  before = structs_from(picks, computers)
  var expected = repair(computers, before).structs, meanings = List<(Text, Text)>()
  var input = enums_text(before) + "#define N1 1\n#define N2 N1 << N1\n#define N3 (N2 | 1u)\n"
  for index, members in before {
    var disguised = List<Member>()
    for at, member in members {
      (name, disguise) = ("T{index}_{at}", disguises[index][at])
      shown = disguise.of(member, name)
      inner = if disguise.depth == 1 { name } else { "Inner{name}" }
      typedef = Member { ..member, name: inner, lengths: member.lengths[shown.lengths.size..] }
      input.add("typedef {member.spelling} {typedef.declarator().replace("[", "[N")};\n")
      if disguise.depth == 2 { input.add("typedef {inner} {name};\n") }
      disguised.push(shown)
      meanings.push((name, member.spelling))

      edit after =
        expected[index].first_where(other => other.name == member.name) else panic("lost")
      if disguise.depth > 0 and is_alike(computers, member, after) { after = shown }
    }

    input.add(struct_text(disguised, index).replace("[", "[N"))
  }

  rules = described(computers)
  plan = plan_of([input], rules)
  header = plan.section(:declarations)
  expect read_structs(header.replace("[N", "[")) == expected
  expect plan_of([header], rules).section(:declarations) == header

  plain = plan_of([plain_text(before)], rules)
  expect plan.section(:samples) == plain.section(:samples)
  expect figures(plan.section(:tables)) == figures(plain.section(:tables))
  var found = plan.section(:findings)
  for (name, spelling) in meanings { found = found.replace(name, spelling) }
  expect without_types(found) == without_types(plain.section(:findings))
}

// Returns the numbers and the swaps in some tables.
fn figures(tables: Str) -> Text {
  tables.words().filter(word => word.to_int() is not none or word is "swap" | "each").join(" ")
}

fn without_types(findings: Str) -> Text {
  findings.lines().filter(line => not line.contains(" becomes ")).join("\n")
}

fn paragraphs(text: Str) -> List<Text> { text.split_text("\n\n").map(part => "{part}") }

fn commonest_order(computers: [Computer]) -> ByteOrder {
  votes = computers.sum(computer => if computer.is_big { 1 } else { -1 })
  if votes > 0 or (votes == 0 and computers[0].is_big) { :big } else { :little }
}

// Rule 6. The sample's values give the bytes that are shown for the computer, and following the
// marks turns those into the wire's, which are the same for every computer.
fn expect_exchange(
  computer: Computer,
  name: Str,
  structs: [List<Member>],
  marks: [List<Text>],
  index: Int,
  printed: Str,
  wire: ByteOrder,
) {
  sample = read_sample(printed)
  numbers = cells(computer, structs, index)
  size = computer.place(structs, index).size
  expect sample.paths == numbers.map(cell => cell.path)

  var memory = stored(computer, size, numbers, sample.values)
  expect sample.on(name) == [memory]

  // A number with a repeated byte could hide a swap that's missing.
  expect numbers.all(cell => Set.of(memory[cell.offset..][..cell.width]).size == cell.width)

  unswapped = copy memory
  follow_marks(computer, structs, marks, index, edit memory)
  expect memory == sample.on_wire()
  expect memory
    == stored(Computer { ..computer, is_big: wire is :big }, size, numbers, sample.values)

  // Nothing is marked in vain.
  placed = computer.place(structs, index)
  for at, mark in marks[index] {
    (start, end) = (placed.offsets[at], placed.offsets[at] + placed.sizes[at])
    expect mark.is_empty() == (memory[start..end] == unswapped[start..end])
  }
}

fn expect_swap_list(findings: [Str], machine: Str, members: [Member], marks: [Text]) {
  listed = findings.filter(line => line.starts_with("  swap on ") and line.contains(machine))
  var marked = List<Text>()
  for at, member in members {
    if not marks[at].is_empty() { marked.push(member.name) }
  }

  expect listed.map(line => "{line.cut_text(": ").1 else ""}").join("; ") == marked.join(", ")
}

fn expect_table(text: Str, members: [Member], marks: [Text], now: Placed, was: Placed) {
  lines = text.lines()
  expect lines[0].trim_suffix(", UNPORTABLE")
    == "{byte_count(now.size)} (was {was.size}), aligned to {now.alignment}"

  rows = lines[2..].filter(row => not row.contains("(gap)"))
  expect rows.size == members.size
  for at, member in members {
    var row = "{now.offsets[at]} {now.sizes[at]} {member.spelling} {member.declarator()}"
    if not member.is_padding() {
      old_at = members[..at].count(earlier => not earlier.is_padding())
      row.add(" {was.offsets[old_at]} {was.sizes[old_at]}")
    }

    if member.is_address() { row.add(" raw address") }
    expect rows[at].words().list().join(" ") == "{row} {marks[at]}".trim_end()
  }
}

fn dispute_text(computers: [Computer], structs: [List<Member>], index: Int) -> Text {
  places = computers.map(computer => computer.place(structs, index))
  at = first_dispute(computers, structs, index) else return order_text(computers, structs, index)
  member = structs[index].get(at)
    else return "the record is " + by_machine(places.map(place => byte_count(place.size)))

  offsets = places.map(place => "at offset {place.offsets[at]}")
  sizes = places.map(place => byte_count(place.sizes[at]))
  signs: List<Text> =
    computers.map(computer => if computer.has_signed_char { "signed" } else { "unsigned" })
  if Set.of(offsets).size > 1 { return "{member.name} is {by_machine(offsets)}" }
  if member.inner() is not none {
    return "inside {member.name}, which is a {member.spelling} {offsets[0]}"
  }

  "{member.name} is {by_machine(if Set.of(sizes).size > 1 { sizes } else { signs })}"
}

// What's said of a struct on which nothing but the byte order could differ.
fn order_text(computers: [Computer], structs: [List<Member>], index: Int) -> Text {
  if computers.all(computer => computer.is_big == computers[0].is_big) { return "none" }
  cell = cells(computers[0], structs, index).first_where(cell => {
    cell.width > 1 and cell.spelling is not "uintptr_t" | "char *"
  }) else return "none"

  "only the byte order, starting with {cell.path[..2]}"
}

// Each fact is said once, with the machines that it's true of.
fn by_machine(facts: [Text]) -> Text {
  Set.of(facts)
    .keys()
    .map(fact => {
      names =
        List.filled_by(facts.size, at => at).filter(at => facts[at] == fact).map(at => "m{at}")
      "{fact} on {names.join(", ")}"
    })
    .join("; ")
}

fn byte_count(count: Int) -> Text {
  if count == 1 { "1 byte" } else { "{count} bytes" }
}

fn expect_nothing_lost(computers: [Computer], before: [Member], after: [Member]) {
  kept = after.filter(member => not member.is_padding())
  expect kept.map(member => (member.name, member.lengths))
    == before.map(member => (member.name, member.lengths))
  for at, member in before {
    if member.inner() is not none or member.is_float() {
      expect kept[at] == member
      if member.is_float() {
        expect Set.of(computers.map(computer => computer.width(member.spelling))).size == 1
      }

      continue
    }

    for from in computers {
      (low, high) = from.range(member.spelling)
      expect computers.all(to => {
        range = to.range(kept[at].spelling)
        range.0 <= low and high <= range.1
      })
    }
  }
}

// Rule 12.
test "reading a header back keeps its order unless --wire is given, even on other machines" (
  computers: Computers,
  later_computers: Computers,
  wire: ByteOrder?,
  later_wire: ByteOrder?,
  section: Section,
) {
  header = plan_of([`struct A { int a; };`], described(computers), wire).section(:declarations)
  order = later_wire else wire else commonest_order(computers)
  later_rules = described(later_computers)
  expect plan_of([header], later_rules, later_wire).section(section)
    == plan_of([header[header.find_or_end('\n')..]], later_rules, order).section(section)
}
