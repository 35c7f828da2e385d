// These tests run the real main on a simulated machine.
import tasks
import server/scenarios { CommandResult, run_command, start_command }
import ./model { Computer, Member, first_dispute, has_address, read_structs, struct_text }

const machines: [u8] = embed "../example/machines.txt"
const weather: [u8] = embed "../example/weather.h"
const weather_report: [u8] = embed "../example/report.txt"

fn text(contents: [u8]) -> Text { contents.utf8_lossy() }

fn with_tool(scene: fn()) {
  files: [(Str, [u8])] = [
    ("machines", machines),
    ("weather.h", weather),
    ("point.h", "struct Point \{ int x; };"),
  ]

  scenarios.run(main, autostart: false, files: files, scene)
}

test "the example, which has an unportable record" with scenarios {
  with_tool(() => {
    expect run_command("machines weather.h") == CommandResult {
      exit_code: 1,
      stdout: text(weather_report),
      stderr: "onelayout: some records are unportable, and the findings say why\n",
    }
  })
}

test "standard input is read if no file is named" with scenarios {
  with_tool(() => {
    piped = run_command("", input: "struct Point \{ int x; };\n" + text(machines))
    expect piped.exit_code == 0 and piped == run_command("machines point.h")
  })
}

test "one section can be printed alone" with scenarios {
  with_tool(() => {
    section = each(Section.all)
    alone = run_command("--only {section.name} machines point.h").stdout
    expect not alone.is_empty() and not alone.contains("====")
    expect run_command("machines point.h").stdout.contains("==== {section.name} ====\n{alone}")
  })
}

test "the wire's order can be chosen" with scenarios {
  with_tool(() => {
    expect run_command("--wire big machines point.h").stdout.contains("swap on wren, crane: x\n")
  })
}

test "bad input prints one line and nothing else" with scenarios {
  with_tool(() => {
    expect run_command("x")
      == CommandResult { exit_code: 2, stderr: "onelayout: \"x\": no such file or folder\n" }
    expect run_command("machines point.h point.h") == CommandResult {
      exit_code: 2,
      stderr: "onelayout: point.h:1:1: struct Point is declared twice\n",
    }

    expect run_command("", input: text(machines) + "struct A \{ double a[0x80000000000000]; };")
      == CommandResult {
        exit_code: 2,
        stderr: "onelayout: struct A is too large: it has over 2^56 bytes\n",
      }
  })
}

test "a reader that goes away ends the tool with 141" with scenarios {
  with_tool(() => {
    process = start_command("machines point.h")
    process.close_output()
    expect process.wait_for_exit(1m) == 141
  })
}

// Changes one byte of the example, or cuts it off there.
test "damaged input never causes a panic or a hang" (position: u16, new_byte: u8?) {
  var input = concat([machines, weather])
  index = Int(position) % input.size
  if new_byte is some(byte) { input[index] = byte } else { input.truncate(index) }
  _ = tasks.isolated(limits: tasks.Limits { cpu: :total(5s), memory: 1 << 28 }, () => {
    plan = Plan.new(read_input([source("in", input)])) catch Problem { .. } { return 0 }
    var size = 0
    print_report(plan, none, piece => size += piece.size)
    size
  })
}

table Choice | spelling: Str {
  char       | "char"
  byte       | "uint8_t"
  short      | "short"
  int        | "int"
  long       | "unsigned long"
  widest     | "long long"
  fixed      | "int32_t"
  float      | "float"
  double     | "double"
  first      | "struct S0"
  second     | "struct S1"
  third      | "struct S2"
}

type Length = Int where 1 <= it <= 3
type Choices = List<(Choice, Length)> where 1 <= it.size <= 5
type Computers = List<Computer> where 1 <= it.size <= 4

// A struct may contain only those before it. A later one stands for an address instead.
fn structs_from(choices: [Choices]) -> List<List<Member>> {
  List.filled_by(choices.size, index => List.filled_by(choices[index].size, at => {
    (choice, count) = choices[index][at]
    member = Member { spelling: choice.spelling, name: "f{at}", count }
    match member.inner() {
      some(inner) if inner == index + 2 => Member { ..member, spelling: "uintptr_t" }
      some(inner) if inner >= index => Member { ..member, spelling: "uint8_t" }
      else => member
    }
  }))
}

fn section_for(computers: [Computer], declarations: Str, section: Section) -> Text {
  rules = List.filled_by(computers.size, at => computers[at].text("m{at}")).join("")
  plan = Plan.new(read_input([source("rules", rules), source("in", declarations)]))
  var output = List<u8>()
  print_report(plan, section, piece => output.extend(piece))
  text(output)
}

test "the printed report keeps every rule, as a plain model sees it" (
  computers: Computers,
  choices: [Choices; 4],
) {
  before = structs_from(choices)
  input = List.filled_by(4, index => struct_text(before[index], index)).join("")
  header = section_for(computers, input, :declarations)
  after = read_structs(header)
  findings = section_for(computers, input, :findings).split_text("\n\n").map(part => "{part}")
  tables = section_for(computers, input, :tables)
  expect section_for(computers, header, :declarations) == header

  for index in 0..4 {
    lines = findings[index + 1].lines()
    dispute = first_dispute(computers, before, index)
    expect_dispute(lines[1].trim_prefix("  first disagreement: "), dispute, before[index].size)
    expect lines[0].contains("UNPORTABLE") == has_address(before, index)
    if dispute is none or has_address(before, index) { expect after[index] == before[index] }
    if not has_address(before, index) {
      expect first_dispute(computers, after, index) is none
      expect_nothing_lost(computers, before[index], after[index])
    }

    for at, computer in computers {
      placed = computer.place(after, index)
      (_, some(rest)) =
        tables.cut_text("S{index} on m{at}: {placed.size} byte") else panic("no table")
      rows = rest.cut_text("\n\n").0.lines()[2..].filter(row => not row.contains("(gap)"))
      expect rows.map(row => row.words().list()[..2].join(" "))
        == List.filled_by(after[index].size, i => "{placed.offsets[i]} {placed.sizes[i]}")
    }
  }
}

fn expect_dispute(finding: Str, dispute: Int?, member_count: Int) {
  match dispute {
    none => expect finding == "none" or finding.starts_with("only the byte order")
    some(at) if at == member_count => expect finding.starts_with("the record is")
    some(at) => expect finding.starts_with("f{at} is") or finding.starts_with("inside f{at},")
  }
}

fn expect_nothing_lost(computers: [Computer], before: [Member], after: [Member]) {
  kept = after.filter(member => not member.name.starts_with("_pad"))
  expect kept.map(member => (member.name, member.count))
    == before.map(member => (member.name, member.count))
  for at, member in before {
    if member.inner() is not none or member.spelling is "float" | "double" {
      expect kept[at] == member
      continue
    }

    for from in computers {
      (low, high) = from.range(member.spelling)
      expect computers.all(to => {
        range = to.range(kept[at].spelling)
        range.0 <= low and high <= range.1
      })
    }
  }
}
