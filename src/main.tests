// The command's own tests: its options, streams and exit codes. They run the real main on a
// simulated machine, by helpers that each feature's tests use too.
import tasks
import server/scenarios { CommandResult, run_command, start_command, write_file }
import ./examples { birds }
import ./source { Mistake }

const machines: [u8] = embed "../example/machines.txt"
const weather: [u8] = embed "../example/weather.h"
const sensor: [u8] = embed "../example/sensor.txt"
const readme: [u8] = embed "../README.md"
const weather_report: [u8] = embed "../example/report.txt"

pub const unportable_line = "onelayout: some records are unportable, and the findings say why\n"

fn text(contents: [u8]) -> Text { contents.utf8_lossy() }

pub fn with_tool(scene: fn()) {
  files: [(Str, [u8])] = [
    ("machines", machines),
    ("weather.h", weather),
    ("example/sensor.txt", sensor),
    ("point.h", "struct Point \{ int x; };"),
  ]

  scenarios.run(main, autostart: false, files: files, scene)
}

// Runs the command on m.txt, and on a header with this name.
pub fn run_on(options: Str, rules: Str, name: Str, header: Str) -> CommandResult {
  write_file("m.txt", rules)
  write_file(name, "{header}\n")
  run_command("{options}m.txt {name}")
}

test "the example, which has an unportable record" with scenarios {
  with_tool(() => {
    expect run_command("machines weather.h")
      == CommandResult { exit_code: 1, stdout: text(weather_report), stderr: unportable_line }
  })
}

// Returns the text as a block of code in Markdown, with the blank lines around it.
fn code_block(code: Str) -> Text {
  lines = code.lines().map(line => if line.is_empty() { "\n" } else { "    {line}\n" })
  "\n\n{lines.join("")}\n"
}

test "README.md's first example runs as it's shown" with scenarios {
  arguments = "--only {each("findings", "declarations")} example/sensor.txt"
  with_tool(() => {
    result = run_command(arguments)
    expect result.exit_code == 0 and result.stderr.is_empty()
    expect readme.contains(code_block(text(sensor)))
    expect readme.contains(code_block("$ tmp/onelayout {arguments}\n{result.stdout}"))
  })
}

test "the tests' wren, heron and crane are the example's" {
  expect read_input([Source("machines", machines), Source("in", weather)]).machines == birds()
}

test "standard input is read if no file is named" with scenarios {
  with_tool(() => {
    piped = run_command("", input: "struct Point \{ int x; };\n" + text(machines))
    expect piped.exit_code == 0 and piped == run_command("machines point.h")
  })
}

test "one section can be printed alone" with scenarios {
  with_tool(() => {
    section = each(Section.all)
    alone = run_command("--only {section.name} machines point.h").stdout
    expect not alone.is_empty() and not alone.contains("====")
    expect run_command("machines point.h").stdout.contains("==== {section.name} ====\n{alone}")
  })
}

test "the wire's order can be chosen" with scenarios {
  with_tool(() => {
    expect run_command("--wire big machines point.h").stdout.contains("swap on wren, crane: x\n")
  })
}

test "bad input prints one line and nothing else" with scenarios {
  with_tool(() => {
    expect run_command("x")
      == CommandResult { exit_code: 2, stderr: "onelayout: \"x\": no such file or folder\n" }
    expect run_command("machines point.h point.h") == CommandResult {
      exit_code: 2,
      stderr: "onelayout: point.h:1:1: struct Point is declared twice\n",
    }

    expect run_command("", input: text(machines) + "struct A \{ double a[0x80000000000000]; };")
      == CommandResult {
        exit_code: 2,
        stderr: "onelayout: struct A is too large: it has over 2^56 bytes\n",
      }
  })
}

test "a wrong option prints nothing but the error" with scenarios {
  with_tool(() => {
    result = run_command("--wire middle machines point.h")
    expect result.exit_code == 2 and result.stdout.is_empty() and result.stderr.contains("--wire")
  })
}

test "a reader that goes away ends the tool with 141" with scenarios {
  with_tool(() => {
    process = start_command("machines point.h")
    process.close_output()
    expect process.wait_for_exit(1m) == 141
  })
}

// Changes one byte of the example, or cuts it off there.
test "damaged input never causes a panic or a hang" (position: u16, new_byte: u8?) {
  var input = concat([machines, weather])
  index = Int(position) % input.size
  if new_byte is some(byte) { input[index] = byte } else { input.truncate(index) }
  _ = tasks.isolated(limits: tasks.Limits { cpu: :total(5s), memory: 1 << 28 }, () => {
    plan = Plan.new(read_input([Source("in", input)])) catch Mistake { .. } { return 0 }
    var size = 0
    print_report(plan, none, asserts: true, piece => size += piece.size)
    size
  })
}
