// The command: reads the files, makes a plan and prints it.
import cli
import io
import system
import ./input { read_input }
import ./machine { ByteOrder }
import ./plan { Plan }
import ./report { Section, print_report }
import ./source { Source }

// Rewrites C structs with explicit padding and fixed-width types, until several machines agree on
// every offset. Exits with 1 if a record is unportable, and with 2 if the input is wrong.
data Options {
  files: List<cli.File>,  // the machines and the headers (default: standard input)
  wire: ByteOrder?,       // the byte order that records travel in (default: the commonest)
  only: Section?,         // print just this part of the report
  asserts: Bool,          // have the compiler check each portable record's size, by _Static_assert
}

Options is cli.Cli {
  files as "FILE", asserts as "--assert", only as "--only", wire as "--wire"
}

fn read_sources(files: [cli.File]) -> List<Source> {
  if files.is_empty() { return [Source("<stdin>", io.read_stdin())] }
  files.map(file => Source("{file.path()}", io.reader(file.path()).read_all()))
}

// The warnings wait for the plan, since an input with a mistake gets none.
fn make_plan(sources: [Source], wire: ByteOrder?) -> Plan {
  input = read_input(sources)
  plan = Plan.new(input, wire)
  for warning in input.warnings { Log.line("onelayout: {system.unquoted_line(warning)}") }
  plan
}

fn main() -> u8 {
  options = cli.read<Options>("onelayout") catch e { return cli.report(e) }
  sources = read_sources(options.files) catch e { return io.report(2, "onelayout: {e}") }
  plan = make_plan(sources, options.wire) catch mistake {
    return io.report(2, "onelayout: {system.unquoted_line(mistake.with_place(sources))}")
  }

  io.with_stdout(add => print_report(plan, options.only, options.asserts, add)) catch e {
    return io.report(3, "onelayout: the output is incomplete: {e}")
  }

  if plan.is_all_portable() { return 0 }
  io.report(1, "onelayout: some records are unportable, and the findings say why")
}
