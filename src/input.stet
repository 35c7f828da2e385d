// Reads the input files, and puts each declaration after those that it needs.
import ./header { Header, Passage }
import ./includes { Includes }
import ./machine { Machine }
import ./order { Declarations }
import ./read_machine { read_machine }
import ./read_record { Declaration, read_struct }
import ./records { Record }
import ./scope { is_inner_first }
import ./source { Origin, Places, Problem, Source }
import ./tokens { Tokens }

pub data Input { machines: List<Machine>, records: List<Record>, header: Header }

pub fn read_input(sources: [Source]) -> Input {
  claim if succeeds { is_inner_first(result.records) }

  reading = read_files(sources)
  if reading.machines.is_empty() { fail Problem { message: "no machine is described" } }
  if not reading.declarations.has_records() { fail Problem { message: "no struct is declared" } }
  order = reading.declarations.in_order(sources)
  Input {
    machines: reading.machines.values(),
    records: order.records,
    header: Header { ..take reading.header, order: order.ids },
  }
}

// What has been read so far.
type Reading {
  sources: [Source],
  machines: Map<Text, Machine>,
  declarations: Declarations,
  header: Header,
}

fn read_files(sources: [Source]) -> Reading {
  var reading = Reading {
    sources,
    machines: Map(),
    declarations: Declarations.new(),
    header: Header { includes: Includes.new() },
  }

  for index, source in sources { reading.read_file(source, index) }
  reading
}

fn Reading.read_file(edit self, source: Source, index: Size) {
  var tokens = Tokens.new(source), places = Places.new(source)
  while not tokens.next.is_empty() {
    origin = Origin { source: index, offset: tokens.offset }
    match tokens.next {
      "machine" => @add_machine(read_machine(edit tokens), origin)
      "struct" => @add(read_struct(edit tokens), origin)
      "#" => @header.includes.add(tokens.read_include(), places.at(origin.offset))
      else => fail tokens.expected("'machine' or 'struct'")
    }
  }
}

fn Reading.add_machine(edit self, machine: Machine, origin: Origin) {
  if @machines.has(machine.name) {
    fail origin.problem(@sources, "machine {machine.name} is described twice")
  }

  @machines[machine.name] = machine
}

fn Reading.add(edit self, take declaration: Declaration, origin: Origin) {
  match take declaration {
    :record(record) => {
      if @declarations.has(:record(record.name)) {
        fail origin.problem(@sources, "{record.name} is declared twice")
      }

      @declarations.add_record(record, Set(), origin)
    }
    :passage(passage) => {
      @declarations.add_passage(@header.passages.size, Set(), origin)
      @header.passages.push(passage)
    }
  }
}
