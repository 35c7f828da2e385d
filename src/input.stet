// Reads the input files, and puts each declaration after those that it needs.
import ./assertions { read_assertion }
import ./context { Context }
import ./declarations { Declaration, Declarations }
import ./guards { Enclosure, Guard, new_guard_name }
import ./header { Header, Passage }
import ./includes { Includes }
import ./machine { Machine }
import ./marks { StatedWire }
import ./order { arrange }
import ./read_enum { read_enum }
import ./read_machine { read_machine }
import ./read_passage { read_macro }
import ./read_record { read_struct }
import ./read_typedef { read_typedef }
import ./records { Record }
import ./scope { is_inner_first }
import ./source { Mistake, Origin, Source }
import ./tokens { Tokens, Word }

pub data Input {
  machines: List<Machine>,
  records: List<Record>,
  header: Header,
  stated_wires: List<StatedWire>,
  warnings: List<Text>,
}

pub fn read_input(sources: [Source]) -> Input {
  claim if succeeds { is_inner_first(result.records) }

  read_files(sources).finish(sources)
}

// What has been read so far.
type Reading {
  machines: Map<Text, Machine>,
  context: Context,
  declarations: Declarations,
  passages: List<Passage> = [],
  includes: Includes,
  guard: Guard? = none,
  stated_wires: List<StatedWire> = [],
}

// A constant has to suit every machine. If one came too late for that, a second reading knows of
// them all from the start.
fn read_files(sources: [Source]) -> Reading {
  first = read_once(sources, [])
  if first.context.judges.is_stale { read_once(sources, first.machines.values()) } else { first }
}

fn read_once(sources: [Source], take known: List<Machine>) -> Reading {
  var reading = Reading {
    machines: Map(),
    context: Context.new(known),
    declarations: Declarations.new(),
    includes: Includes.new(),
  }

  for index, source in sources { reading.read_file(source, index) }
  reading
}

fn Reading.read_file(edit self, source: Source, index: Size) {
  var tokens = Tokens.new(source, index), enclosure = Enclosure.untouched
  while not tokens.next.is_empty() {
    if tokens.next == "#" {
      directive = "#{tokens.read_directive()}"
      enclosure = enclosure.after(directive, tokens.origin())
      @end_directive(directive, edit tokens)
    } else {
      enclosure = enclosure.after(tokens.next, tokens.origin())
      @read_declaration(edit tokens)
    }
  }

  enclosure.check_end()
  for order, origin in tokens.wires { @stated_wires.push(StatedWire { order, origin }) }
}

fn Reading.read_declaration(edit self, edit tokens: Tokens) {
  origin = tokens.origin()
  match tokens.next {
    "machine" => @add_machine(read_machine(edit tokens), origin)
    "struct" => @add(read_struct(edit tokens, edit @context), tokens.words, origin)
    "enum" => @add(read_enum(edit tokens, edit @context), tokens.words, origin)
    "typedef" => if read_typedef(edit tokens, edit @context) is some(declaration) {
      @add(declaration, tokens.words, origin)
    }
    "_Static_assert" => @drop_assertion(edit tokens, origin)
    else => fail tokens.expected("'machine', 'struct', 'enum' or 'typedef'")
  }
}

// Any other directive, such as #pragma pack or #if, could change a layout.
const unsupported_directive = "only #include, #define and guards are supported"

// Reads what follows the directive's name.
fn Reading.end_directive(edit self, directive: Str, edit tokens: Tokens) {
  origin = tokens.origin()
  match directive {
    "#include" => @includes.add(tokens.end_include(), origin)
    "#define" => if read_macro(edit tokens, edit @context) is some(macro) {
      @add(macro, [], origin)
    }
    "#ifndef" => @add_guard(tokens.end_guard(), origin)
    "#endif" => tokens.end_line("#endif")
    "#pragma" => @read_pragma(edit tokens, origin)
    else => fail origin.mistake(unsupported_directive)
  }
}

fn Reading.read_pragma(edit self, edit tokens: Tokens, origin: Origin) {
  if not tokens.end_pragma_once() { fail origin.mistake(unsupported_directive) }
  if @guard is none { @guard = :pragma_once }
}

fn Reading.add_guard(edit self, name: Str, origin: Origin) {
  @context.names.define_guard(name, origin)
  if @guard is none {
    new_name = new_guard_name(name)
    @context.names.reserve_guard(new_name, origin)
    @guard = :named(new_name)
  }
}

fn Reading.add_machine(edit self, machine: Machine, origin: Origin) {
  if @machines.has(machine.name) {
    fail origin.mistake("machine {machine.name} is described twice")
  }

  @machines[machine.name] = machine
  @context.judges.add_machine(machine)
}

// The command's own assertions may be out of date, so they're written afresh.
fn Reading.drop_assertion(self, edit tokens: Tokens, origin: Origin) {
  tokens.drop_declaration((edit inside) => {
    if not (read_assertion(edit inside) is some(name) and @declarations.has_named(name)) {
      fail origin.mistake("your own _Static_assert is refused, since a repair could make it false")
    }
  })
}

fn Reading.add(edit self, take declaration: Declaration, words: [Word], origin: Origin) {
  match take declaration {
    :record(record) => {
      if @declarations.has(:record(record.name)) {
        fail origin.mistake("{record.name} is declared twice")
      }

      @context.names.mention(words)
      (needs, tags) = @context.needs.finish(:record(record.name))
      @declarations.add_record(record, needs, tags, origin)
    }
    :passage(passage) => {
      index = @passages.size
      @context.names.mention(words)
      (needs, tags) = @context.needs.finish(:passage(index))
      @declarations.add_passage(index, needs, tags, origin)
      if passage.is_macro { @includes.add_macro(index) }
      @passages.push(passage)
    }
  }
}

fn Reading.finish(take self, sources: [Source]) -> Input {
  claim if succeeds { is_inner_first(result.records) }

  if @machines.is_empty() { fail Mistake { message: "no machine is described" } }
  if not @declarations.has_records() { fail Mistake { message: "no struct is declared" } }
  order = arrange(@declarations, @includes.known_tags())
  Input {
    machines: @machines.values(),
    records: order.records,
    header: Header {
      guard: @guard,
      top: @includes.top_lines(),
      body: order.ids.filter(id => not @includes.is_at_top(id)),
      passages: take @passages,
      macros: @context.names.macros,
    },
    stated_wires: @stated_wires,
    warnings: @includes.warnings(sources),
  }
}
