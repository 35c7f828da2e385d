import server/scenarios { CommandResult }
import ./examples { body_of, crane, reordered, rules_of, wren }
import ./main { run_on, unportable_line, with_tool }

test "a forward declaration is copied where it stands, with its comments" {
  header = `
    // Soon.
    struct  B ;  /* beside */

    struct A { uint8_t a; };

    struct B;

    struct Never;
    `
  expect body_of(header) == header
}

test "a forward declaration doesn't say what's in a struct" {
  expect body_of(`struct B; struct A { struct B b; };`)
    == "a.h:1:11: in A.b, struct B isn't declared"
  expect body_of(`struct B;`) == "no struct is declared"
  expect body_of(`struct B; struct A { struct B b; }; struct B { uint8_t b; };`).lines()
    == ["struct B;", "", `struct B { uint8_t b; };`, "", `struct A { struct B b; };`]
}

// Ways to use a struct, with an @ for it and a $ for the name that's declared. A use may need the
// struct's body. Among parameters, it can only refer to a tag that's known, and doesn't make it so.
table Use          | text: Str                          | needs_body: Bool | is_parameter: Bool {
  held             | "@ $[1]"                           | true             | false
  pointer          | "@ *$"                             | false            | false
  rows             | "@ (*$)[2]"                        | true             | false
  open_rows        | "@ ((*(*$)(void)))[]"              | true             | false
  pointer_rows     | "@ *(*$)[2]"                       | false            | false
  returned         | "@ (*(*$)[2])(void)"               | false            | false
  passed           | "void (*$)(@, int a[2])"           | false            | true
  passed_pointers  | "void (*$)(const @ *a[2])"         | false            | true
  passed_function  | "void (*$)(@ g(int a[2]))"         | false            | true
  passed_array     | "void (*$)(int, @ a[])"            | true             | true
  passed_rows      | "void (*$)(void (*)(@ (*)[2]))"    | true             | true
  measured         | "void (*$)(char a[sizeof(@) * 2])" | true             | true
  measured_pointer | "void (*$)(char a[sizeof(@ *)])"   | false            | true
}

type Tag = a | b | c | d
data Mention { use: Use, tag: Tag }
type Mentions = List<Mention> where it.size <= 2
type Line = struct(Tag, Mentions) | typedef(Mention) | forward(Tag)

fn Mention.text(self, name: Str) -> Text {
  @use.text.replace("@", "struct {@tag.name}").replace("$", name)
}

fn Line.text(self, at: Int) -> Text {
  match self {
    :struct(tag, mentions) => {
      fields = List.filled_by(mentions.size, index => mentions[index].text("f{index}") + "; ")
      "struct {tag.name} \{ {fields.join("")}uint8_t z; };"
    }
    :typedef(mention) => "typedef {mention.text("T{at}")};"
    :forward(tag) => "struct {tag.name} /* {at} */;"
  }
}

fn Line.mentions(self) -> List<Mention> {
  match self {
    :struct(_, fields) => fields
    :typedef(mention) => [mention]
    :forward(_) => []
  }
}

// What a compiler knows so far.
data Compiler { tags: Set<Tag> = Set(), bodies: Set<Tag> = Set() }

// What it makes of a line. `strangers` are the mentions that declare a new type among parameters.
data Verdict { compiles: Bool = true, strangers: Set<Int> = Set() }

fn Compiler.read(edit self, line: Line) -> Verdict {
  var verdict = Verdict {}
  if line is :struct(tag, _) | :forward(tag) { @tags.add(tag) }
  for at, mention in line.mentions() {
    if mention.use.needs_body and not @bodies.has(mention.tag) { verdict.compiles = false }
    if not mention.use.is_parameter { @tags.add(mention.tag) }
    if not @tags.has(mention.tag) { verdict.strangers.add(at) }
  }

  if line is :struct(tag, _) { @bodies.add(tag) }
  verdict
}

// Reads the line, if it compiles here and its parameters still name what they did.
fn Compiler.accept(edit self, line: Line, before: Verdict) -> Bool {
  var next = copy self
  verdict = next.read(line)
  if not (verdict.compiles and before.strangers.has_all(verdict.strangers)) { return false }
  self = next
  true
}

// Each struct is declared once, and none needs its own body.
fn lines_from(drawn: [Line]) -> List<Line> {
  var lines = List<Line>(), declared = Set<Tag>()
  for line in drawn + Tag.all.map(tag => Line.struct(tag, [])) {
    if line is not :struct(tag, mentions) {
      lines.push(line)
    } else if declared.add(tag) {
      lines.push(
        :struct(tag, mentions.filter(field => field.tag != tag or not field.use.needs_body))
      )
    }
  }

  lines
}

test "the header compiles and keeps its meaning, if any order does" (drawn: [Line; 6]) {
  lines = lines_from(drawn)
  texts = List.filled_by(lines.size, at => lines[at].text(at))
  var compiler = Compiler {}
  before = lines.map(line => compiler.read(line))

  // Reading one line never stops another from being accepted.
  compiler = Compiler {}
  var left = List.filled_by(lines.size, at => at)
  for _ in lines {
    left.retain(at => not compiler.accept(lines[at], before[at]))
  }

  header = body_of(texts.join("\n"))
  is_cycle = header.contains("that one needs this") or header.ends_with("contains itself")
  if not left.is_empty() { expect is_cycle }
  if is_cycle {
    expect not left.is_empty() or relies_on_array_typedef(lines)
    return
  }

  printed = reordered(texts.map(text => text[..]))
  expect printed.sorted() == texts.sorted()
  if before.all(verdict => verdict.compiles) { expect printed == texts }
  compiler = Compiler {}
  for text in printed {
    at = texts.find(text) else panic("they have the same lines")
    expect compiler.accept(lines[at], before[at])
  }
}

// A parameter needs an earlier typedef that makes its tag known, even one that needs the body.
fn relies_on_array_typedef(lines: [Line]) -> Bool {
  var tags = Set<Tag>()
  for line in lines {
    if line is :typedef(Mention { use: :held, tag }) { tags.add(tag) }
    if line.mentions().any(mention => mention.use.is_parameter and tags.has(mention.tag)) {
      return true
    }
  }

  false
}

const outer = `struct Outer { struct Inner i; };`
const event = `struct Event { uint8_t code; };`
const listener = `struct Inner { void (*f)(struct Event *); };`

test "a struct comes before a pointer to an array of it, and before that array's macros" {
  (length, inner) = ("#define N 8", `struct Inner { struct Event (*rows)[N]; };`)
  expect reordered([outer, length, event, inner]) == [event, length, inner, outer]
  expect reordered([outer, length, inner, event]) == [event, length, inner, outer]
  expect reordered([outer, length, inner]) == [length, inner, outer]
}

test "a struct that's held comes before its own length's macros, and after an earlier field's" {
  (first, second) = ("#define M 2", "#define N 8")
  inner = `struct Inner { struct Event *p[M], events[N]; };`
  expect reordered([outer, second, event, first, inner]) == [first, event, second, inner, outer]
}

test "a struct that points to an array of itself is only unportable, since no move would help" {
  node = `struct Node { struct Node (*children)[2]; };`
  expect reordered([node]) == [node]
}

test "a parameter takes its tag from a forward declaration, the struct, or a field, in that order" {
  (forward, holder) = ("struct Event;", `struct Holder { struct Event *e; };`)
  expect reordered([outer, holder, event, forward, listener])
    == [forward, listener, outer, holder, event]
  expect reordered([outer, holder, event, listener]) == [event, listener, outer, holder]
  expect reordered([outer, holder, listener, event]) == [holder, listener, outer, event]
}

test "nothing more is moved if the tag is known anyway" {
  name = "typedef int T;"
  inner = `struct Inner { struct Event *e; void (*f)(struct Event *); T t; };`
  expect reordered([outer, event, name, inner]) == [name, inner, outer, event]
  both = `struct Inner { void (*f)(struct Event *); T t; struct Event e; };`
  expect reordered([outer, event, name, both]) == [name, event, both, outer]
}

test "a forward declaration that isn't needed stays put only if a pointer moves something else" {
  (forward, cell) = ("struct Event;", `struct Cell { uint8_t x; };`)
  inner = `struct Inner { struct Event *e; void (*f)(struct Event *); struct Cell (*rows)[2]; };`
  expect reordered([cell, outer, forward, inner]) == [cell, forward, inner, outer]
  expect reordered([outer, forward, inner, cell]) == [cell, inner, outer, forward]
}

// A limit of rule 13.
test "a parameter's tag that nothing earlier names can come to mean a struct that's moved" {
  holder = `struct Holder { struct Event e; };`
  both = `struct Both { struct Holder h; struct Inner i; };`
  expect reordered([both, listener, holder, event]) == [event, holder, listener, both]
}

test "it's a mistake if only a struct that has to come later makes the tag known" {
  inner = `struct Inner { void (*f)(struct Outer *); };`
  expect reordered([outer, inner])[0].starts_with("a.h:2:1: {mutual_need}. If a parameter")
  expect reordered(["struct Outer;", outer, inner]) == ["struct Outer;", inner, outer]
}

test "a standard header can make it known" {
  (header, tag) =
    each(("time", "tm"), ("threads", "timespec"), ("wchar", "tm"), ("locale", "lconv"))
  user = "struct Outer \{ struct {tag} *p; struct Inner i; };"
  inner = listener.replace("Event", tag)
  expect reordered(["#include <{header}.h>", user, inner])[2..] == [inner, user]
}

test "a length that may look inside a struct doesn't move a later one up" {
  inner =
    `struct Inner { void (*f)(struct Event *e, char a[sizeof e + sizeof((struct Event *)0)]); };`
  name = "typedef struct Event Event;"
  expect reordered(["struct Event;", inner, event, name]) == ["struct Event;", inner, event, name]
}

test "what a pointer relies on moves up with it" with scenarios {
  header = `
    struct Outer { struct Inner i; };
    struct Event { uint8_t code; };
    enum Mode { OFF, ON };
    typedef void (*Handler)(struct Event *);
    struct Inner { struct Cell (*rows)[8]; Handler h; void (*f)(char b[sizeof(enum Mode)]); };
    struct Cell { int x; };
    struct Node;
    typedef void (*Visit)(struct Node *);
    struct Node { Visit visit; };
    `
  expected = `
    /* onelayout: Records travel little-endian, and no machine swaps. */
    #include <stdint.h>

    struct Cell {
      int32_t x;
    };

    struct Event { uint8_t code; };

    typedef void (*Handler)(struct Event *);

    enum Mode { OFF, ON };

    /* onelayout: UNPORTABLE, so it's left as it was */
    struct Inner { struct Cell (*rows)[8]; Handler h; void (*f)(char b[sizeof(enum Mode)]); };

    /* onelayout: UNPORTABLE, so it's left as it was */
    struct Outer { struct Inner i; };

    struct Node;

    typedef void (*Visit)(struct Node *);

    /* onelayout: UNPORTABLE, so it's left as it was */
    struct Node { Visit visit; };
    `
  rules = rules_of([wren(), crane()])
  with_tool(() => {
    expect run_on("--only declarations ", rules, "p.h", header)
      == CommandResult { exit_code: 1, stdout: "{expected}\n", stderr: unportable_line }
  })
}

test "the command adds no forward declaration of its own" with scenarios {
  rules = rules_of([wren(), crane()])
  header = `
    struct Outer { struct Inner i; };
    struct Inner { void (*f)(struct Outer *); };
    `
  message = "p.h:2:1: this needs another declaration to come first, and that one needs this. "
    + "If a parameter needs just a tag, begin with a line like 'struct Node;'"
  with_tool(() => {
    expect run_on("--only declarations ", rules, "p.h", header)
      == CommandResult { exit_code: 2, stderr: "onelayout: {message}\n" }
  })
}

test "a forward declaration moves up with a parameter, and a tag that's new moves nothing"
    with scenarios {
  rules = rules_of([wren(), crane()])
  header = `
    struct Outer { struct Inner i; };
    struct Event { uint8_t code; };
    struct Event;
    struct Inner { void (*f)(struct Event *, struct Late *); };
    struct Late { uint8_t n; };
    `
  expected = `
    /* onelayout: Records travel little-endian, and no machine swaps. */
    #include <stdint.h>

    struct Event;

    /* onelayout: UNPORTABLE, so it's left as it was */
    struct Inner { void (*f)(struct Event *, struct Late *); };

    /* onelayout: UNPORTABLE, so it's left as it was */
    struct Outer { struct Inner i; };

    struct Event { uint8_t code; };

    struct Late { uint8_t n; };
    `
  with_tool(() => {
    expect run_on("--only declarations ", rules, "p.h", header)
      == CommandResult { exit_code: 1, stdout: "{expected}\n", stderr: unportable_line }
  })
}
