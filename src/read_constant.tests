import server/scenarios { CommandResult }
import ./examples { Problem, body_of, crane, header_of, lark, plan_of, rules_of, stork, wren }
import ./main { run_on, with_tool }
import ./tables { offset_table }

// Returns the length's value, or else the problem.
fn value(length: Str, before: Str = "") -> Text {
  plan = plan_of([before, "struct A \{ uint8_t a[{length}]; };"]) catch Problem { message } {
    return message.trim_prefix("b.h:1:22: ")
  }

  "{plan.outcomes[0].record.fields[0].type.count}"
}

test "operators bind as they do in C" {
  expect value("2 + 3 * 4") == "14" and value("(2 + 3) * 4") == "20"
  expect value("9 - 3 - 2") == "4" and value("64 / 4 / 3 * 2") == "10"
  expect value("1 << 2 + 1") == "8" and value("1 | 1 << 2 | 2") == "7"
  expect value("1 << 1 << 2") == "8" and value("+2 + +3 - -0") == "5"
  expect value("0x10u + 010L") == "24"
}

test "a macro is replaced as text, where it's used" {
  expect value("N*2", "#define N 2+3") == "8" and value("N*2", "#define N (2+3)") == "10"
  expect value("N * N", "#define N M + 1\n#define M 3") == "7"
  expect value("OPEN 1 NONE PLUS 2) * 2 NONE", "#define OPEN (\n#define PLUS +\n#define NONE")
    == "6"
  expect value("N", "#define N 1\\\n2 <\\\n</* a */1 // b") == "24"
}

test "only an operator's result has to fit in an int" {
  expect value(each("40000", "40000u", "(N)", "N"), "#define N 40000") == "40000"
  expect value("N / 2", "#define N 40000") == "20000"
  expect value("200 * 200 / 2") == "200 * 200 doesn't fit in lark's int"
  expect value("1 - 2 + 3") == "1 - 2 is below 0"
  expect value("-1 + 3") == "-1 is below 0, which only a member's whole value can be"
}

test "a machine that's described later still has a say" {
  earlier = each(rules_of([stork()]), "")
  expect header_of([`struct A { uint8_t a[200 * 200]; };`, rules_of([lark()])], earlier)
    == "a.h:1:22: 200 * 200 doesn't fit in lark's int"
}

test "anything else in a length is a mistake" {
  operand = "expected a number, a macro or an enum's member, but found"
  expect value("N - 1", "#define N 1") == "expected an array length of 1 or more, but found 'N - 1'"
  expect value("-1") == "expected an array length of 1 or more, but found '-1'"
  expect value("N") == "N isn't a macro or a member that's been declared"
  expect value("N", "#define N M\n#define M N + 1") == "N is defined in terms of itself"
  expect value("F(1)", "#define F(x) x")
    == "F can't be used, since it's a guard or it has parameters"
  expect value("G 1", "#ifndef G\n#define G\n#endif").starts_with("G can't be used")
  expect value("N", `#define N "é"`) == "{operand} '\"é\"' in N"
  expect value("N", "#define N 1][2") == "expected +, -, *, /, << or |, but found ']' in N"
  expect value("N", "#define N 1 < < 2") == "expected +, -, *, /, << or |, but found '<' in N"
  expect value("~1") == "{operand} '~'" and value("1 +") == "b.h:1:25: {operand} ']'"
  expect value("(1") == "b.h:1:24: expected +, -, *, /, <<, | or ')', but found ']'"
  for token in ["--", "++", ">", "%", "&", ")", "."] {
    expect value("2{token}0") == "b.h:1:23: expected ']', but found '{token}'"
  }

  expect body_of("struct A \{ uint8_t a[N]; };\n#define N 1")
    .starts_with("a.h:1:22: N isn't a macro")
}

test "a length keeps its wording in the header, and the tables show its value" {
  header = "#define N 2\nstruct A \{ int a[ N*2  + 1 ][0x2][1u], b[N /* c */ +\n1]; };"
  expect body_of(header).lines()[2..]
    == ["struct A \{", "  int32_t a[N*2  + 1][2][1u];", "  /* c */", "  int32_t b[N + 1];", "};"]
  plan = plan_of([header])
  expect offset_table(plan, plan.outcomes[0], 0).contains(" int32_t  a[5][2][1] ")
}

test "the macros that a moved struct needs move with it, and no others do" {
  header = `
    struct A { struct B b; };
    #define M 2
    #define OTHER 1
    #define N (M + 1)
    struct B { uint8_t b[N]; };
    `
  expect body_of(header) == `
    #define M 2
    #define N (M + 1)

    struct B { uint8_t b[N]; };

    struct A { struct B b; };

    #define OTHER 1
    `
}

// An expression as a tree. A part that's `named` is put in a macro.
type Tree = number(u16) | node(Tree, Symbol, Tree) | named(Tree)

table Symbol | text: Str | level: Int {
  either     | "|"       | 0
  shift      | "<<"      | 1
  plus       | "+"       | 2
  minus      | "-"       | 2
  times      | "*"       | 3
  over       | "/"       | 3
}

// Returns none if some result is below 0, or too large for lark's int.
fn Tree.worth(self) -> Int? {
  match self {
    :number(number) => Int(number)
    :named(tree) => tree.worth()
    :node(left, symbol, right) => {
      (a, b) = (try left.worth(), try right.worth())
      worth = match symbol {
        :either => a | b
        :shift => if b < 16 { a << b } else { return none }
        :plus => a + b
        :minus => a - b
        :times => a * b
        :over => if b > 0 { a / b } else { return none }
      }

      if 0 <= worth <= 32767 { worth } else { none }
    }
  }
}

// Writes only the parentheses that C needs.
fn Tree.written(self, level: Int, edit macros: List<Text>) -> Text {
  match self {
    :number(number) => "{number}"
    :named(tree) => {
      body = tree.written(level, edit macros)
      macros.push("#define M{macros.size} {body}")
      "M{macros.size - 1}"
    }
    :node(left, symbol, right) => {
      first = left.written(symbol.level, edit macros)
      text = "{first}{symbol.text}{right.written(symbol.level + 1, edit macros)}"
      if symbol.level < level { "({text})" } else { text }
    }
  }
}

test "any expression has the value of its tree, or else is a mistake" (tree: Tree) {
  var macros = List<Text>()
  length = tree.written(0, edit macros)
  found = value(length, macros.join("\n")).to_int()
  expect found == if tree.worth() is some(worth) and worth > 0 { worth } else { none }
}

test "a macro means the same the second time only if it's one operand" {
  body = each(
    "2",
    "(2)",
    "(1+1)",
    "(1)+(1)",
    "1+1",
    "+2",
    "1+(1)",
    "(1 CLOSE + OPEN 1)",
    "(2) NONE",
    "OPEN 2)",
  )
  macros = "#define CLOSE )\n#define OPEN (\n#define NONE\n#define N {body}"
  expect value("N*3*N*N NONE * N NONE", macros) == value("{body}*3*{body}*{body} * {body}", macros)
}

test "macros that each use the one before twice don't take for ever" {
  macros = List.filled_by(100, at => "#define M{at + 1} (M{at} * M{at})\n").join("")
  expect value("M100 + 1", "#define M0 1\n{macros}") == "2"
  expect body_of("#define M0 1\n{macros}struct A \{ void (*f)(int a[M100]); };")
    .ends_with("[M100]); };")
}

test "a length that overflows one machine's int is a mistake" with scenarios {
  screen = "#define SIDE 200\nstruct Screen \{ uint8_t dots[SIDE * SIDE]; };"
  rules = rules_of([wren(), crane()])
  with_tool(() => {
    expect run_on("", rules, "screen.h", screen) == CommandResult {
      exit_code: 2,
      stderr: "onelayout: screen.h:2:30: 200 * 200 doesn't fit in wren's int\n",
    }
  })
}
