import ./examples { birds, crane, plan_of, rules_of, three_machines, wren }
import ./machine { Machine }

fn revised(declarations: Str, machines: [Machine] = birds()) -> Text {
  plan = plan_of([declarations], rules_of(machines))
  plan.outcomes.map(outcome => declaration(plan, outcome).utf8_lossy()).join("")
}

const commented = `
  // heading
  struct A { // opening
    const int a, // first
      b[2][3]; /* second */
    /* above */
    unsigned char c;
    // closing
  }; // after
  `

test "a repaired record keeps its comments and qualifiers" {
  expect revised(commented)
    == `
      // heading
      struct A {
        // opening
        const int32_t a;  /* onelayout: swap on heron */  // first
        const int32_t b[2][3];  /* onelayout: swap each on heron */  /* second */
        /* above */
        uint8_t c;
        uint8_t _pad0[3];
        // closing
      };  // after
      `
      + "\n"
}

test "a record that agrees is copied letter for letter" {
  text = "// a\nstruct  A\n\{\tshort int a ,b[0x2]; // b\n\n/* c */ } ;\n"
  expect revised(text, [wren(), crane()]) == text
}

test "a record that differs only in byte order gains only marks" {
  expect revised(`struct A { short a; uint8_t b[2]; }; struct B { struct A a; };`).lines() == [
    `struct A { short a;  /* onelayout: swap on heron */ uint8_t b[2]; };`,
    `struct B { struct A a;  /* onelayout: swap its marked fields on heron */ };`,
  ]
}

test "an unportable record is flagged and copied" {
  expect revised(`struct A { int a; void *b; };`).lines()
    == ["/* onelayout: UNPORTABLE, so it's left as it was */", `struct A { int a; void *b; };`]
}

test "a second run changes nothing" {
  once = revised(commented + "\nstruct B \{ void *a; };")
  expect revised(preamble(plan_of([commented], three_machines)).utf8_lossy() + once) == once
}

test "a mark that's out of date is removed" {
  text = "struct A \{\n  short a;  // a\n};\n"
  expect revised(revised(text), [wren(), crane()]) == text
}

test "removing a mark never joins two words" {
  text = `struct A { unsigned/* onelayout: a */short b; short  /* onelayout: c */d; };`
  expect revised(text, [crane()]).lines() == [`struct A { unsigned short b; short d; };`]
}

test "a comment on an #include's line isn't given to the next struct" {
  record = "// a\nstruct A \{ uint8_t a; };\n"
  expect revised("# /* b */ include /* c */ <pins.h> /* d\n */ // e\n{record}") == record
}
