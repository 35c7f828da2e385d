import server/scenarios { CommandResult }
import ./examples { birds, crane, heron, plan_of, rules_of, three_machines, with_small_enums, wren }
import ./machine { Machine }
import ./main { run_on, with_tool }

fn revised(declarations: Str, machines: [Machine] = birds()) -> Text {
  plan = plan_of([declarations], rules_of(machines))
  plan.outcomes.map(outcome => declaration(plan, outcome).utf8_lossy()).join("")
}

const commented = `
  // heading
  struct A { // opening
    const int a, // first
      b[2][3]; /* second */
    /* above */
    unsigned char c;
    // closing
  }; // after
  `

test "a repaired record keeps its comments and qualifiers" {
  expect revised(commented)
    == `
      // heading
      struct A {
        // opening
        const int32_t a;  /* onelayout: swap on heron */  // first
        const int32_t b[2][3];  /* onelayout: swap each on heron */  /* second */
        /* above */
        uint8_t c;
        uint8_t _pad0[3];
        // closing
      };  // after
      `
      + "\n"
}

test "a record that agrees is copied letter for letter" {
  text = "// a\nstruct  A\n\{\tshort int a ,b[0x2]; // b\n\n/* c */ } ;\n"
  expect revised(text, [wren(), crane()]) == text
}

test "a record that differs only in byte order gains only marks" {
  expect revised(`struct A { short a; uint8_t b[2]; }; struct B { struct A a; };`).lines() == [
    `struct A { short a;  /* onelayout: swap on heron */ uint8_t b[2]; };`,
    `struct B { struct A a;  /* onelayout: swap its marked fields on heron */ };`,
  ]
}

test "an unportable record is flagged and copied" {
  expect revised(`struct A { int a; void *b; };`).lines()
    == ["/* onelayout: UNPORTABLE, so it's left as it was */", `struct A { int a; void *b; };`]
}

test "a second run changes nothing" {
  once = revised(commented + "\nstruct B \{ void *a; };")
  expect revised(preamble(plan_of([commented], three_machines)).utf8_lossy() + once) == once
}

test "a mark that's out of date is removed" {
  text = "struct A \{\n  short a;  // a\n};\n"
  expect revised(revised(text), [wren(), crane()]) == text
}

test "removing a mark never joins two words" {
  text = `struct A { unsigned/* onelayout: a */short b; short  /* onelayout: c */d; };`
  expect revised(text, [crane()]).lines() == [`struct A { unsigned short b; short d; };`]
}

test "a comment on an #include's line isn't given to the next struct" {
  record = "// a\nstruct A \{ uint8_t a; };\n"
  expect revised("# /* b */ include /* c */ <pins.h> /* d\n */ // e\n{record}") == record
}

test "an everyday header is read as it is, and the new one takes its place" with scenarios {
  rules = rules_of([with_small_enums(wren()), heron(), crane()])
  game = `
    #ifndef GAME_H
    #define GAME_H
    #include <stdint.h>

    #define NAME_LEN 6  /* letters */
    #define PLAYERS 2u
    #define TITLE "Hi-score"

    typedef unsigned char byte;
    typedef unsigned int word;
    typedef int Spot[2];

    // What the player is doing.
    typedef enum { IDLE, RUNNING, DEAD = 1 << 3 } State;

    typedef struct {
      byte name[NAME_LEN + 1];
      word score;
      State state;
      Spot at;
    } Player;

    typedef struct Game {
      Player players[PLAYERS];
    } Game;

    #endif /* GAME_H */
    `
  wire = `
    /* onelayout: Records travel little-endian, and marked fields are swapped on heron. */
    #ifndef ONELAYOUT_GAME_H
    #define ONELAYOUT_GAME_H
    #include <stdint.h>

    #define NAME_LEN 6  /* letters */
    #define PLAYERS 2u
    #define TITLE "Hi-score"

    typedef unsigned char byte;

    typedef unsigned int word;

    typedef int Spot[2];

    // What the player is doing.
    typedef enum { IDLE, RUNNING, DEAD = 1 << 3 } State;

    typedef struct {
      byte name[NAME_LEN + 1];
      uint8_t _pad0[1];
      uint32_t score;  /* onelayout: swap on heron */
      uint32_t state;  /* onelayout: swap on heron */
      int32_t at[2];  /* onelayout: swap each on heron */
    } Player;

    typedef struct Game {
      Player players[PLAYERS];  /* onelayout: swap its marked fields on heron */
    } Game;

    #endif
    `
  found = `
    Records travel little-endian, and marked fields are swapped on heron.

    Player: repaired, 24 bytes
      first disagreement: score is at offset 7 on wren; at offset 8 on heron, crane
      1 byte of padding before score
      score: word becomes uint32_t
      state: State becomes uint32_t
      at: Spot becomes int32_t
      swap on heron: score, state, at

    struct Game: repaired through its inner records, 48 bytes
      first disagreement: inside players, which is a Player at offset 0
      swap on heron: players
    `
  with_tool(() => {
    header = CommandResult { exit_code: 0, stdout: "{wire}\n" }
    expect run_on("--only declarations ", rules, "game.h", game) == header
    expect run_on("--only declarations ", rules, "wire.h", wire) == header
    expect run_on("--only findings ", rules, "game.h", game)
      == CommandResult { exit_code: 0, stdout: "{found}\n" }
  })
}
