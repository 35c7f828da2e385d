import ./examples { body_of }

test "a forward declaration is copied where it stands, with its comments" {
  header = `
    // Soon.
    struct  B ;  /* beside */

    struct A { uint8_t a; };

    struct B;

    struct Never;
    `
  expect body_of(header) == header
}

test "a forward declaration doesn't say what's in a struct" {
  expect body_of(`struct B; struct A { struct B b; };`)
    == "a.h:1:11: in A.b, struct B isn't declared"
  expect body_of(`struct B;`) == "no struct is declared"
  expect body_of(`struct B; struct A { struct B b; }; struct B { uint8_t b; };`).lines()
    == ["struct B;", "", `struct B { uint8_t b; };`, "", `struct A { struct B b; };`]
}
