# Reviews

## 2027-01-07, at 344866d
Two bugs, both of which give a header that a compiler rejects or warns of. I found no wrong size, offset, swap mark, sample or assertion, and no panic.

### What I tried
- 8,000 generated records on machines with odd widths and alignments, against a model of my own: the new layouts, lost values, sample bytes and asserted sizes.
- 4,000 generated headers with typedefs, enums, macros, guards, comments between any two tokens, and each kind of line break. I checked that their comments survive, that `--assert` only adds lines, that the command's own header comes back unchanged, and that gcc accepts the assertions. Then 32,000 copies of them that were damaged or cut short.
- By hand: names that `<stdint.h>` has, structs out of order, UTF-8 comments, the size limits' edges, a link, a folder, a full disk, and the gaps that README.md and NOTES.md name.
- 20,000 records with 100,000 macros, 500 machines, and an array of a million numbers. Each took under a second.

The cases below use example/machines.txt, `--only declarations` and `gcc -std=c11`.

### Bug 1: a name that `<stdint.h>` also has breaks the new header, with no warning
    enum Size { SIZE_MIN, SIZE_MAX };
    struct Shirt { enum Size size; };

**The right answer** is a header that compiles, as this input does, since rule 9 says that every member and type name means what it did. Or else it's a mistake, with exit code 2, as a member named `uint8_t` is.

**What it did:** it exited with 0 and no warning, and put `#include <stdint.h>` above the enum. gcc stops at `SIZE_MAX`, with "expected identifier before '(' token".

The same happens with a field named `SIZE_MAX`, and with `typedef long long intmax_t;` or `typedef unsigned int uint_fast16_t;` ("conflicting types"), which a header for an old compiler may well have. `#define SIZE_MAX 64` gets gcc's warning that it's redefined.

### Bug 2: a declaration can be moved above a struct that it needs
    struct Outer { struct Inner i; };
    struct Cell { int x; };
    struct Inner { struct Cell (*rows)[8]; };

**The right answer** has `Cell`, `Inner` and `Outer`, in that order, which compiles. README.md says that structs can come in any order, and that what a declaration needs is moved before it. `Cell` was already above `Inner`.

**What it did:** it printed `Inner`, `Outer`, `Cell`. gcc stops with "array type has incomplete element type 'struct Cell'", so the portable `Cell` can't be used either.

A function pointer's parameter goes wrong too:

    struct Outer { struct Inner i; };
    struct Event { int x; };
    typedef void (*Handler)(struct Event *);
    struct Inner { Handler h; };

`Handler` is printed first and `Event` last, so `Handler` now takes some other `struct Event`, against rule 9. gcc warns that the struct is "declared inside parameter list", and calls `void on(struct Event *e); Handler h = on;` an incompatible pointer type.

### For the owner to decide
README.md or NOTES.md allows each of these, but they could hurt, and none gets a warning.

1. **A macro that sets up a standard header stops working,** since the `#include`s are moved above all macros. With `#define NDEBUG` and then `#include <assert.h>`, `assert(0)` does nothing under the old header, and aborts under the new one. With `#define _GNU_SOURCE`, `#include <stdio.h>` and `struct A { off64_t *p; };`, the old header compiles and the new one doesn't. This sits badly with rule 9. Should such a macro keep its place, or get a warning?
2. **`--assert` can pass on a machine that's described wrongly,** if padding hides the difference. On machines with `int 4` and `enum int`, `enum Mode { OFF, ON }; struct S { enum Mode m; int32_t x; };` is asserted to have 8 bytes. That holds under `-fshort-enums` too, where `m` has 1 byte, and so 3 of the 4 that the others read are padding. Should each field's offset and size be asserted as well?
3. **A macro that holds a record's size goes stale.** After `#define STAMP_SIZE 6`, the example's `Stamp` grows to 16 bytes, and `unsigned char raw[STAMP_SIZE]` still has 6. A length can't use `sizeof`, so that's the only way to write such a buffer. Should `sizeof` be allowed there, or README.md warn of this?
4. **A file that only sets a flag is taken for a guard.** If it has just `#ifndef USE_CRC`, `#define USE_CRC` and `#endif`, the new header doesn't define `USE_CRC`. Should a guard with nothing inside it be refused?
