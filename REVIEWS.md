# Reviews

## 2027-01-07, at 344866d
Two bugs, both of which give a header that a compiler rejects or warns of. I found no wrong size, offset, swap mark, sample or assertion, and no panic.

### What I tried
- 8,000 generated records on machines with odd widths and alignments, against a model of my own: the new layouts, lost values, sample bytes and asserted sizes.
- 4,000 generated headers with typedefs, enums, macros, guards, comments between any two tokens, and each kind of line break. I checked that their comments survive, that `--assert` only adds lines, that the command's own header comes back unchanged, and that gcc accepts the assertions. Then 32,000 copies of them that were damaged or cut short.
- By hand: names that `<stdint.h>` has, structs out of order, UTF-8 comments, the size limits' edges, a link, a folder, a full disk, and the gaps that README.md and NOTES.md name.
- 20,000 records with 100,000 macros, 500 machines, and an array of a million numbers. Each took under a second.

The cases below use example/machines.txt, `--only declarations` and `gcc -std=c11`.

### Bug 1: a name that `<stdint.h>` also has breaks the new header, with no warning
    enum Size { SIZE_MIN, SIZE_MAX };
    struct Shirt { enum Size size; };

**The right answer** is a header that compiles, as this input does, since rule 9 says that every member and type name means what it did. Or else it's a mistake, with exit code 2, as a member named `uint8_t` is.

**What it did:** it exited with 0 and no warning, and put `#include <stdint.h>` above the enum. gcc stops at `SIZE_MAX`, with "expected identifier before '(' token".

The same happens with a field named `SIZE_MAX`, and with `typedef long long intmax_t;` or `typedef unsigned int uint_fast16_t;` ("conflicting types"), which a header for an old compiler may well have. `#define SIZE_MAX 64` gets gcc's warning that it's redefined.

### Bug 2: a declaration can be moved above a struct that it needs
    struct Outer { struct Inner i; };
    struct Cell { int x; };
    struct Inner { struct Cell (*rows)[8]; };

**The right answer** has `Cell`, `Inner` and `Outer`, in that order, which compiles. README.md says that structs can come in any order, and that what a declaration needs is moved before it. `Cell` was already above `Inner`.

**What it did:** it printed `Inner`, `Outer`, `Cell`. gcc stops with "array type has incomplete element type 'struct Cell'", so the portable `Cell` can't be used either.

A function pointer's parameter goes wrong too:

    struct Outer { struct Inner i; };
    struct Event { int x; };
    typedef void (*Handler)(struct Event *);
    struct Inner { Handler h; };

`Handler` is printed first and `Event` last, so `Handler` now takes some other `struct Event`, against rule 9. gcc warns that the struct is "declared inside parameter list", and calls `void on(struct Event *e); Handler h = on;` an incompatible pointer type.

### For the owner to decide
README.md or NOTES.md allows each of these, but they could hurt, and none gets a warning.

1. **A macro that sets up a standard header stops working,** since the `#include`s are moved above all macros. With `#define NDEBUG` and then `#include <assert.h>`, `assert(0)` does nothing under the old header, and aborts under the new one. With `#define _GNU_SOURCE`, `#include <stdio.h>` and `struct A { off64_t *p; };`, the old header compiles and the new one doesn't. This sits badly with rule 9. Should such a macro keep its place, or get a warning?
2. **`--assert` can pass on a machine that's described wrongly,** if padding hides the difference. On machines with `int 4` and `enum int`, `enum Mode { OFF, ON }; struct S { enum Mode m; int32_t x; };` is asserted to have 8 bytes. That holds under `-fshort-enums` too, where `m` has 1 byte, and so 3 of the 4 that the others read are padding. Should each field's offset and size be asserted as well?
3. **A macro that holds a record's size goes stale.** After `#define STAMP_SIZE 6`, the example's `Stamp` grows to 16 bytes, and `unsigned char raw[STAMP_SIZE]` still has 6. A length can't use `sizeof`, so that's the only way to write such a buffer. Should `sizeof` be allowed there, or README.md warn of this?
4. **A file that only sets a flag is taken for a guard.** If it has just `#ifndef USE_CRC`, `#define USE_CRC` and `#endif`, the new header doesn't define `USE_CRC`. Should a guard with nothing inside it be refused?

## 2027-01-07, second review, at 5576ddf
Two small bugs: some pointer fields stop the whole run, and a `#define` can be lost. I found no panic, and no wrong size, offset or sample for standard C. The code hasn't changed since the review above, so its bugs and questions still stand.

### What I tried
- 30,000 generated lengths with macros, suffixes and negative members, on machines whose `int` has 2, 3, 4 or 8 bytes, described before or after the struct. The 8,185 that were accepted all have the value that my model of C's arithmetic gives on each machine.
- A sample's 501 printed values, pasted into C. gcc stores the floats, doubles and 64-bit integers as the sample's bytes.
- About 50 headers by hand, most of them also given to gcc and read back: unusual pointers, typedefs of arrays of typedefs, quotes and comments in macros, odd bytes in comments, and initializers.
- Pipes as files, a file name that isn't UTF-8, closed streams, and repeated options.
- 19 shapes of large input, such as 80,000 fields, members, parameters, parentheses or assertions to read back. The time grew in step with the size, and the slowest took 3.3 seconds.

The cases below use example/machines.txt, unless they name other machines.

### Bug 1: some pointers are refused, where they should be reported as raw addresses
    struct Good { int x; };
    struct Buf { char *restrict p; };

**The right answer** is that `Good` is repaired and `Buf` is unportable, with exit code 1, as it is without `restrict`. README.md says that a field can be a pointer, and doesn't list this among what's refused. Rule 4 says that such a record is reported as unportable.

**What it did:** it printed only `2:29: expected ';', but found 'p'`, and exited with 2. So there's no report on `Good` either.

These are valid C too, and also exit with 2:

| Input | Message |
|-|-|
| `typedef void Handle; struct Buf { Handle *p; };` | `unknown type 'void'` |
| `typedef FILE Stream; struct S { Stream *p; };`, after `#include <stdio.h>` | `unknown type 'FILE'` |
| `struct S { void (*(*table)[4])(void); };` | `expected a field's name, but found '('` |
| `struct S { int (*p)[]; };` | `expected an array length of 1 or more, but found ']'` |

The first of those also breaks rule 8, since a plain `void *p` is accepted.

### Bug 2: a `#define` is lost if an earlier file's guard has its name
The first file is this, and the second has just `#define RADIO`:

    #ifndef RADIO
    #define RADIO
    struct A {int a;};
    #endif

**The right answer** is a header with `#define RADIO`, or else a mistake. The second file's line isn't a guard, and README.md says that any `#define` is copied, as does rule 9.

**What it did:** the new header defines only `ONELAYOUT_RADIO`, and there's no warning. With the files in the other order, it defines both.

### Another input for the first review's bug 2
`enum E` is printed last, under the `struct I` that needs it, and gcc rejects the header:

    struct O { struct I i; };
    typedef int T;
    enum E {X};
    struct I { void (*f)(char b[sizeof(enum E)], T); };

### For the owner to decide
README.md and NOTES.md don't rule these out, but they could hurt, and the command warns of none.

1. **Padding takes an initializer's values.** `struct Port { uint8_t id; uint32_t baud; };` gets `_pad0` between its fields. So `struct Port p = {1, 110};` has a `baud` of 110 under the old header and 0 under the new one, and `gcc -std=c11` says nothing. A copied macro such as `#define DEFAULTS { 1, 9600 }` also gives 0. Should README.md tell people to name the fields in their initializers?
2. **The wire's byte order can change by accident.** Make a header with `--wire big`, and run the command on it with just `--assert`. The result travels little-endian, although the input's first line says big-endian, and the assertions still hold. Adding a machine can do the same: heron and then wren give big-endian, and adding crane gives little-endian. A machine that isn't rebuilt then reads garbled records. Should a header's own order be kept, or a change of it be warned of?
3. **A "repaired" record can be too large to compile,** since gcc's limit is half of what a pointer can address. For i386 and amd64, `struct S { long a[300000000]; };` compiles with `gcc -m32`, but its repair "exceeds maximum object size". With wren's 2-byte pointers, a mere `int samples[10000]` passes that half, at 40,000 bytes, though I had no 16-bit compiler to try. Should the limit be halved?
4. **A packing word is taken for a tag.** `typedef struct __packed { uint8_t a; uint32_t b; } Foo;` is reported as `struct __packed`, with `b` at three different old offsets. Where the compiler supplies that word, as with `gcc -D'__packed=__attribute__((packed))'`, `Foo` had 5 bytes and no gap, and the repair makes it 8. There's no `#include` to warn of. Should such a tag be refused?
