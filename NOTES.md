# Notes

## Rules that must always hold
1. A repaired record has the same size and field offsets on all of my machines.
2. No field loses a value that it could hold on one of my machines, and no field is dropped, renamed or moved past another.
3. A record that my machines already agree on stays unchanged.
4. A record with a raw address in it, however deep, is reported as unportable. So is one with a `double`, if my machines' `double` sizes differ.
5. The disagreement that I'm shown is the first one in the record.
6. If I swap just the marked fields, every machine reads the same values, and the sample bytes are what each machine really holds.
7. Running the command on its own header, with the same options, changes nothing.
8. Each record is judged, repaired, swapped and sampled just as if its typedefs, enums and lengths were written out plainly for each machine.
9. Every macro, member and type name that I declared is in the new header, and means what it did, apart from the guards and the structs' repairs.
10. Every assertion that `--assert` writes is true on each machine, as I described it.
11. `--assert` only adds lines to the declarations. The findings, tables, samples, warnings and exit code are the same without it.
12. Reading a header back never changes the wire's order unless I ask. This has one limit:
    - A byte-order comment in the middle of a `#define` is copied with the macro, so a header on which `--wire` overrode it needs `--wire` again.
13. Moving a declaration never changes what it means, or stops it compiling. This has two limits:
    - A parameter's tag that nothing earlier names needs nothing. So it comes to mean my struct, if that's moved above it for another reason.
    - A parameter's length isn't followed on through a struct's pointers, as in `a->b->size`, so a move can stop it compiling.

## Other rules

### Disagreements
- At each field, the offset is compared first, then the inside of an inner record, the width and the sign. The record's size comes last.
- A disagreement inside an inner record is reported as that field. The inner record's own findings say where.
- Byte order is named only if nothing else differs, and the record then gains only the comments that mark its swaps.
- A number of an odd size is aligned to the largest power of two that divides that size, up to the machine's `align`.

### Repairs
- In a rewritten record, every ordinary integer gets the narrowest fixed width that will do, even one that the machines agree on.
- Plain `char` stays if the machines agree on its sign. Otherwise it becomes `int16_t`, even in an array that's meant as text. The findings say so, and suggest `unsigned char`.
- A field that loses its typedef's name gets the typedef's `const` and `volatile`, and its lengths.
- A 4-byte `double` is aligned, swapped and sampled as a `float` is, and is still spelled `double`.
- Padding is an array of `uint8_t` named `_pad0`, `_pad1` and so on, skipping names that a field or a macro has.
- `samples` has no size limit, and gives values to padding that was read from the input.

### Unportable records
- Every pointer, `intptr_t` and `uintptr_t` is a raw address, even if its size agrees. Its byte order isn't compared.
- An unportable record is left unrepaired, along with every record that contains it. It has no swap marks and no sample, and its tables show it with its inner records repaired.
- The findings give a line to each field that's to blame, in field order. A `double`'s line names the machines on which it has 4 bytes, and it has no note in the tables.

### Types and names
- `restrict` can follow a `*`, or qualify a typedef of a pointer, and is a mistake anywhere else.
- A pointer is refused if it's `_Atomic`, or points to a union, and so is a typedef of a function or of an array with no length.
- A struct with no tag and several typedef names is called by the first that isn't a pointer or an array, or else by the first.
- "Word for word" ignores spaces and comments, and covers a typedef that declares a struct or an enum. The repeat's comments are dropped. `struct Node;` is copied each time.
- A parameter named `SIZE_MAX` isn't refused. Nor is a guard with one of `<stdint.h>`'s names, since it isn't copied. `RSIZE_MAX`, from C11's optional Annex K, isn't counted among those names.

### Lengths and values
- A minus sign can make a member's whole value negative, as in `-1`, `(-N)` or `-(1 << 3)`. `1 - 2` and `-1 + 2` are mistakes.
- It's a mistake to negate a number that's unsigned on some machine, or to have one in a division with a negative member. So `-0x8000` is refused if an `int` has 2 bytes. So is a shift by as many bits as an `int` has.
- A length keeps its wording unless it's a plain number, and a number with a suffix isn't plain.

### The order of declarations
- What a declaration needs is moved before it in the order that it's used.
- Two declarations that each need the other are a mistake, since the command adds no forward declaration of its own. For `struct Outer { struct Inner i; }; struct Inner { void (*f)(struct Outer *); };`, the message suggests that I add one.
- A pointer can need three things. The forward declaration or typedef that gives a parameter its tag moves up with it. Nothing else is moved for these, unless the header would otherwise break one of them.
  - A pointer to an array of a struct needs that struct, unless it's undeclared or is the one that holds the pointer. So does a parameter that's such an array, or has the struct's `sizeof` in a length.
  - A parameter's length needs an earlier struct that it may look inside, through a cast or another parameter.
  - A parameter gets its tag from the first earlier forward declaration or typedef of it, or else from the struct if that's earlier, or else from the first field that names it. If that can't come first, any declaration that names the tag will do. `tm`, `timespec` and `lconv` can come from their standard headers.

### Comments
- Comments above, in and beside a declaration are kept, in whatever encoding they have, and others are dropped.
- A comment above a guard, an `#include` or one of the command's assertions goes with the next declaration. One in or beside any of those is dropped.
- Comments that begin `/* onelayout: ` are the command's own, and are written afresh on each run. One that gives the wire's order counts wherever it is, even among a machine's rules.
- A backslash at the end of a line, or `??/`, is refused where it would make a `//` comment run on, or would join the two halves of a `*/`.

### Directives
- A `#define` goes on after a backslash that's the last thing on its line. It's refused if blanks follow that, or if it's spelled `??/`, since compilers differ, or if it splits a `/*` or `//`.
- A `#define` between a struct's fields or an enum's members stays there.
- Only comments can follow the name on the line of an `#include` or a guard.
- Only machines, comments and `#pragma once` can be outside a file's guard. A file is read even if an earlier one had the same guard.
- A guard's `#define` can't have a value, since `#ifndef N`, `#define N 10`, `#endif` looks the same, and N would be lost.
- A guard's name is a macro that no length can use, and so is the new header's.
- A repeated `#include` doesn't bring the macros above it to the top. `<stdint.h>` is a repeat unless it's my first standard include, and comes before every macro if I have none.
- The macros among the `#include`s keep their comments, and have no blank lines around them.
- The warnings about `#include`s come before the report, in the input's order, even for a name that's repeated. `"stdio.h"` in quotes gets one, and so does a macro that stands for a name. An input with a mistake gets just that one line, and no warnings.

### Assertions
- An assertion is the command's own if it has just the words that `--assert` would write for some size, even one that's out of date, and names a record that's declared before it. Spaces and comments outside its message make no difference. Any other is mine.
- A macro named `_Static_assert` doesn't stop the assertions, since it may stand in for one that a compiler lacks.
