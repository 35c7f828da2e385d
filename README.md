# onelayout

onelayout is a command for people whose computers exchange raw C structs. Different machines give an `int` different sizes, and leave different gaps between fields, so one machine misreads what another wrote. You give the command your structs and each machine's rules. It shows where the machines first disagree, and rewrites the structs with fixed-width types and explicit padding until they agree on every offset. It also marks the fields whose bytes have to be swapped.

It's [proved](#whats-proved) that a repaired struct has the same layout on all your machines, and that no field loses a value. Reading your files and printing the results are [only tested](#whats-only-tested).

## Repairing a struct
Build the command first.

    stet build -o tmp/onelayout

The file [example/sensor.txt](example/sensor.txt) describes three machines and one struct, which has 3 bytes on wren, 4 on heron and 8 on crane.

    machine wren { order little; char unsigned; int 2; long 4; pointer 2; align 1; }
    machine heron { order big; char signed; int 2; long 4; pointer 4; align 2; }
    machine crane { order little; char unsigned; int 4; long 8; pointer 8; align 8; }

    struct Sensor {
      unsigned char id;
      int level;
    };

The findings say what's wrong, and what the command does about it. It calls a struct a *record*.

    $ tmp/onelayout --only findings example/sensor.txt
    Records travel little-endian, and marked fields are swapped on heron.

    struct Sensor: repaired, 8 bytes
      first disagreement: level is at offset 1 on wren; at offset 2 on heron; at offset 4 on crane
      id: unsigned char becomes uint8_t
      3 bytes of padding before level
      level: int becomes int32_t
      swap on heron: level

The declarations are a C header that takes the place of yours. With it, the struct has 8 bytes on all three machines, and heron has to reverse the bytes of `level` whenever it sends or receives one.

    $ tmp/onelayout --only declarations example/sensor.txt
    /* onelayout: Records travel little-endian, and marked fields are swapped on heron. */
    #include <stdint.h>

    struct Sensor {
      uint8_t id;
      uint8_t _pad0[3];
      int32_t level;  /* onelayout: swap on heron */
    };

To change a record later, edit your original declarations and run the command again. Don't edit the command's header: `_pad0` is read back as an ordinary field, so the old padding would stay and more would be added.

## Running the command
The command reads the named files, or else standard input, so your machines and headers can be in separate files.

    tmp/onelayout example/machines.txt example/weather.h
    tmp/onelayout --only declarations example/machines.txt example/weather.h > tmp/wire.h

The first of those prints the whole report, [example/report.txt](example/report.txt), which has four sections.

| Section | What it has |
|-|-|
| `findings` | Each record's first point of disagreement, and what was changed |
| `declarations` | A C header that takes the place of yours, with your comments and a mark on each field to swap |
| `tables` | For each machine, every field's offset and size, new and old |
| `samples` | A value for every number in a record, and the bytes on the wire and on each machine |

`--only SECTION` prints just one, which helps with huge arrays, since `samples` has a line for each number.

A record that can't be repaired is reported as *unportable*, as weather.h's `Queue` is, since it holds a pointer. The exit code is 0 if every record is portable, 1 if one isn't, 2 for a mistake in the input, and 3 if the output couldn't all be written.

### Choosing the byte order
`--wire little` or `--wire big` chooses the byte order that records travel in, which is called the *wire's* order. Without it, a header that's read back keeps its order: a comment that begins `/* onelayout: Records travel big-endian`, or `little-endian`, sets it, and two that differ are a mistake. The default is the order that most of the machines have, or else the first machine's.

### Having your compiler check the sizes
`--assert` has your compiler check the sizes, so that a machine that's described wrongly, or a packing option, stops the build if it changes one. It needs a compiler that has `_Static_assert`, which came with C11.

    tmp/onelayout --assert --only declarations example/machines.txt example/weather.h > tmp/wire.h

Each portable record then has a line like this under it, unless it has no tag and its typedef names are all pointers or arrays:

    _Static_assert(sizeof(struct Stamp) == 16, "onelayout: struct Stamp should be 16 bytes");

Only sizes are checked, and not offsets or byte order. If the command reads its own header, it drops these lines, and `--assert` writes them afresh. If `sizeof` is one of your macros, you get a comment in place of each.

## The input
Machines and structs can come in any order, in any of the files, but a macro, enum, member or typedef has to be declared before it's used. Sizes are in bytes.

    machine heron {
      order big;       // or little
      char signed;     // or unsigned: the sign of plain char
      int 2;           // sizes run from 1 to 8, so a 24-bit int is fine
      long 4;
      pointer 4;
      align 2;         // a number is aligned to its size, up to this: 1, 2, 4, 8 or 16

      // These are optional.
      short 2;         // the default
      long long 8;     // the default
      double 8;        // the default, or else 4
      enum int;        // the default, or else smallest: the fewest of 1, 2, 4 or 8 bytes that will do
      align 4 for 8;   // an exception: 8-byte numbers are aligned to 4
      record align 2;  // no struct is aligned to less than this, which is 1 by default
    }

    #define SIDES 4
    typedef enum { OPEN, CLOSED } Kind;
    typedef struct { int x, y; } Point;
    struct Path { Kind kind; Point corners[2][SIDES + 1]; };

A field can be one of C's ordinary integers, `int8_t` to `uint64_t`, `float`, `double`, an enum, another struct, a pointer, an array of those, or a typedef for any of them. A typedef may also name `void`, or a type such as `FILE` that you haven't declared, but a field can only point to that. Every machine is taken to have the fixed-width integers, two's complement, and IEEE floats. A `float` has 4 bytes. If the machines' `double` sizes differ, no type holds every value on them all, so a record with one is unportable.

- **Guards.** A file may have `#pragma once`, or `#ifndef X`, `#define X` and `#endif` around all of it. The new header gets the first guard, with `ONELAYOUT_` before its name.
- **Macros.** Any `#define` is copied. A macro's name can't be anywhere in a declaration but an array's length or a member's value, even in one that comes before the macro.
- **Lengths and values** may use numbers with C's suffixes, macros without parameters, members, parentheses and `+ - * / << |`. A macro is replaced as text. Each operator's result must be at least 0 and fit every machine's `int`, but a member may be set to a negative number.
- **Enums.** Every member must fit every machine's `int`. An enum is unsigned unless a member is negative, and a field can hold any integer of its width and sign.
- **Typedefs** may declare a struct or an enum in place. In a rewritten struct, a field keeps its typedef's or enum's name unless its width or sign changes on some machine.

**These are refused:** unions, bit-fields, functions, variables, assertions of your own (a repair could make them false), a struct or an enum that's declared inside a struct, a type that you haven't declared (unless it's only pointed to), and every directive but `#include`, `#define` and the guards. So are these names, which would break the new header:
- a macro, typedef or member with any name that C11's `<stdint.h>` defines, for the widths 8, 16, 32 and 64
- a field or tag with the name of one of its macros, such as `SIZE_MAX`
- a field, tag, typedef or member whose name is a C11 keyword

## The new header
The new header has every macro, enum, typedef and forward declaration as you wrote it, in your order, except that what a declaration needs is moved before it. That includes a struct that it points to an array of, and what a function pointer's parameters rely on. Declarations that compile in your order keep it. A macro or typedef that's repeated word for word is copied once, and declaring any other name twice is a mistake.

No `#include` is followed. Those that name one of C11's 29 standard headers in `<...>` are copied to the top of the declarations, once each and in the order that they first appear, with `<stdint.h>` just before the first. A macro that comes before one of them, as `NDEBUG` may, keeps its place among them, unless it's inside a declaration. Any other `#include` is dropped, and **the command can't know what it does.** If it changes how structs are packed, as `<pshpack1.h>` does, the old offsets and the word "unchanged" may be wrong. So each gives a warning on standard error, which doesn't affect the exit code:

    onelayout: p.h:1:1: warning: <pshpack1.h> isn't read, so any packing that it sets is ignored

## Limits
The command warns of none of these.
- Padding takes an initializer's values unless you name the fields. Write `{ .id = 1, .baud = 110 }`, and not `{ 1, 110 }`.
- A macro that holds a record's size isn't updated.
- Adding a machine can change the default byte order. `--wire` keeps it fixed.
- A packing word, as in `struct __packed {`, is taken for a tag.
- A guard's name is lost, even if it's meant as a flag, or a later file defines it again.
- A compiler may refuse a record that fills half of its address space.

[NOTES.md](NOTES.md) has the finer rules, and the limits on moving declarations and on reading a header back.

## What's proved
These hold for any records, down through every inner one, on any machines that follow C's layout rule and are as you described them. They're about what the command works out, and **reading your text and printing the results are only tested.** [src/rules.stet](src/rules.stet) states most of the rules.

Machines *agree* on a record if it has the same size and offsets on all of them, and each of its numbers has the same width and sign. Their byte orders may still differ.

### Repairs
- The machines agree on every record that's reported as repaired or unchanged, and on each record inside it.
- Such a record's fields keep their names, order and lengths. On every machine, each field can hold every value that it could hold on any of them.
- A record that the machines already agree on keeps its fields and its layouts. Any other is rewritten only if repairing its inner records isn't enough.
- No machine adds padding of its own between or after a rewritten record's fields. An inner record that wasn't rewritten may still have gaps.
- A rewritten record has just the size that the narrowest common widths and the strictest alignments give it.
- A number in a rewritten record keeps its typedef's or enum's name, unless its width or sign changes on some machine. Choosing the name is proved, and that it reaches the header is only tested.

### Findings
- The machines agree on every field before the one that's reported, and disagree on that one, or else on the record's size. They're said to agree only if they do.
- A record with a raw address in it, however deep, is unportable. So is one with a `double`, if the machines differ on its size.
- Any other record is portable, unless its common size, or an inner record's, is too large for some machine's pointer.
- The repair stops with the error "over 2^56 bytes" only if some record would pass 2^56 bytes, counting 8 bytes for each number and 15 for each possible gap.

### Byte order and assertions
- In a portable record, swapping just the fields that are chosen for a machine puts every number in the wire's byte order, at any depth. No field is chosen in vain.
- The wire has the order that `--wire` gives. Without that, it has the order of every comment that was found to give one. Finding those comments is only tested.
- `--assert` chooses a size for each portable record that has a name, and for no other. It's the record's size on every machine. Finding whether a record has a name is only tested.

### Layouts, lengths and order
- Each number has the size, sign and alignment that its machine's rules give it. An enum's sign and smallest width are the right ones for its members' values.
- A record's old layouts follow from the old declarations, and its new ones from the inner records as they're finally declared.
- If a length or a member's value is accepted, each operator in it gives the exact result. That result fits every machine's `int`, and is at least 0 unless the operator is a leading `+` or `-`.
- Every record that was read is handled once, after those that it contains.
- Each declaration gets one place in the order, after all that it was found to need. Finding what it needs, deciding whether its pointers call for any move, choosing which declaration gives a parameter its tag, and moving macros up among the `#include`s are only tested.

## What's only tested
No proof covers the following.
- Reading the input, including a machine's defaults and exceptions, what each typedef stands for, and working out an array's count from its lengths.
- Replacing macros, the operators' precedence, which numbers are unsigned, and that every machine has a say in each length and member.
- Guards, and that each macro, enum and typedef is copied and keeps its meaning.
- That `--assert` changes nothing else, and telling the command's own assertions from yours.
- Which `#include`s are copied, which are warned of, and which macros are printed among them.
- Which inputs are refused as mistakes, such as a struct that contains itself.
- All of the printing. That includes the header's type names and comments, the padding's names and written lengths, turning the chosen swaps into marks, and the samples' values and bytes.
- Which way a field is said to differ (its offset, inside, width or sign), which fields or machine are blamed for an unportable record, the wire's default order, and the exit codes.
- That the command ends, and doesn't panic. Indexes, sums and the lookup of an inner record are checked at run time wherever they aren't proved.

The tests compare the printed report with a plain model, on generated machines that vary every rule. The model repairs the structs itself, stores each sample's values on each machine, and follows the header's marks to the wire's bytes. The same structs are then disguised by typedefs and macros, and must give the same report. Other models say where C compilers end a comment or an `#include`, which pointers C allows, and whether an order of declarations compiles and keeps its meaning.

A script has gcc confirm the tables, sample bytes and assertions as four different machines, one of them with the smallest enums, confirm the macros and the members' values, and compile headers that use the standard library's types, or whose structs have moved. None of those four has a 4-byte `double`, so only the model and the examples check that.

To check all of this, run `stet prove --thorough` and then `stet test --thorough --scripts`.

## Speed
The whole report on 20,000 records, or on an array of a million numbers, takes under a second. As in a compiler, macros are replaced afresh in each length, so 5,000 that each build on the last, and are each used, take about 8 seconds.
