# Notes

## Open questions
None.

## Rules that must always hold
1. A repaired record has the same size and field offsets on all of my machines.
2. No field loses a value that it could hold on one of my machines, and no field is dropped, renamed or moved past another.
3. A record that my machines already agree on stays unchanged.
4. A record with a raw address in it, however deep, is reported as unportable. So is one with a `double`, if my machines' `double` sizes differ.
5. The disagreement that I'm shown is the first one in the record.
6. If I swap just the marked fields, every machine reads the same values, and the sample bytes are what each machine really holds.
7. Running the command on its own header changes nothing.

## Other rules
- At each field, the offset is compared first, then the inside of an inner record, the width and the sign. The record's size comes last. Byte order is named only if nothing else differs.
- Machines that differ only in byte order agree. The record's fields and offsets stay as they are, and it only gains comments that mark the swaps.
- A disagreement inside an inner record is reported as that field. The inner record's own findings say where.
- If repairing its inner records is enough, a record's own declaration stays as it is.
- In a rewritten record, every ordinary integer gets the narrowest fixed width that will do, even one that the machines agree on. Plain `char` stays if they agree on its sign.
- Plain `char` that's signed on one machine and unsigned on another is a disagreement, and becomes `int16_t`, even in an array that's meant as text. The findings say so, and suggest `unsigned char`.
- Padding is an array of `uint8_t` named `_pad0`, `_pad1` and so on, skipping names that are taken.
- `_pad0` in the input is an ordinary field, since dropping it would move offsets that are in use. The samples give it values.
- A number of an odd size is aligned to the largest power of two that divides that size, up to the machine's `align`.
- Every pointer, `intptr_t` and `uintptr_t` is a raw address, even if its size agrees. Its byte order isn't compared.
- A record with a raw address, or with a `double` whose size differs, is left unrepaired, along with every record that contains it.
- The findings give each such field a line, in field order. A `double`'s line names the machines on which it has 4 bytes, and it has no note in the tables.
- A 4-byte `double` is aligned, swapped and sampled as a `float` is, and is still spelled `double`.
- A record is also unportable if its common size wouldn't fit in one machine's pointer. One of over 2^56 bytes is an error in the input.
- An unportable record has no swap marks and no sample. Its tables show it with its inner records repaired.
- `samples` has no size limit.
- Comments that begin `/* onelayout: ` are the command's own, and are written afresh on each run.
- Comments above, in and beside a struct are kept, in whatever encoding they have, and others are dropped.
- A backslash at the end of a line, or `??/`, is refused where it would make a `//` comment run on, or would join the two halves of a `*/`.
- Include guards are refused.
- Comments after the `#` on an `#include`'s line are dropped, and anything else after its name is refused.
- The warnings about `#include`s come before the report, in the input's order, even for a name that's repeated. `"stdio.h"` in quotes gets one, and so does a macro that stands for a name.
- An input with a mistake gets just that one line, and no warnings.
