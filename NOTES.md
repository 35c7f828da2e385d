# Notes

## Open questions
- **Should plain `char` grow when it's signed on one machine and unsigned on another?** It can then hold anything from -128 to 255, and no byte holds all of those. The spec says that no field loses a value, so it counts as a disagreement and becomes `int16_t`, even in an array that's meant as text. The findings say so, and suggest `unsigned char`.
- **Should the rest of a record be repaired when it holds a raw address?** No layout makes an address mean anything on another machine, so the record is reported and left as it is, along with every record that contains it.
- **Do machines agree on a record if they differ only in byte order?** Here they do: its fields and offsets stay as they are, and it only gains comments that mark the swaps.

## Rules that must always hold
1. A repaired record has the same size and field offsets on all of my machines.
2. No field loses a value that it could hold on one of my machines, and no field is dropped, renamed or moved past another.
3. A record that my machines already agree on stays unchanged.
4. A record with a raw address in it, however deep, is reported as unportable.
5. The disagreement that I'm shown is the first one in the record.
6. If I swap just the marked fields, every machine reads the same values, and the sample bytes are what each machine really holds.
