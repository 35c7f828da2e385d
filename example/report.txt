Records travel little-endian, and marked fields are swapped on heron.

struct Stamp: repaired, 16 bytes
  first disagreement: millis is at offset 2 on wren, heron; at offset 8 on crane
  day: unsigned short becomes uint16_t
  6 bytes of padding before millis
  millis: unsigned long becomes uint64_t
  swap on heron: day, millis

struct Reading: repaired, 48 bytes
  first disagreement: taken is at offset 1 on wren; at offset 2 on heron; at offset 8 on crane
  station: unsigned char becomes uint8_t
  7 bytes of padding before taken
  tenths: int becomes int32_t
  trend: char becomes int16_t, to hold -128 to 255 (if it's text, declare it unsigned char)
  2 bytes of padding before pressure
  4 bytes of padding at the end
  swap on heron: taken, tenths, trend, pressure

struct Color: unchanged, 3 bytes
  first disagreement: none

struct Queue: UNPORTABLE
  first disagreement: first is 2 bytes on wren; 4 bytes on heron; 8 bytes on crane
  first is a raw address: send an index or an offset instead
