==== findings ====
Records travel little-endian, and marked fields are swapped on heron.

struct Stamp: repaired, 16 bytes
  first disagreement: millis is at offset 2 on wren, heron; at offset 8 on crane
  day: unsigned short becomes uint16_t
  6 bytes of padding before millis
  millis: unsigned long becomes uint64_t
  swap on heron: day, millis

struct Reading: repaired, 48 bytes
  first disagreement: taken is at offset 1 on wren; at offset 2 on heron; at offset 8 on crane
  station: unsigned char becomes uint8_t
  7 bytes of padding before taken
  tenths: int becomes int32_t
  trend: char becomes int16_t, to hold -128 to 255 (if it's text, declare it unsigned char)
  2 bytes of padding before pressure
  4 bytes of padding at the end
  swap on heron: taken, tenths, trend, pressure

struct Color: unchanged, 3 bytes
  first disagreement: none

struct Queue: UNPORTABLE
  first disagreement: first is 2 bytes on wren; 4 bytes on heron; 8 bytes on crane
  first is a raw address: send an index or an offset instead

==== declarations ====
/* onelayout: Records travel little-endian, and marked fields are swapped on heron. */
#include <stdint.h>

struct Stamp {
  uint16_t day;  /* onelayout: swap on heron */
  uint8_t _pad0[6];
  uint64_t millis;  /* onelayout: swap on heron */  // since midnight
};

// One report from a weather station.
struct Reading {
  uint8_t station;
  uint8_t _pad0[7];
  struct Stamp taken;  /* onelayout: swap its marked fields on heron */
  int32_t tenths[3];  /* onelayout: swap each on heron */  // indoors, outdoors, soil
  int16_t trend;  /* onelayout: swap on heron */
  uint8_t _pad1[2];
  float pressure;  /* onelayout: swap on heron */
  uint8_t _pad2[4];
};

struct Color { uint8_t red, green, blue; };

/* onelayout: UNPORTABLE, so it's left as it was */
struct Queue {
  struct Reading *first;
  int length;
};
