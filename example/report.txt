==== findings ====
Records travel little-endian, and marked fields are swapped on heron.

struct Stamp: repaired, 16 bytes
  first disagreement: millis is at offset 2 on wren, heron; at offset 8 on crane
  day: unsigned short becomes uint16_t
  6 bytes of padding before millis
  millis: unsigned long becomes uint64_t
  swap on heron: day, millis

struct Reading: repaired, 48 bytes
  first disagreement: taken is at offset 1 on wren; at offset 2 on heron; at offset 8 on crane
  station: unsigned char becomes uint8_t
  7 bytes of padding before taken
  tenths: int becomes int32_t
  trend: char becomes int16_t, to hold -128 to 255 (if it's text, declare it unsigned char)
  2 bytes of padding before pressure
  4 bytes of padding at the end
  swap on heron: taken, tenths, trend, pressure

struct Color: unchanged, 3 bytes
  first disagreement: none

struct Queue: UNPORTABLE
  first disagreement: first is 2 bytes on wren; 4 bytes on heron; 8 bytes on crane
  first is a raw address: send an index or an offset instead

==== declarations ====
/* onelayout: Records travel little-endian, and marked fields are swapped on heron. */
#include <stdint.h>

struct Stamp {
  uint16_t day;  /* onelayout: swap on heron */
  uint8_t _pad0[6];
  uint64_t millis;  /* onelayout: swap on heron */  // since midnight
};

// One report from a weather station.
struct Reading {
  uint8_t station;
  uint8_t _pad0[7];
  struct Stamp taken;  /* onelayout: swap its marked fields on heron */
  int32_t tenths[3];  /* onelayout: swap each on heron */  // indoors, outdoors, soil
  int16_t trend;  /* onelayout: swap on heron */
  uint8_t _pad1[2];
  float pressure;  /* onelayout: swap on heron */
  uint8_t _pad2[4];
};

struct Color { uint8_t red, green, blue; };

/* onelayout: UNPORTABLE, so it's left as it was */
struct Queue {
  struct Reading *first;
  int length;
};

==== tables ====
-- wren, little-endian --

struct Stamp on wren: 16 bytes (was 6), aligned to 1
  offset  size  type      field     old offset  old size  note
       0     2  uint16_t  day                0         2
       2     6  uint8_t   _pad0[6]
       8     8  uint64_t  millis             2         4

struct Reading on wren: 48 bytes (was 18), aligned to 1
  offset  size  type          field      old offset  old size  note
       0     1  uint8_t       station             0         1
       1     7  uint8_t       _pad0[7]
       8    16  struct Stamp  taken               1         6
      24    12  int32_t       tenths[3]           7         6
      36     2  int16_t       trend              13         1
      38     2  uint8_t       _pad1[2]
      40     4  float         pressure           14         4
      44     4  uint8_t       _pad2[4]

struct Color on wren: 3 bytes (was 3), aligned to 1
  offset  size  type     field  old offset  old size  note
       0     1  uint8_t  red             0         1
       1     1  uint8_t  green           1         1
       2     1  uint8_t  blue            2         1

struct Queue on wren: 4 bytes (was 4), aligned to 1, UNPORTABLE
  offset  size  type              field   old offset  old size  note
       0     2  struct Reading *  first            0         2  raw address
       2     2  int               length           2         2

-- heron, big-endian --

struct Stamp on heron: 16 bytes (was 6), aligned to 2
  offset  size  type      field     old offset  old size  note
       0     2  uint16_t  day                0         2  swap
       2     6  uint8_t   _pad0[6]
       8     8  uint64_t  millis             2         4  swap

struct Reading on heron: 48 bytes (was 20), aligned to 2
  offset  size  type          field      old offset  old size  note
       0     1  uint8_t       station             0         1
       1     7  uint8_t       _pad0[7]
       8    16  struct Stamp  taken               2         6  swap its marked fields
      24    12  int32_t       tenths[3]           8         6  swap each
      36     2  int16_t       trend              14         1  swap
      38     2  uint8_t       _pad1[2]
      40     4  float         pressure           16         4  swap
      44     4  uint8_t       _pad2[4]

struct Color on heron: 3 bytes (was 3), aligned to 1
  offset  size  type     field  old offset  old size  note
       0     1  uint8_t  red             0         1
       1     1  uint8_t  green           1         1
       2     1  uint8_t  blue            2         1

struct Queue on heron: 6 bytes (was 6), aligned to 2, UNPORTABLE
  offset  size  type              field   old offset  old size  note
       0     4  struct Reading *  first            0         4  raw address
       4     2  int               length           4         2

-- crane, little-endian --

struct Stamp on crane: 16 bytes (was 16), aligned to 8
  offset  size  type      field     old offset  old size  note
       0     2  uint16_t  day                0         2
       2     6  uint8_t   _pad0[6]
       8     8  uint64_t  millis             8         8

struct Reading on crane: 48 bytes (was 48), aligned to 8
  offset  size  type          field      old offset  old size  note
       0     1  uint8_t       station             0         1
       1     7  uint8_t       _pad0[7]
       8    16  struct Stamp  taken               8        16
      24    12  int32_t       tenths[3]          24        12
      36     2  int16_t       trend              36         1
      38     2  uint8_t       _pad1[2]
      40     4  float         pressure           40         4
      44     4  uint8_t       _pad2[4]

struct Color on crane: 3 bytes (was 3), aligned to 1
  offset  size  type     field  old offset  old size  note
       0     1  uint8_t  red             0         1
       1     1  uint8_t  green           1         1
       2     1  uint8_t  blue            2         1

struct Queue on crane: 16 bytes (was 16), aligned to 8, UNPORTABLE
  offset  size  type              field   old offset  old size  note
       0     8  struct Reading *  first            0         8  raw address
       8     4  int               length           8         4
      12     4                    (gap)

==== samples ====
Offsets are decimal, bytes are hex, and padding is shown as 00.

struct Stamp: 16 bytes
  day = 33154
  millis = 9910887365768810384
  on the wire, and on wren, crane:
       0  82 81 00 00 00 00 00 00 90 8f 8e 8d 8c 8b 8a 89
  on heron:
       0  81 82 00 00 00 00 00 00 89 8a 8b 8c 8d 8e 8f 90

struct Reading: 48 bytes
  station = 129
  taken.day = 35210
  taken.millis = 10489608748473423768
  tenths[0] = -1717920868
  tenths[1] = -1650548832
  tenths[2] = -1583176796
  trend = -23130
  pressure = -5.333456
  on the wire, and on wren, crane:
       0  81 00 00 00 00 00 00 00 8a 89 00 00 00 00 00 00
      16  98 97 96 95 94 93 92 91 9c 9b 9a 99 a0 9f 9e 9d
      32  a4 a3 a2 a1 a6 a5 00 00 ac ab aa c0 00 00 00 00
  on heron:
       0  81 00 00 00 00 00 00 00 89 8a 00 00 00 00 00 00
      16  91 92 93 94 95 96 97 98 99 9a 9b 9c 9d 9e 9f a0
      32  a1 a2 a3 a4 a5 a6 00 00 c0 aa ab ac 00 00 00 00

struct Color: 3 bytes
  red = 129
  green = 130
  blue = 131
  on the wire, and on every machine:
       0  81 82 83

struct Queue: UNPORTABLE, so it has no sample
