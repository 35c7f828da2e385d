// Machines on which a double has 4 bytes.
import server/scenarios { CommandResult, run_command }
import ./examples { crane, heron, rules_of, with_short_double, wren }
import ./main { unportable_line, with_tool }

test "a double that's shorter on one machine is unportable, and so is all that contains it"
    with scenarios {
  records = `
    struct Fix { double lat; double lon; };
    struct Track { uint8_t count; struct Fix last; };
    struct Temp { float degrees; };
    `
  expected = `
    Records travel little-endian, and no machine swaps.

    struct Fix: UNPORTABLE
      first disagreement: lat is 4 bytes on wren; 8 bytes on crane
      lat is a double, which is only 4 bytes on wren: declare it float if that's precise enough
      lon is a double, which is only 4 bytes on wren: declare it float if that's precise enough

    struct Track: UNPORTABLE
      first disagreement: last is at offset 1 on wren; at offset 8 on crane
      last is a struct Fix, which is unportable

    struct Temp: unchanged, 4 bytes
      first disagreement: none
    `
  rules = rules_of([with_short_double(wren()), crane()])
  with_tool(() => {
    expect run_command("--only findings", input: rules + records)
      == CommandResult { exit_code: 1, stdout: "{expected}\n", stderr: unportable_line }
  })
}

test "short doubles are listed among the other obstacles, with each machine that has them"
    with scenarios {
  rules = rules_of([with_short_double(wren()), crane(), with_short_double(heron())])
  record = `struct Mix { double gain[3]; double *next; double bias; };`
  expected = `
    Records travel little-endian, and marked fields are swapped on heron.

    struct Mix: UNPORTABLE
      first disagreement: gain is 12 bytes on wren, heron; 24 bytes on crane
      gain is a double, which is only 4 bytes on wren, heron: declare it float if that's precise enough
      next is a raw address: send an index or an offset instead
      bias is a double, which is only 4 bytes on wren, heron: declare it float if that's precise enough
    `
  with_tool(() => {
    expect run_command("--only findings", input: rules + record)
      == CommandResult { exit_code: 1, stdout: "{expected}\n", stderr: unportable_line }
  })
}

test "the tables give a double's real place on each machine" with scenarios {
  record = `struct Fix { uint8_t id; double lat; };`
  expected = `
    -- wren, little-endian --

    struct Fix on wren: 5 bytes (was 5), aligned to 1, UNPORTABLE
      offset  size  type     field  old offset  old size  note
           0     1  uint8_t  id              0         1
           1     4  double   lat             1         4

    -- crane, little-endian --

    struct Fix on crane: 16 bytes (was 16), aligned to 8, UNPORTABLE
      offset  size  type     field  old offset  old size  note
           0     1  uint8_t  id              0         1
           1     7           (gap)
           8     8  double   lat             8         8
    `
  rules = rules_of([with_short_double(wren()), crane()])
  with_tool(() => {
    expect run_command("--only tables", input: rules + record)
      == CommandResult { exit_code: 1, stdout: "{expected}\n", stderr: unportable_line }
  })
}

test "a double that's short on every machine is repaired, swapped and sampled as a float is"
    with scenarios {
  record = `struct Fix { uint8_t id; double lat[2]; };`
  expected = `
    ==== findings ====
    Records travel little-endian, and marked fields are swapped on heron.

    struct Fix: repaired, 10 bytes
      first disagreement: lat is at offset 1 on wren; at offset 2 on heron
      1 byte of padding before lat
      swap on heron: lat

    ==== declarations ====
    /* onelayout: Records travel little-endian, and marked fields are swapped on heron. */
    #include <stdint.h>

    struct Fix {
      uint8_t id;
      uint8_t _pad0[1];
      double lat[2];  /* onelayout: swap each on heron */
    };

    ==== tables ====
    -- wren, little-endian --

    struct Fix on wren: 10 bytes (was 9), aligned to 1
      offset  size  type     field     old offset  old size  note
           0     1  uint8_t  id                 0         1
           1     1  uint8_t  _pad0[1]
           2     8  double   lat[2]             1         8

    -- heron, big-endian --

    struct Fix on heron: 10 bytes (was 10), aligned to 2
      offset  size  type     field     old offset  old size  note
           0     1  uint8_t  id                 0         1
           1     1  uint8_t  _pad0[1]
           2     8  double   lat[2]             2         8  swap each

    ==== samples ====
    Offsets are decimal, bytes are hex, and padding is shown as 00.

    struct Fix: 10 bytes
      id = 129
      lat[0] = -4.1412992
      lat[1] = -4.2667894
      on the wire, and on wren:
           0  81 00 86 85 84 c0 8a 89 88 c0
      on heron:
           0  81 00 c0 84 85 86 c0 88 89 8a
    `
  rules = rules_of([with_short_double(wren()), with_short_double(heron())])
  with_tool(() => {
    expect run_command("", input: rules + record)
      == CommandResult { exit_code: 0, stdout: "{expected}\n" }
  })
}
