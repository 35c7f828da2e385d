#!/bin/sh
# Runs the built program on inputs that are long, wide, deep and large.
set -eu

cat > machines <<END
machine a { order little; char signed; int 2; long 4; pointer 8; align 1; }
machine b { order big; char signed; int 4; long 4; pointer 8; align 2; }
machine c { order little; char signed; int 4; long 8; pointer 8; align 8; }
END

# Usage: expect_count N PATTERN ARGUMENTS...
expect_count() {
  expected=$1 pattern=$2
  shift 2
  "$PROGRAM" machines "$@" > out
  count=$(grep -c -- "$pattern" out || true)
  [ "$count" = "$expected" ] || { echo "$*: $count lines match '$pattern', not $expected"; exit 1; }
}

seq 20000 | sed 's/.*/struct S& { char a; long b; int c[2]; };/' > long.h
expect_count 20000 ': repaired, 24 bytes' long.h
expect_count 20000 '^_Static_assert(sizeof(struct S[0-9]*) == 24,' --assert --only declarations long.h
mv out asserted.h
"$PROGRAM" --assert --only declarations machines asserted.h | cmp - asserted.h

{ echo 'struct Wide {'; seq 50000 | sed 's/.*/char a&; long b&;/'; echo '};'; } > wide.h
expect_count 3 '^struct Wide on .: 800000 bytes' wide.h

# The outermost record comes first. Its samples are left out, since their paths alone would fill 10 GB.
awk 'BEGIN {
  for (i = 100000; i > 0; i--) printf "struct S%d { struct S%d a; };\n", i, i - 1
  print "struct S0 { int a; };"
}' > deep.h
expect_count 100000 'through its inner records, 4 bytes' --only findings deep.h
tail -n 2000 deep.h > shallower.h
expect_count 2000 'a = -2122153084$' --only samples shallower.h

{ seq 100000 | sed 's/.*/#include "part&.h"/'; echo 'struct A { int a; };'; } > includes.h
expect_count 1 '^#include' includes.h 2> err
seq 100000 | sed 's/.*/onelayout: includes.h:&:1: warning: "part&.h"/' > expected
cut -d ' ' -f 1-4 err | cmp - expected

echo 'struct Big { int a[1000][1000]; };' > big.h
expect_count 1000000 ' = -' big.h

echo 'struct Huge { char a; long b[1000000][1000000]; };' > huge.h
expect_count 3 '^struct Huge on .: 8000000000008 bytes' --only tables huge.h
expect_count 1 '(struct Huge) == 8000000000008,' --assert --only declarations huge.h

# Each macro, member and typedef builds on the one before, and they all have to move up.
awk 'BEGIN {
  print "struct Outer { struct Inner inner; };"
  print "#define M0 1\nenum { E0 = 1 };\ntypedef int T0;"
  for (i = 1; i <= 100000; i++) {
    printf "#define M%d (M%d | 1)\nenum { E%d = E%d * 1 };\n", i, i - 1, i, i - 1
    printf "typedef T%d T%d;\n", i - 1, i
  }
  print "struct Inner { T100000 a[M100000 + E100000]; };"
}' > chains.h
expect_count 1 '^  int32_t a\[M100000 + E100000\];' --only declarations chains.h
[ "$(tail -n 1 out | cut -c 1-12)" = 'struct Outer' ]

awk 'BEGIN {
  printf "struct Nested { int a["
  for (i = 0; i < 1000000; i++) printf "("
  printf "2"
  for (i = 0; i < 1000000; i++) printf "*1)"
  print "]; };"
}' > nested.h
expect_count 3 ' a\[2\] ' --only tables nested.h

seq 20000 | sed 's/.*/typedef struct { char a; long b[1 + 1]; } S&;/' > typedefs.h
expect_count 20000 ': repaired, 24 bytes' typedefs.h typedefs.h

# Each struct takes its own container's tag from a later typedef, and points to an array of a later struct.
awk 'BEGIN {
  for (i = 0; i < 20000; i++) {
    printf "struct O%d { struct I%d i; };\n", i, i
    printf "struct I%d { void (*f)(struct O%d *); struct O%d (*next)[2]; };\n", i, i, i + 1
    printf "typedef struct O%d T%d;\n", i, i
  }
  printf "struct Deep { int "
  for (i = 0; i < 300000; i++) printf "(*"
  printf "p"
  for (i = 0; i < 300000; i++) printf ")[1]"
  print "; };"
}' > pointers.h
"$PROGRAM" --only declarations machines pointers.h > out 2> err || [ $? = 1 ]
[ "$(grep -c UNPORTABLE out)" = 40001 ]
[ "$(grep -m 1 '^struct' out | cut -d ' ' -f 2)" = I19999 ]
