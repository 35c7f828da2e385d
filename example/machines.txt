// An 8-bit machine that aligns nothing.
machine wren { order little; char unsigned; int 2; long 4; pointer 2; align 1; }

// A big-endian machine that keeps words at even addresses.
machine heron { order big; char signed; int 2; long 4; pointer 4; align 2; }

// A 64-bit machine that aligns each number to its size.
machine crane { order little; char unsigned; int 4; long 8; pointer 8; align 8; }
