machine wren { order little; char unsigned; int 2; long 4; pointer 2; align 1; }
machine heron { order big; char signed; int 2; long 4; pointer 4; align 2; }
machine crane { order little; char unsigned; int 4; long 8; pointer 8; align 8; }

struct Sensor {
  unsigned char id;
  int level;
};
