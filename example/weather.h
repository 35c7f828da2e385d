// One report from a weather station.
struct Reading {
  unsigned char station;
  struct Stamp taken;
  int tenths[3];  // indoors, outdoors, soil
  char trend;
  float pressure;
};

struct Stamp {
  unsigned short day;
  unsigned long millis;  // since midnight
};

struct Color { uint8_t red, green, blue; };

struct Queue {
  struct Reading *first;
  int length;
};
