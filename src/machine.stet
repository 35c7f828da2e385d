// One machine's rules for storing numbers and records.
import ./numbers { FloatWidth, Format, Number, Rank, Sign, Width }

pub type Alignment = Int where it == 1 or it == 2 or it == 4 or it == 8 or it == 16

pub type ByteOrder = little | big

pub fn ByteOrder.opposite(self) -> ByteOrder {
  if self is :big { :little } else { :big }
}

// An enum is as wide as an int, or else as narrow as its members allow.
pub type EnumSize = int | smallest

pub data Machine {
  name: Text,
  order: ByteOrder,
  char_sign: Sign,
  short: Width,
  int: Width,
  long: Width,
  long_long: Width,
  double: FloatWidth,
  enum_size: EnumSize,
  pointer: Width,
  alignments: [Alignment; 8],   // These are for numbers of 1 to 8 bytes.
  record_alignment: Alignment,  // No record is aligned to less than this.
}

pub fn Machine.width_of(self, rank: Rank) -> Width {
  match rank {
    :short => @short
    :int => @int
    :long => @long
    :long_long => @long_long
  }
}

pub fn Machine.format(self, number: Number) -> Format {
  claim result == @stated_format(number)

  match number {
    :plain_char => Format { encoding: :integer(@char_sign), width: 1 }
    :ordinary(sign, rank) => Format { encoding: :integer(sign), width: @width_of(rank) }
    :fixed(sign, fixed) => Format { encoding: :integer(sign), width: fixed.width }
    :enumerated(sign, smallest) => Format {
      encoding: :integer(sign),
      width: if @enum_size is :smallest { smallest.width } else { @int },
    }
    :float => Format { encoding: :ieee, width: 4 }
    :double => Format { encoding: :ieee, width: @double }
  }
}

// A single byte can go anywhere, which is what lets an array of bytes serve as padding.
pub fn Machine.alignment(self, width: Width) -> Alignment {
  claim result == @stated_alignment(width)

  if width == 1 { 1 } else { @alignments[width - 1] }
}

// A record's size has to fit in one of the machine's addresses.
pub fn Machine.can_address(self, size: Size) -> Bool {
  claim result == (size < @address_count())

  i128(size) < i128(1) << (8 * @pointer)
}

// Aligns each width to the largest power of two that divides it, but to no more than `limit`.
pub fn natural_alignments(limit: Alignment) -> [Alignment; 8] {
  claim every at, chosen in result {
    every other: Alignment {
      (other <= chosen) == (other <= limit and (at + 1) % other == 0)
    }
  }

  [1, min(2, limit), 1, min(4, limit), 1, min(2, limit), 1, min(8, limit)]
}

// The claims read a machine's rules through these, which share no helper with the code above. So a
// slip there can't change what the claims mean.
pub spec fn Machine.stated_format(self, number: Number) -> Format {
  match number {
    :plain_char => integer(@char_sign, 1)
    :ordinary(sign, :short) => integer(sign, @short)
    :ordinary(sign, :int) => integer(sign, @int)
    :ordinary(sign, :long) => integer(sign, @long)
    :ordinary(sign, :long_long) => integer(sign, @long_long)
    :enumerated(sign, _) if @enum_size is :int => integer(sign, @int)
    :fixed(sign, :bits8) | :enumerated(sign, :bits8) => integer(sign, 1)
    :fixed(sign, :bits16) | :enumerated(sign, :bits16) => integer(sign, 2)
    :fixed(sign, :bits32) | :enumerated(sign, :bits32) => integer(sign, 4)
    :fixed(sign, :bits64) | :enumerated(sign, :bits64) => integer(sign, 8)
    :float => Format { encoding: :ieee, width: 4 }
    :double => Format { encoding: :ieee, width: @double }
  }
}

spec fn integer(sign: Sign, width: Width) -> Format { Format { encoding: :integer(sign), width } }

pub spec fn Machine.stated_alignment(self, width: Width) -> Alignment {
  if width > 1 { @alignments[width - 1] } else { 1 }
}

pub spec fn Machine.address_count(self) -> Int { 1 << (8 * @pointer) }
