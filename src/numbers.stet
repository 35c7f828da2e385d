// The number types that a declaration can name, and the ways that a machine can store one.

// A number's size in bytes. The widest fixed-width integer in C has 8.
pub type Width = Int where 1 <= it <= 8

// The sizes of IEEE 754's single and double precision.
pub type FloatWidth = Int where it == 4 or it == 8

pub type Sign = signed | unsigned

// The ordinary integers, whose sizes each machine chooses.
pub table Rank | spelling: Str {
  short        | "short"
  int          | "int"
  long         | "long"
  long_long    | "long long"
}

pub table FixedWidth | width: Width {
  bits8              | 1
  bits16             | 2
  bits32             | 4
  bits64             | 8
}

// `signed char` and `unsigned char` are fixed at 8 bits. Only plain char's sign is up to a machine.
pub type Number =
  | plain_char
  | ordinary(Sign, Rank)
  | fixed(Sign, FixedWidth)
  | enumerated(Sign, FixedWidth)  // An enum, and the smallest width that holds all its members.
  | float
  | double

// Integers are two's complement, and floats are IEEE 754.
pub type Encoding = integer(Sign) | ieee

// How one machine stores a Number, apart from the order of its bytes.
pub data Format { encoding: Encoding, width: Width }

pub fn Number.spelling(self) -> Text {
  match self {
    :plain_char => "char"
    :ordinary(:signed, rank) => rank.spelling
    :ordinary(:unsigned, rank) => "unsigned {rank.spelling}"
    :fixed(:signed, fixed) => "int{8 * fixed.width}_t"
    :fixed(:unsigned, fixed) => "uint{8 * fixed.width}_t"
    :enumerated(_, _) => "enum"
    :float => "float"
    :double => "double"
  }
}

// Returns the type of an enum whose members have these values.
pub fn enum_holding(values: [Int]) -> Number {
  claim result is :enumerated(sign, smallest)
    and (sign is :signed) == (any value in values { value < 0 })
    and every fixed: FixedWidth {
      (smallest.width <= fixed.width) == every value in values { is_in_range(value, sign, fixed) }
    }

  sign: Sign = if values.any(value => value < 0) { :signed } else { :unsigned }
  smallest: FixedWidth = if all_fit(values, sign, 8) {
    :bits8
  } else if all_fit(values, sign, 16) {
    :bits16
  } else if all_fit(values, sign, 32) {
    :bits32
  } else {
    :bits64
  }

  :enumerated(sign, smallest)
}

fn all_fit(values: [Int], sign: Sign, bits: Int) -> Bool {
  limit = if sign is :signed { 1 << (bits - 1) } else { 1 << bits }
  values.all(value => -limit <= value < limit)
}

spec fn is_in_range(value: Int, sign: Sign, fixed: FixedWidth) -> Bool {
  count = 1 << (8 * fixed.width)
  if sign is :signed { -count <= 2 * value < count } else { 0 <= value < count }
}
