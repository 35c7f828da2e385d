// The arithmetic of lengths and members' values. It allows only what every machine's compiler would
// work out alike.
import ./machine { Machine }

pub data Constant {
  value: Int,
  may_be_unsigned: Bool = false,  // False only if its type is signed on every machine.
  is_negated: Bool = false,       // A minus sign made it negative, so it can't be an operand.
}

// Why a constant can't be worked out.
pub data Flaw { message: Text }

pub table Operator | symbol: Str | precedence: Int {
  bit_or           | "|"         | 1
  shift            | "<<"        | 2
  add              | "+"         | 3
  subtract         | "-"         | 3
  multiply         | "*"         | 4
  divide           | "/"         | 4
}

const suffix_letters = ascii_set("uUlL")

// Reads a number that's decimal, hex or octal as in C, and may have a suffix.
pub fn literal(token: Str, machines: [Machine]) -> Constant? {
  digits = token.trim_end_chars(suffix_letters)
  value = try plain_number(digits)
  suffix = token[digits.size..].replace("U", "u")
  longs = suffix.strip_prefix("u") else suffix.trim_suffix("u")
  if longs is not "" | "l" | "L" | "ll" | "LL" { return none }
  may_be_unsigned = suffix.has('u')
    or (digits.starts_with("0")
      and machines.any(machine => is_unsigned_on(machine, value, longs.size)))

  Constant { value, may_be_unsigned }
}

pub fn plain_number(token: Str) -> Int? {
  if (token.strip_prefix("0x") else token.strip_prefix("0X")) is some(digits) {
    return digits.parse_digits(16)
  }

  token.parse_digits(if token.starts_with("0") { 8 } else { 10 })
}

// A hex or octal number has the first type that holds it, even if that's an unsigned one.
fn is_unsigned_on(machine: Machine, value: Int, longs: Size) -> Bool {
  widths = [machine.int, machine.long, machine.long_long]
  width = widths[longs..].first_where(width => value < i128(1) << (8 * width)) else return true
  value >= i128(1) << (8 * width - 1)
}

pub fn apply(operator: Operator, left: Constant, right: Constant, machines: [Machine]) -> Constant {
  claim if succeeds { result.value == exactly(operator, left.value, right.value) }
  claim if succeeds { result.value >= 0 and fits_every_int(result.value, machines) }

  // A compiler would first wrap a negative operand around, which only a quotient would show.
  claim if succeeds and operator is :divide and (left.value < 0 or right.value < 0) {
    not left.may_be_unsigned and not right.may_be_unsigned
  }

  refuse_negated(left)
  refuse_negated(right)
  (a, b) = (i128(left.value), i128(right.value))
  wording = "{a} {operator.symbol} {b}"
  may_be_unsigned = left.may_be_unsigned or (right.may_be_unsigned and operator is not :shift)
  exact = match operator {
    :bit_or => i128(left.value | right.value)
    :add => a + b
    :subtract => a - b
    :multiply => a * b
    :shift => {
      if not (0 <= b < 64) or machines.any(machine => b >= 8 * machine.int) {
        fail Flaw { message: "{wording} isn't a shift that every machine's int can make" }
      }

      a * (i128(1) << Int(b))
    }
    :divide => {
      if b == 0 { fail Flaw { message: "{wording} is a division by zero" } }
      if may_be_unsigned and min(a, b) < 0 {
        fail Flaw { message: "{wording} mixes a negative number with one that may be unsigned" }
      }

      a / b
    }
  }

  if exact < 0 { fail Flaw { message: "{wording} is below 0" } }
  Constant { value: to_int(exact, wording, machines), may_be_unsigned }
}

// Applies a + or a - that has no operand before it.
pub fn apply_sign(is_minus: Bool, operand: Constant, machines: [Machine]) -> Constant {
  claim if succeeds {
    result.value == if is_minus { -operand.value } else { operand.value }
  }

  claim if succeeds { fits_every_int(result.value, machines) }
  claim if succeeds and result.value < 0 { result.is_negated and not operand.may_be_unsigned }

  refuse_negated(operand)
  exact = if is_minus { -i128(operand.value) } else { i128(operand.value) }
  if exact < 0 and operand.may_be_unsigned {
    fail Flaw { message: "{operand.value} may be unsigned here, so it can't be negated" }
  }

  Constant { ..operand, value: to_int(exact, "{exact}", machines), is_negated: exact < 0 }
}

fn refuse_negated(operand: Constant) {
  if operand.is_negated {
    fail Flaw { message: "{operand.value} is below 0, which only a member's whole value can be" }
  }
}

// Fails unless every machine's int can hold the value. `what` names it in the message.
pub fn to_int(value: i128, what: Str, machines: [Machine]) -> Int {
  claim succeeds == (-(1 << 63) <= value < (1 << 63) and fits_every_int(value, machines))
  claim if succeeds { result == value }

  for machine in machines {
    limit = i128(1) << (8 * machine.int - 1)
    if not (-limit <= value < limit) {
      fail Flaw { message: "{what} doesn't fit in {machine.name}'s int" }
    }
  }

  Int.of(value) else fail Flaw { message: "{what} doesn't fit in any machine's int" }
}

spec fn fits_every_int(value: Int, machines: [Machine]) -> Bool {
  every machine in machines {
    -(1 << (8 * machine.int)) <= 2 * value < (1 << (8 * machine.int))
  }
}

spec fn exactly(operator: Operator, a: Int, b: Int) -> Int {
  match operator {
    :bit_or => a | b
    :shift => if b >= 0 { a * (1 << b) } else { 0 }
    :add => a + b
    :subtract => a - b
    :multiply => a * b
    :divide => if b != 0 { a / b } else { 0 }
  }
}
