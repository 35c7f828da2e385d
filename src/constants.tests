import ./examples { birds, crane, wren }

fn flaw(work: fn() -> Constant fails Flaw) -> Text {
  constant = work() catch Flaw { message } { return message }
  "{constant.value}"
}

fn worked(a: Int, operator: Operator, b: Int, machines: [Machine] = birds()) -> Text {
  flaw(() => apply(operator, Constant { value: a }, Constant { value: b }, machines))
}

test "a number can have any of C's suffixes, and no other" {
  digits = each("10", "0xA", "012")
  for suffix in ["", "l", "L", "ll", "LL"] {
    expect literal(digits + suffix, birds()) == Constant { value: 10 }
    for unsigned in ["u{suffix}", "U{suffix}", "{suffix}u", "{suffix}U"] {
      expect literal(digits + unsigned, birds()) == Constant { value: 10, may_be_unsigned: true }
    }
  }

  for suffix in ["uu", "lL", "lul", "lll", "ulu", "z"] {
    expect literal(digits + suffix, birds()) is none
  }

  for token in ["u", "08", "0x", "0b1", "1e3", "0x10000000000000000"] {
    expect literal(token, birds()) is none
  }
}

test "a hex or octal number is unsigned where only an unsigned type holds it" {
  for token in ["0x8000", "0xFFFF", "0100000", "0x80000000", "0x80000000L"] {
    expect literal(token, birds())?.may_be_unsigned == true
  }

  for token in ["0x7FFF", "32768", "0x10000", "0x8000L", "0x80000000LL"] {
    expect literal(token, birds())?.may_be_unsigned == false
  }

  expect literal("0x8000", [crane()])?.may_be_unsigned == false
}

test "a result has to be from 0 to the largest int of the smallest machine" {
  expect worked(32766, :add, 1) == "32767" and worked(1, :subtract, 1) == "0"
  expect worked(40000, :divide, 3) == "13333" and worked(5, :bit_or, 3) == "7"
  expect worked(1, :shift, 14) == "16384" and worked(-1, :add, 2) == "1"
  expect worked(32767, :add, 1) == "32767 + 1 doesn't fit in wren's int"
  expect worked(1, :shift, 15) == "1 << 15 doesn't fit in wren's int"
  expect worked(200, :multiply, 200, [crane()]) == "40000"
  expect worked(1, :subtract, 2) == "1 - 2 is below 0"
  expect worked(1, :divide, 0) == "1 / 0 is a division by zero"
  for count in [-1, 16, 64, 1000] {
    expect worked(0, :shift, count)
      == "0 << {count} isn't a shift that every machine's int can make"
  }
}

test "nothing negative comes of an unsigned number, or is divided by one" {
  (two, down) = (Constant { value: 2, may_be_unsigned: true }, Constant { value: -1 })
  expect flaw(() => apply_sign(true, two, birds()))
    == "2 may be unsigned here, so it can't be negated"
  expect flaw(() => apply(:divide, down, two, birds()))
    == "-1 / 2 mixes a negative number with one that may be unsigned"
  expect apply(:add, down, two, birds()) == Constant { value: 1, may_be_unsigned: true }
  expect apply(:shift, Constant { value: 1 }, two, birds()) == Constant { value: 4 }
}

test "a number that has been negated can't be an operand" {
  negated = apply_sign(true, Constant { value: 32768 }, [wren()])
  expect negated.value == -32768
  message = "-32768 is below 0, which only a member's whole value can be"
  expect flaw(() => apply(:multiply, Constant { value: 0 }, negated, birds())) == message
  expect flaw(() => apply_sign(true, negated, birds())) == message
}

test "no operands cause a panic" (operator: Operator, a: Constant, b: Constant, is_minus: Bool) {
  _ = flaw(() => apply(operator, a, b, []))
  _ = flaw(() => apply_sign(is_minus, a, []))
}
