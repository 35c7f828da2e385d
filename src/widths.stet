// Chooses one type for a number, which every machine stores in the same way.
import ./machine { Machine }
import ./numbers { FixedWidth, Format, Number, Width }

// A double whose size differs has none, since some machine has no float as wide as the widest.
pub fn has_common_type(number: Number, machines: [Machine]) -> Bool {
  claim result == (number is not :double or has_one_double(machines))

  number is not :double or machines.all(machine => machine.double == machines[0].double)
}

// Plain char stays as it is if the machines agree on its sign, since it's usually text.
pub fn common_type(number: Number, machines: [Machine]) -> Number {
  proved require has_common_type(number, machines)
  claim result == narrowest_common(number, machines)
  claim every a in machines {
    every b in machines { a.stated_format(result) == b.stated_format(result) }
  }

  // Whatever the old type could hold on any machine, the new one can hold on every machine.
  claim every from in machines {
    every to in machines {
      holds_all(to.stated_format(result), from.stated_format(number))
    }
  }

  match number {
    :plain_char => if has_mixed_char_signs(machines) { :fixed(:signed, :bits16) } else { number }
    :ordinary(sign, _) | :enumerated(sign, _) => {
      var widest: Width = 1
      for machine in machines { widest = max(widest, machine.format(number).width) }
      :fixed(sign, narrowest_fixed(widest))
    }
    :fixed(_, _) | :float | :double => number
  }
}

fn has_mixed_char_signs(machines: [Machine]) -> Bool {
  machines.any(machine => machine.char_sign is :signed)
    and machines.any(machine => machine.char_sign is :unsigned)
}

table narrowest_fixed(width: Width) -> FixedWidth {
  1     => :bits8
  2     => :bits16
  3..=4 => :bits32
  else  => :bits64
}

pub spec fn has_one_double(machines: [Machine]) -> Bool {
  every a in machines {
    every b in machines { a.double == b.double }
  }
}

pub spec fn narrowest_common(number: Number, machines: [Machine]) -> Number {
  if number is :plain_char {
    has_one_sign = every machine in machines { machine.char_sign == machines[0].char_sign }
    return if has_one_sign { number } else { :fixed(:signed, :bits16) }
  }

  sign = match number {
    :ordinary(its_sign, _) | :enumerated(its_sign, _) => its_sign
    else => return number
  }

  if is_within(number, 1, machines) { return :fixed(sign, :bits8) }
  if is_within(number, 2, machines) { return :fixed(sign, :bits16) }
  if is_within(number, 4, machines) { return :fixed(sign, :bits32) }
  :fixed(sign, :bits64)
}

spec fn is_within(number: Number, width: Int, machines: [Machine]) -> Bool {
  every machine in machines { machine.stated_format(number).width <= width }
}

// Whether every value of `narrow` is also a value of `wide`.
pub spec fn holds_all(wide: Format, narrow: Format) -> Bool {
  if wide.encoding is :ieee or narrow.encoding is :ieee { return wide == narrow }
  lowest(wide) <= lowest(narrow) and highest(narrow) <= highest(wide)
}

spec fn lowest(format: Format) -> Int {
  if format.encoding is :integer(:signed) { -value_count(format.width) / 2 } else { 0 }
}

spec fn highest(format: Format) -> Int { lowest(format) + value_count(format.width) - 1 }

spec fn value_count(width: Int) -> Int { 1 << (8 * width) }
