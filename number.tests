import big { Nat }

fn whole(digits: Str) -> i128? { Number { whole: digits.bytes }.whole_value() }

fn fraction(digits: Str, factor: Factor) -> Int? {
  Number { whole: [], fraction: digits.bytes }.fraction_times(factor)
}

test whole {
  ""                                        => 0
  "007"                                     => 7
  "9223372036854775808"                     => max_magnitude
  "9223372036854775809"                     => none
  "00000000000000000000000000000000000000000001" => 1
  "340282366920938463463374607431768211457" => none
}

test fraction {
  "", 60                                       => 0
  "5", 60                                      => 30
  "25", 12                                     => 3
  "1", 12                                      => none
  "5", 1                                       => none
  "000", 1                                     => 0
  "0000000000025", 3_600_000_000_000           => 9
  "99999999999999999", 100_000_000_000_000_000 => 99_999_999_999_999_999
  "50000000000000000000000000000000000000000000", 60 => 30
  "50000000000000000000000000000000000000000001", 60 => none
}

type Digit = u8 where '0' <= it <= '9'

test "a fraction agrees with big integers" (digits: List<Digit>) {
  factor = each(1, 7, 12, 1000, 3_600_000_000_000)
  text = digits.map(digit => "{Char(digit)}").join("")
  numerator = Nat.parse_decimal("0{text}", max_digits: text.size + 1) else panic("these are digits")
  division = numerator.mul(Nat.from_u64(u64(factor))).div_rem(Nat.from_u64(10).pow(text.size))
    else panic("a power of ten isn't 0")
  expected = if division.remainder.is_zero() { division.quotient.decimal().to_int() } else { none }
  expect fraction(text, factor) == expected
}
