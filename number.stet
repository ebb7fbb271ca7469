// Exact arithmetic on decimal numbers as they're written, with any number of digits.

// The digits before and after the decimal point. Either may be empty.
pub data Number { whole: [u8], fraction: [u8] = [] } where is_digits(whole), is_digits(fraction)

// The size of the most negative Int. No count can hold more than this.
pub const max_magnitude: i128 = 0x8000_0000_0000_0000

// The limit keeps ten times a factor inside an Int.
pub type Factor = Int where 1 <= it <= 100_000_000_000_000_000

pub fn is_digits(bytes: [u8]) -> Bool { bytes.all(byte => '0' <= byte <= '9') }

pub fn Number.is_zero(self) -> Bool {
  @whole.all(digit => digit == '0') and @fraction.all(digit => digit == '0')
}

// Returns the part before the point, or none if it's too large for any count.
pub fn Number.whole_value(self) -> i128? {
  spec exact = value_of_digits(@whole, 10)

  claim (result is none) == (exact > max_magnitude)
  claim if result is some(value) { value == exact }

  var value: i128 = 0
  for at, digit in @whole {
    invariant value == value_of_digits(@whole[..at], 10) and value <= max_magnitude

    value = value * 10 + (digit - '0')
    proof valued_on(@whole, 10, at + 1)
    if value > max_magnitude { return none }
  }

  value
}

// Multiplies the part after the point by a factor, or returns none if that isn't a whole number.
//
// This is long multiplication, from the last digit to the first. Each digit of the product that
// falls after the point has to be 0, and the last carry is the answer.
pub fn Number.fraction_times(self, factor: Factor) -> Int? {
  spec numerator = value_of_digits(@fraction, 10) * factor
  spec denominator = ten_to(@fraction.size)

  claim (result is none) == (numerator % denominator != 0)
  claim if result is some(product) { product * denominator == numerator and 0 <= product < factor }

  var carry = 0
  for at, digit in reverse @fraction {
    invariant 0 <= carry < factor

    spec rest = value_of_digits(@fraction[..at], 10) * factor + carry

    invariant rest * ten_to(@fraction.size - at) == numerator
    invariant (rest % ten_to(at) == 0) == (numerator % denominator == 0)

    column = Int(digit - '0') * factor + carry
    if column % 10 != 0 { return none }
    carry = column / 10
  }

  carry
}

// The number that all the digits spell, so 1.25 gives 125.
pub spec fn Number.without_point(self) -> Int {
  value_of_digits(@whole, 10) * ten_to(@fraction.size) + value_of_digits(@fraction, 10)
}

pub spec fn ten_to(exponent: Int) -> Int { Int(10).power(exponent) }

// The digits before the point and those after it can be multiplied separately.
pub proof fn multiplies_by_halves(number: Number, factor: Factor) {
  spec scale = ten_to(number.fraction.size)
  spec product = number.without_point() * factor
  spec fraction = value_of_digits(number.fraction, 10) * factor

  claim product / scale == value_of_digits(number.whole, 10) * factor + fraction / scale
  claim product % scale == fraction % scale
}
