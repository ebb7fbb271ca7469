// What the parts of a duration add up to, for claims to use. None of this is compiled, and its
// numbers have no limit.

import ./marks { DecimalMark }
import ./number { Number, ten_to }
import ./span { Count, Span, Unit }

const nanoseconds_per_24_hours = 86_400_000_000_000

// The digits before and after a decimal point.
pub spec data Numeral { whole: List<u8>, fraction: List<u8> }

// A number of some unit, such as 1.5 hours. If it's split, its unit is days or weeks, and what's
// left after the whole days is a fraction of 24 hours.
pub spec data Part { numeral: Numeral, unit: Unit, is_negative: Bool, is_split: Bool }
  where not is_split or unit.count == :days

pub spec fn numeral_of(number: Number) -> Numeral {
  Numeral { whole: number.whole, fraction: number.fraction }
}

pub spec fn Numeral.written(self, mark: DecimalMark) -> List<u8> {
  if @fraction.size == 0 { @whole } else { @whole + [mark.byte] + @fraction }
}

// Whether it's all digits, and has one before the point.
pub spec fn Numeral.is_plain(self) -> Bool {
  @whole.size > 0
    and (every digit in @whole { '0' <= digit <= '9' })
    and every digit in @fraction { '0' <= digit <= '9' }
}

// The number is exactly without_point / scale.
pub spec fn Numeral.without_point(self) -> Int {
  claim result >= 0

  value_of_digits(@whole, 10) * @scale() + value_of_digits(@fraction, 10)
}

pub spec fn Numeral.scale(self) -> Int {
  claim result >= 1

  ten_to(@fraction.size)
}

// The part is exactly this, over its numeral's scale. A split part is measured in nanoseconds.
pub spec fn Part.scaled(self) -> Int {
  claim result >= 0

  @numeral.without_point() * @unit.size * if @is_split { nanoseconds_per_24_hours } else { 1 }
}

pub spec fn Part.is_exact(self) -> Bool {
  opaque

  @scaled() % @numeral.scale() == 0
}

pub spec fn Part.magnitude(self) -> Int {
  opaque

  claim result >= 0

  @scaled() / @numeral.scale()
}

// What an exact part adds to one count.
pub spec fn Part.amount(self, count: Count) -> Int {
  claim if @is_negative { result <= 0 } else { result >= 0 }

  size = match count {
    :days if @is_split => @magnitude() / nanoseconds_per_24_hours
    :nanoseconds if @is_split => @magnitude() % nanoseconds_per_24_hours
    _ if count == @unit.count => @magnitude()
    else => 0
  }

  if @is_negative { -size } else { size }
}

pub spec fn total(parts: [Part], count: Count) -> Int { parts.sum(part => part.amount(count)) }

pub spec fn is_total_of(span: Span, parts: [Part]) -> Bool {
  span.months == total(parts, :months)
    and span.days == total(parts, :days)
    and span.nanoseconds == total(parts, :nanoseconds)
}

pub spec fn has_unit(parts: [Part], unit: Unit) -> Bool {
  any part in parts { part.unit == unit }
}

pub spec fn have_sign(parts: [Part], is_negative: Bool) -> Bool {
  every part in parts { part.is_negative == is_negative }
}

pub spec fn fits(count: Int) -> Bool { Int.min_value() <= count <= Int.max_value() }

pub spec fn totals_fit(parts: [Part]) -> Bool {
  fits(total(parts, :months)) and fits(total(parts, :days)) and fits(total(parts, :nanoseconds))
}

// Whether some parts make a duration: each is exact, no unit is repeated, they have one sign, and
// no count overflows.
pub spec fn is_duration(parts: [Part]) -> Bool {
  opaque

  (every part in parts { part.is_exact() })
    and (every j in 0..parts.size {
      every i in 0..j { parts[i].unit != parts[j].unit }
    })
    and (have_sign(parts, true) or have_sign(parts, false))
    and totals_fit(parts)
}

// ## Lemmas

pub proof fn one_more_part(parts: [Part], part: Part) {
  require is_duration(parts), have_sign(parts, part.is_negative)

  claim is_duration(parts + [part])
    == (part.is_exact() and not has_unit(parts, part.unit) and totals_fit(parts + [part]))
}

pub proof fn totals_have_the_sign(parts: [Part], is_negative: Bool) {
  require have_sign(parts, is_negative)

  claim every count: Count {
    if is_negative { total(parts, count) <= 0 } else { total(parts, count) >= 0 }
  }
}

// A fault in the first parts can't be undone by later ones.
pub proof fn first_parts_are_a_duration(first: [Part], all: [Part]) {
  require first.is_prefix_of(all), is_duration(all)

  claim is_duration(first)

  spec later = all[first.size..]
  spec is_negative = have_sign(all, true)

  // The later parts have the same sign, so they only move each count further from zero.
  totals_have_the_sign(later, is_negative)
}
