// Adds up the parts of a duration. Every style is read into a Tally, so the rules about amounts are
// all here.

import ./number { Number, multiplies_by_halves, ten_to }
import ./parts { Part, fits, has_unit, have_sign, is_duration, is_total_of, numeral_of }
import ./problem { Problem }
import ./span { Count, Span, Unit }

const day_of_24_hours = 24 * Unit.hour.size

pub type Tally {
  pub readonly span: Span = Span.zero(),
  // These are in the order that they were added.
  pub readonly units: List<Unit> = [],
  // All that has been added.
  pub readonly parts: ProofOnly<List<Part>> = proof_only([]),
}
  claim is_total_of(@span, @parts)
  claim @units == @parts.map(part => part.unit)
  claim every unit: Unit { @units.has(unit) == has_unit(@parts, unit) }

pub fn Tally.new() -> Tally {
  claim result.span == Span.zero() and every unit: Unit { not result.has(unit) }
  claim result.parts.size == 0

  Tally {}
}

pub fn Tally.has(self, unit: Unit) -> Bool { @units.has(unit) }

// Adds one part, such as 1.5 hours.
pub fn Tally.add(edit self, number: Number, unit: Unit, is_negative: Bool) fails Problem {
  // The new count is exactly total / scale.
  spec scale = ten_to(number.fraction.size)
  spec amount = number.without_point() * unit.size
  spec total = (old self).span.get(unit.count) * scale + if is_negative { -amount } else { amount }

  claim if succeeds { @span.get(unit.count) * scale == total }
  claim every count: Count {
    if count != unit.count { @span.get(count) == (old self).span.get(count) }
  }

  claim if (old self).has(unit) { fails :repeated_unit(_) }
  claim if succeeds {
    every other: Unit { @has(other) == (other == unit or (old self).has(other)) }
  }

  // A part is refused only for a reason that's true, and then nothing changes.
  claim if fails problem {
    match problem {
      :repeated_unit(repeated) => repeated == unit and (old self).has(unit)
      :inexact_fraction(count) => count == unit.count and amount % scale != 0
      :overflow => not Int.min_value() * scale <= total <= Int.max_value() * scale
      :mixed_signs => opposes((old self).span, is_negative)
      else => false
    }
  }

  claim if fails { identical(self, old self) }

  spec part = Part { numeral: numeral_of(number), unit, is_negative, is_split: false }

  claim @follows(old self, part, succeeds)

  proof next_part(self, part)
  prove part.is_exact() == (amount % scale == 0)
  prove part.magnitude() == amount / scale
  proof multiplies_by_halves(number, unit.size)
  @admit(unit, is_negative)
  whole = number.whole_value() else fail :overflow
  fraction = number.fraction_times(unit.size) else fail :inexact_fraction(unit.count)
  magnitude = whole * unit.size + fraction
  prove total == (@span.get(unit.count) + if is_negative { -magnitude } else { magnitude }) * scale
  @span = plus(@span, unit.count, magnitude, is_negative) else fail :overflow
  @units.push(unit)
  @parts = proof_only(@parts + [part])
}

// Adds days or weeks as `add` does, but takes what's left after the whole days as a fraction of 24
// hours.
pub fn Tally.add_days_and_time(edit self, number: Number, unit: Unit, is_negative: Bool)
    fails Problem {
  proved require unit.count == :days

  // The part is exactly amount / scale nanoseconds.
  spec scale = ten_to(number.fraction.size)
  spec amount = number.without_point() * unit.size * day_of_24_hours
  spec direction = if is_negative { -1 } else { 1 }
  spec nanoseconds = amount / scale

  claim if succeeds {
    more_days = direction * (@span.days - (old self).span.days)
    more_time = direction * (@span.nanoseconds - (old self).span.nanoseconds)
    (more_days * day_of_24_hours + more_time) * scale == amount and 0 <= more_time < day_of_24_hours
  }

  claim @span.months == (old self).span.months
  claim if (old self).has(unit) { fails :repeated_unit(_) }
  claim if succeeds {
    every other: Unit { @has(other) == (other == unit or (old self).has(other)) }
  }

  // A part is refused only for a reason that's true, and then nothing changes.
  claim if fails problem {
    before = (old self).span
    match problem {
      :repeated_unit(repeated) => repeated == unit and (old self).has(unit)
      :inexact_fraction(count) => count == :nanoseconds and amount % scale != 0
      :overflow => not fits(before.days + direction * (nanoseconds / day_of_24_hours))
        or not fits(before.nanoseconds + direction * (nanoseconds % day_of_24_hours))
      :mixed_signs => opposes(before, is_negative)
      else => false
    }
  }

  claim if fails { identical(self, old self) }

  spec part = Part { numeral: numeral_of(number), unit, is_negative, is_split: true }

  claim @follows(old self, part, succeeds)

  proof next_part(self, part)
  prove part.is_exact() == (amount % scale == 0)
  prove part.magnitude() == nanoseconds
  proof multiplies_by_halves(number, unit.size * day_of_24_hours)
  @admit(unit, is_negative)
  whole = number.whole_value() else fail :overflow
  fraction =
    number.fraction_times(unit.size * day_of_24_hours) else fail :inexact_fraction(:nanoseconds)
  days = whole * unit.size + fraction / day_of_24_hours
  prove nanoseconds == whole * unit.size * day_of_24_hours + fraction
  prove days == nanoseconds / day_of_24_hours
  prove fraction % day_of_24_hours == nanoseconds % day_of_24_hours
  with_days = plus(@span, :days, days, is_negative) else fail :overflow
  @span = plus(with_days, :nanoseconds, fraction % day_of_24_hours, is_negative) else fail :overflow
  @units.push(unit)
  @parts = proof_only(@parts + [part])
}

// A part with the sign of the earlier ones is added exactly if they all still make a duration.
pub spec fn Tally.follows(self, before: Tally, part: Part, was_added: Bool) -> Bool {
  @parts == (if was_added { before.parts + [part] } else { before.parts })
    and if is_duration(before.parts) and have_sign(before.parts, part.is_negative) {
      was_added == is_duration(before.parts + [part])
    }
}

proof fn next_part(tally: Tally, part: Part) {
  claim if is_duration(tally.parts) and have_sign(tally.parts, part.is_negative) {
    not opposes(tally.span, part.is_negative)
      and is_duration(tally.parts + [part])
        == (part.is_exact()
          and not tally.has(part.unit)
          and fits(tally.span.months + part.amount(:months))
          and fits(tally.span.days + part.amount(:days))
          and fits(tally.span.nanoseconds + part.amount(:nanoseconds)))
  } by {
    parts.one_more_part(tally.parts, part)
    parts.totals_have_the_sign(tally.parts, part.is_negative)
  }
}

// Whether a part with this sign would take away from one of the counts.
spec fn opposes(span: Span, is_negative: Bool) -> Bool {
  Count.all.any(count => span.get(count).sign() == if is_negative { 1 } else { -1 })
}

// Checks that a part may join the others.
fn Tally.admit(self, unit: Unit, is_negative: Bool) fails Problem {
  if @has(unit) { fail :repeated_unit(unit) }
  if has_other_sign(@span, is_negative) { fail :mixed_signs }
}

fn has_other_sign(span: Span, is_negative: Bool) -> Bool {
  if is_negative { span != Span.zero() and not span.is_negative() } else { span.is_negative() }
}

// Moves one count further from zero, or returns none if it would overflow.
fn plus(span: Span, count: Count, magnitude: i128, is_negative: Bool) -> Span? {
  require 0 <= magnitude <= 1 << 120, not has_other_sign(span, is_negative)

  total = try Int.of(span.get(count) + if is_negative { -magnitude } else { magnitude })
  Span(
    months: if count == :months { total } else { span.months },
    days: if count == :days { total } else { span.days },
    nanoseconds: if count == :nanoseconds { total } else { span.nanoseconds },
  ) catch _ {
    never
  }
}
