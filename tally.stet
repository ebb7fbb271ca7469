// Adds up the parts of a duration. Every style is read into a Tally, so the rules about amounts are
// all here.

import ./number { Number, max_magnitude, multiplies_by_halves, ten_to }
import ./parts { Part, fits, has_unit, have_sign, is_duration, is_total_of, numeral_of }
import ./problem { Problem }
import ./span { Count, Span, Unit }

const day_of_24_hours = 24 * Unit.hour.size

pub type Tally {
  pub readonly span: Span = Span.zero(),
  // These are in the order that they were added.
  pub readonly units: List<Unit> = [],
  // All that has been added.
  pub readonly parts: ProofOnly<List<Part>> = proof_only([]),
}
  claim is_total_of(@span, @parts)
  claim @units == @parts.map(part => part.unit)
  claim every unit: Unit { @units.has(unit) == has_unit(@parts, unit) }

pub fn Tally.new() -> Tally {
  claim result.span == Span.zero() and every unit: Unit { not result.has(unit) }
  claim result.parts.size == 0

  Tally {}
}

pub fn Tally.has(self, unit: Unit) -> Bool { @units.has(unit) }

// Adds one part, such as 1.5 hours. With `splits_days`, what's left after a part's whole days is a
// fraction of 24 hours.
pub fn Tally.add(
  edit self,
  number: Number,
  unit: Unit,
  is_negative: Bool,
  splits_days: Bool = false,
) fails Problem {
  spec before = old self
  spec part = Part {
    numeral: numeral_of(number),
    unit,
    is_negative,
    is_split: splits_days and unit.count == :days,
  }

  // The type's claims say what this makes of the span and the units.
  claim if succeeds { @parts == before.parts + [part] and part.is_exact() }

  // A part with the sign of the earlier ones is added exactly if they all still make a duration.
  claim if is_duration(before.parts) and have_sign(before.parts, is_negative) {
    succeeds == is_duration(before.parts + [part])
  }

  // A repeat is named before any other problem. Any problem is a true one, and changes nothing.
  claim if before.has(unit) { fails :repeated_unit(_) }
  claim if fails problem {
    before.has_problem_with(part, problem) and identical(self, before)
  }

  proof next_part(self, part)
  if @has(unit) { fail :repeated_unit(unit) }
  if has_other_sign(@span, is_negative) { fail :mixed_signs }
  (magnitude, time) = measure(number, unit, splits_days and unit.count == :days)
  var span = plus(@span, unit.count, magnitude, is_negative) else fail :overflow
  if time > 0 {
    span = plus(span, :nanoseconds, time, is_negative) else fail :overflow
  }

  @span = span
  @units.push(unit)
  @parts = proof_only(@parts + [part])
}

// Whether it's true that adding this part would have this problem.
pub spec fn Tally.has_problem_with(self, part: Part, problem: Problem) -> Bool {
  match problem {
    :repeated_unit(unit) => unit == part.unit and @has(unit)
    :inexact_fraction(count) => not part.is_exact()
      and count == if part.is_split { :nanoseconds } else { part.unit.count }
    :overflow => not has_room(@span, part)
    :mixed_signs => opposes(@span, part.is_negative)
    else => false
  }
}

spec fn has_room(span: Span, part: Part) -> Bool {
  fits(span.months + part.amount(:months))
    and fits(span.days + part.amount(:days))
    and fits(span.nanoseconds + part.amount(:nanoseconds))
}

proof fn next_part(tally: Tally, part: Part) {
  claim if is_duration(tally.parts) and have_sign(tally.parts, part.is_negative) {
    not opposes(tally.span, part.is_negative)
      and is_duration(tally.parts + [part])
        == (part.is_exact() and not tally.has(part.unit) and has_room(tally.span, part))
  } by {
    parts.one_more_part(tally.parts, part)
    parts.totals_have_the_sign(tally.parts, part.is_negative)
  }
}

// Whether a part with this sign would take away from one of the counts.
spec fn opposes(span: Span, is_negative: Bool) -> Bool {
  Count.all.any(count => span.get(count).sign() == if is_negative { 1 } else { -1 })
}

fn has_other_sign(span: Span, is_negative: Bool) -> Bool {
  if is_negative { span != Span.zero() and not span.is_negative() } else { span.is_negative() }
}

// Returns how many of the unit's count a number stands for, and the nanoseconds that are left over
// if it's split.
fn measure(number: Number, unit: Unit, is_split: Bool) -> (i128, Int) fails Problem {
  proved require not is_split or unit.count == :days

  spec part = Part { numeral: numeral_of(number), unit, is_negative: false, is_split }
  spec time = if is_split { part.amount(:nanoseconds) } else { 0 }

  claim if succeeds {
    part.is_exact() and result.0 == part.amount(unit.count) and result.1 == time
  }

  claim if fails :overflow { part.amount(unit.count) > max_magnitude }
  claim if fails :inexact_fraction(_) { not part.is_exact() }

  proof multiplies_by_halves(number, if is_split { unit.size * day_of_24_hours } else { unit.size })
  whole = (number.whole_value() else fail :overflow) * unit.size
  if not is_split {
    fraction = number.fraction_times(unit.size) else fail :inexact_fraction(unit.count)
    return (whole + fraction, 0)
  }

  nanoseconds =
    number.fraction_times(unit.size * day_of_24_hours) else fail :inexact_fraction(:nanoseconds)
  (whole + nanoseconds / day_of_24_hours, nanoseconds % day_of_24_hours)
}

// Moves one count further from zero, or returns none if it would overflow.
fn plus(span: Span, count: Count, magnitude: i128, is_negative: Bool) -> Span? {
  require 0 <= magnitude <= 1 << 120, not has_other_sign(span, is_negative)

  total = try Int.of(span.get(count) + if is_negative { -magnitude } else { magnitude })
  Span(
    months: if count == :months { total } else { span.months },
    days: if count == :days { total } else { span.days },
    nanoseconds: if count == :nanoseconds { total } else { span.nanoseconds },
  ) catch _ {
    never
  }
}
