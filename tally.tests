fn number(text: Str) -> Number {
  (whole, fraction) = text.cut('.')
  Number { whole: whole.bytes, fraction: (fraction else "").bytes }
}

fn sum(parts: [(Str, Unit)], is_negative: Bool = false) -> Span {
  var tally = Tally()
  for (text, unit) in parts { tally.add(number(text), unit, is_negative) }
  tally.span
}

test "each unit adds to its own count" {
  expect sum([("1", :year), ("2", :month), ("3", :week), ("40", :day), ("25", :hour)])
    == Span(months: 14, days: 61, nanoseconds: 90_000_000_000_000)
}

test "a fraction is carried only within its count" {
  expect sum([("1.5", :year)]) == Span(months: 18)
  expect sum([("2.0", :month)]) == Span(months: 2)
  expect sum([("1.5", :month)]) fails :inexact_fraction(:months)
  expect sum([("0.5", :week)]) fails :inexact_fraction(:days)
  expect sum([("0.5", :nanosecond)]) fails :inexact_fraction(:nanoseconds)
}

test "a unit can't be repeated, even after a zero" {
  expect sum([("0", :hour), ("1", :day), ("1", :hour)]) fails :repeated_unit(:hour)
}

test "a count reaches both ends of an Int, and no further" {
  expect sum([("9223372036854775807", :day)]) == Span(days: Int.max_value())
  expect sum([("9223372036854775808", :day)]) fails :overflow
  expect sum([("9223372036854775808", :day)], is_negative: true) == Span(days: Int.min_value())
  expect sum([("9223372036854775808", :day), ("1", :week)], is_negative: true) fails :overflow
  expect sum([("9223372036854775808", :hour)]) fails :overflow
}

test "a part can't take away from the others" {
  var tally = Tally()
  tally.add(number("2"), :hour, is_negative: false)
  expect tally.add(number("1"), :minute, is_negative: true) fails :mixed_signs
}
