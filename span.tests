test "a span keeps its three counts apart" {
  span = Span(months: 1, days: 45, nanoseconds: 7)
  expect Count.all.map(count => span.get(count)) == [1, 45, 7]
  expect Span(months: 1) != Span(days: 30)
  expect Span(days: 1) != Span(nanoseconds: 24 * Unit.hour.size)
}

test "a span's counts can't have opposite signs" {
  expect Span(months: 1, days: -1) fails MixedSigns {}
  expect Span(days: -1, nanoseconds: 1) fails MixedSigns {}
  expect Span(months: -1, nanoseconds: Int.min_value()).is_negative()
  expect not Span.zero().is_negative()
}
