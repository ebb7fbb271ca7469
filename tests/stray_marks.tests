// People put commas and periods between parts, and either can also be a decimal point.

import timespan { Options, Span, Style, english }

test "a comma or a period never changes the amount, unless it's in a number" (
  span: Span,
  options: Options,
) {
  text = timespan.print(span, each(Style.all), english)
  first_digit = text.bytes.find_where(byte => byte.is_digit()) else panic("every span has a number")
  for at in first_digit + 1..=text.size {
    if text[at - 1].is_digit() and text.get(at)?.is_digit() == true { continue }
    for mark in [",", "."] {
      marked = "{text[..at]}{mark}{text[at..]}"
      found = timespan.parse(marked, english, options) catch _ { continue }
      expect (marked, found) == (marked, span)
    }
  }
}
