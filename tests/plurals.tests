import timespan { PluralRule, Span }
import ./helpers { polish, second }

fn worded(rule: PluralRule, milliseconds: Int) -> Text {
  timespan.print(Span(nanoseconds: milliseconds * 1_000_000), :worded, polish(rule))
}

test worded {
  :polish, 0        => "0 sekund"
  :polish, 1000     => "1 sekunda"
  :polish, 2000     => "2 sekundy"
  :polish, 5000     => "5 sekund"
  :polish, 12_000   => "12 sekund"
  :polish, 21_000   => "21 sekund"
  :polish, 22_000   => "22 sekundy"
  :polish, 111_000  => "111 sekund"
  :polish, -22_000  => "-22 sekundy"
  :russian, 21_000  => "21 sekunda"
  :russian, 22_000  => "22 sekundy"
  :russian, 111_000 => "111 sekund"
  :czech, 4000      => "4 sekundy"
  :czech, 22_000    => "22 sekund"
  :czech, 1500      => "1,5 sekundy"
  :french, 0        => "0 sekunda"
  :french, 1500     => "1,5 sekunda"
  :french, 2000     => "2 sekund"
  :french, -2000    => "-2 sekund"
  :english, 2000    => "2 sekund"
}

test "a row without a few word uses its plural" {
  span = Span(months: 22, days: 2, nanoseconds: 3 * second / 2)
  expect timespan.print(span, :worded, polish()) == "22 miesiące, 2 dni i 1,5 sekundy"
}

fn ends_in(number: Str, endings: [Str]) -> Bool { endings.any(ending => number.ends_with(ending)) }

// This goes by the characters that were printed, where the printer does arithmetic.
fn word_after(number: Str, rule: PluralRule) -> Str {
  whole = number.cut(',').0
  has_fraction = whole != number
  ends_in_few = ends_in(number, ["2", "3", "4"]) and not ends_in(number, ["12", "13", "14"])
  (is_singular, is_few) = match rule {
    :english => (number == "1", false)
    :french => (whole == "0" or whole == "1", false)
    :czech => (number == "1", has_fraction or number is "2" | "3" | "4")
    :polish => (number == "1", has_fraction or ends_in_few)
    :russian => (number.ends_with("1") and not number.ends_with("11"), has_fraction or ends_in_few)
  }

  if is_few { "sekundy" } else if is_singular { "sekunda" } else { "sekund" }
}

fn expect_right_word(nanoseconds: Int, rule: PluralRule) {
  words = polish(rule)
  text = timespan.print(Span(nanoseconds: nanoseconds), :worded, words)
  number = text.cut(' ').0
  expect text == "{number} {word_after(number.trim_prefix("-"), rule)}"
  expect timespan.parse(text, words).nanoseconds == nanoseconds
}

test "each small number gets its rule's word, with or without a fraction" {
  rule = each(PluralRule.all)
  for seconds in -230..=230 {
    for more in [0, 1, second / 2] { expect_right_word(seconds * second + more, rule) }
  }
}

test "any number gets its rule's word" (nanoseconds: Int, rule: PluralRule) {
  expect_right_word(nanoseconds, rule)
  expect_right_word(nanoseconds / second * second, rule)
}
