import timespan { Marks, Span, Style, Vocabulary, english }
import ./helpers {
  counts, counts_with, german_counts, german_refusal, hour, minute, refusal, refusal_with,
}

test counts {
  "an hour and 30 minutes"      => (0, 0, 90 * minute)
  "-an hour"                    => (0, 0, -1 * hour)
  "- An\u{a0}hr. and -a min."   => (0, 0, -61 * minute)
  "A year, a month and one day" => (13, 1, 0)
  "ONE WEEK,a day, and a h"     => (0, 8, hour)
  "a day 1:00:00, a month"      => (1, 1, hour)
  "a day and a m"               => (0, 1, minute)
}

test refusal {
  "an hour, 2h"           => (:repeated_unit(:hour), "an hour, [2h]")
  "2h and an hour"        => (:repeated_unit(:hour), "2h and [an hour]")
  "an hour and -a minute" => (:mixed_signs, "an hour and [-a minute]")
  "a year and a m"        => (:ambiguous_unit, "a year and a [m]")
  "8 hours a day"         => (:expected_number, "8 hours [a] day")
  "8 hrs. a day"          => (:expected_number, "8 hrs. [a] day")
  "-8 hours -a day"       => (:expected_number, "-8 hours -[a] day")
  "1w, 8 hours a day"     => (:expected_number, "1w, 8 hours [a] day")
  "8:00:00 a day"         => (:expected_number, "8:00:00 [a] day")
  "half an hour"          => (:expected_number, "[half] an hour")
  "AN hour"               => (:expected_number, "[AN] hour")
  "ahour"                 => (:expected_number, "[ahour]")
  "an hour and a half"    => (:unknown_unit, "an hour and a [half]")
  "2 a day"               => (:unknown_unit, "2 [a] day")
  "a one day"             => (:unknown_unit, "a [one] day")
  "a"                     => (:missing_unit, "[a]")
  "a 5h"                  => (:missing_unit, "[a] 5h")
  "a.5h"                  => (:missing_unit, "[a].5h")
  "one:05:30"             => (:missing_unit, "[one]:05:30")
}

test "only the table's own words for one are read" {
  expect german_counts("eine Stunde und 30 Minuten") == (0, 0, 90 * minute)
  expect german_counts("Ein Monat, ein Tag") == (1, 1, 0)
  expect german_refusal("one Tag") == (:expected_number, "[one] Tag")
  expect refusal_with(Vocabulary(timespan.english_rows()), "a day") == (:expected_number, "[a] day")
}

test "a table with other marks keeps its words for one" {
  words = english.with_marks(Marks { groups_thousands: true })
  expect counts_with(words, "a year and 1,000 days") == (12, 1000, 0)
}

test "a word for one that starts with a P isn't mixed up with ISO 8601" (span: Span, style: Style) {
  ones: List<Text> = ["peteĩ", "P", "p", "PT"]
  words = Vocabulary(timespan.english_rows(), words_for_one: ones)
  for one in ones {
    expect counts_with(words, "{one} hour") == (0, 0, hour)
    expect counts_with(words, " -{one}\u{a0}hour") == (0, 0, -1 * hour)
  }

  expect counts_with(words, "P1D ") == (0, 1, 0)
  expect refusal_with(words, "Pi hours") == (:expected_number, "P[i] hours")
  expect timespan.parse(timespan.print(span, style, words), words) == span
}
