// Texts in which several rules meet, so that it matters which of them comes first.

import timespan { Marks, Options, Span, english }
import ./helpers {
  counts, counts_with, french, german, german_counts, german_refusal, ignoring_capitals, refusal,
  refusal_with, second,
}

test "a word for months is doubted beside words for one, in any capitals" {
  expect refusal_with(german(), "ein Tag und ein m", ignoring_capitals)
    == (:ambiguous_unit, "ein Tag und ein [m]")
  expect refusal_with(german(), "5M, eine Sekunde", ignoring_capitals)
    == (:ambiguous_unit, "5[M], eine Sekunde")
}

test "a word for months is doubted between grouped numbers, but not beside a clock" {
  expect german_refusal("1.000 M 2.000 s") == (:ambiguous_unit, "1.000 [M] 2.000 s")
  expect german_counts("2 Tage 6 M 1:00:00") == (6, 2, 3600 * second)
}

test "a split day counts as days beside a doubtful word" {
  options = Options { splits_days: true }
  expect counts_with(french(), "6m 0,5j", options) == (6, 0, 43_200 * second)
  expect refusal_with(french(), "0,5j 6m", options) == (:ambiguous_unit, "0,5j 6[m]")
}

test "another fault is blamed before a doubtful word for minutes" {
  expect refusal("1y6m 2y") == (:repeated_unit(:year), "1y6m [2y]")
  expect refusal("1y 6m 1:00:00") == (:repeated_unit(:minute), "1y 6m [1:00:00]")
  expect refusal("1y6m 1.5d") == (:inexact_fraction(:days), "1y6m [1.5d]")
}

test "a decimal comma can't start a number after a joiner, or after a part with a word for one" {
  expect german_refusal("1 Std und ,5 Min") == (:expected_number, "1 Std und [,]5 Min")
  expect german_refusal("1 Std, ein Tag ,5 s") == (:expected_number, "1 Std, ein Tag [,]5 s")
}

test "a first minus covers later words, and a zero's sign counts in ISO 8601" {
  expect counts("-1 day, 23 hours") == (0, -1, -82_800 * second)
  expect refusal("P0Y0M-1DT0H0M0S") == (:mixed_signs, "P0Y0M[-1D]T0H0M0S")
}

test "zero days are printed between months and a fraction of a second, but not after years" {
  expect timespan.print(Span(17, 0, second / 2), :compact, french()) == "1a5m0j0,5s"
  expect timespan.print(Span(12, 0, 30 * second), :compact, french()) == "1a30s"
}

test "groups, split days, capitals, a word for one and a minus work together" {
  words = english.with_marks(Marks { groups_thousands: true })
  options = Options { splits_days: true, ignores_capitals: true }
  expect counts_with(words, "-1,000.25 W and AN HR", options) == (0, -7001, -68_400 * second)
}

// A bad number covers the whole clock, and an ambiguous comma only comes after the field.
test "a clock's bad field is blamed after a bad number, and before an ambiguous comma" {
  expect german_refusal("1:00:75.5") == (:bad_number, "[1:00:75.5]")
  expect refusal("1:00:75,5") == (:bad_clock, "1:00:[75],5")
  expect refusal("1:30,5") == (:ambiguous_comma, "1:30[,]5")
}

test "only plain digits can start a clock, or have an ambiguous comma" {
  expect german_refusal("1.000: s") == (:missing_unit, "[1.000]: s")
  expect refusal("one,5h") == (:missing_unit, "[one],5h")
}
