// Some tables have a word for months that's also how a word for minutes begins.

import timespan { Options, Problem, Span, Style }
import ./helpers {
  counts_with, english_with_months, french, full_german, german, hour, minute, refusal_with, second,
}

const ignoring = Options { ignores_capitals: true }

fn either_way() -> Options { Options { ignores_capitals: each(false, true) } }

fn french_refusal(text: Str) -> (Problem, Text)? { refusal_with(french(), text, either_way()) }

fn french_counts(text: Str) -> (Int, Int, Int) { counts_with(french(), text, either_way()) }

test french_refusal {
  "1h30m"             => (:ambiguous_unit, "1h30[m]")
  "5m30s"             => (:ambiguous_unit, "5[m]30s")
  "3j6m"              => (:ambiguous_unit, "3j6[m]")
  "1a6m30s"           => (:ambiguous_unit, "1a6[m]30s")
  "3j 1a 6m"          => (:ambiguous_unit, "3j 1a 6[m]")
  "0h 30 m."          => (:ambiguous_unit, "0h 30 [m].")
  "-5 m, et 30 s 1 h" => (:ambiguous_unit, "-5 [m], et 30 s 1 h")
  "1h30m 2h"          => (:repeated_unit(:hour), "1h30m [2h]")
}

test french_counts {
  "30m"        => (30, 0, 0)
  "1a6m"       => (18, 0, 0)
  "6m3j"       => (6, 3, 0)
  "6m1h"       => (6, 0, hour)
  "6m 1a 30s"  => (18, 0, 30 * second)
  "1h 30 mois" => (30, 0, hour)
  "1h 5min 2m" => (2, 0, 3900 * second)
  "5m30s 0min" => (5, 0, 30 * second)
  "P5MT30S"    => (5, 0, 30 * second)
}

test "German m is doubted if capitals are ignored, and is unknown if they aren't" {
  (text, place) = each(("1 Std 30 m", "1 Std 30 [m]"), ("5m30s", "5[m]30s"))
  expect refusal_with(full_german(), text, ignoring) == (:ambiguous_unit, place)
  expect refusal_with(full_german(), text) == (:unknown_unit, place)
}

test "German M is doubted whether or not capitals are ignored" {
  expect refusal_with(full_german(), "1 Std 30 M", either_way())
    == (:ambiguous_unit, "1 Std 30 [M]")
}

test "a clock gives minutes" {
  expect counts_with(full_german(), "5M 0:00:30", either_way()) == (5, 0, 30 * second)
  expect counts_with(french(), "1:00 5m", Options { clock_start: :hours }) == (5, 0, hour)
  expect counts_with(french(), "0:30 5m", Options { clock_start: :minutes }) == (5, 0, 30 * second)
}

test "M is doubted in a table whose m is minutes" {
  words = english_with_months("M")
  expect refusal_with(words, "1H30M", ignoring) == (:ambiguous_unit, "1H30[M]")
  expect refusal_with(words, "1h30M", ignoring) == (:ambiguous_unit, "1h30[M]")
  expect counts_with(words, "1h30m", ignoring) == (0, 0, 5400 * second)
  expect counts_with(words, "1Y6M", ignoring) == (18, 0, 0)
  expect counts_with(words, "1M1m", ignoring) == (1, 0, minute)
}

test "a table without minutes casts no doubt" {
  expect counts_with(german(), "1 Std 30 M") == (30, 0, hour)
  expect timespan.print(Span(5, 0, 30 * second), :compact, german()) == "5M30s"
}

fn in_german(style: Style) -> Text {
  timespan.print(Span(5, 0, 30 * second), style, full_german())
}

test in_german {
  :compact => "5M0T30s"
  :worded  => "5 Monate und 30 Sekunden"
  :clock   => "5M 0:00:30"
  :iso     => "P5MT30S"
}

test "months are kept from being printed where minutes would be" {
  expect timespan.print(Span(-18, 0, -30 * second), :compact, french()) == "-1a6m0j30s"
  expect timespan.print(Span(30, 0, hour), :compact, full_german()) == "30M1Std"
}
