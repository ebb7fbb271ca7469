// A word for minutes may also be how a word for months begins, or the other way round.

import timespan { Options, Problem, Span, Style, Unit, UnitWords, Vocabulary, english }
import unicode
import ./helpers {
  counts, counts_with, english_rows_without, english_with, french, german,
  german_without_minutes_or_marks, hour, ignoring_capitals, minute, outcome, refusal, refusal_with,
  second, spans_of_every_choice, with_word,
}

// ## A word for minutes where months would stand

test refusal {
  "1y6m"           => (:ambiguous_unit, "1y6[m]")
  "6m 3d"          => (:ambiguous_unit, "6[m] 3d")
  "1y2m3d4h"       => (:ambiguous_unit, "1y2[m]3d4h")
  "2 m and 1 week" => (:ambiguous_unit, "2 [m] and 1 week")
  "3d 6m 1y"       => (:ambiguous_unit, "3d 6[m] 1y")
  "3d 1y6m"        => (:ambiguous_unit, "3d 1y6[m]")
  "1h 3d 6m"       => (:ambiguous_unit, "1h 3d 6[m]")
}

test counts {
  "6m"       => (0, 0, 6 * minute)
  "6m 1h"    => (0, 0, 66 * minute)
  "1h30m 3d" => (0, 3, 90 * minute)
  "3d6m"     => (0, 3, 6 * minute)
  "1y6min"   => (12, 0, 6 * minute)
  "1y2mo6m"  => (14, 0, 6 * minute)
  "1y1h6m"   => (12, 0, hour + 6 * minute)
}

test "minutes are kept from being printed where months would be" {
  span = Span(months: 12, nanoseconds: 6 * minute)
  expect timespan.print(span, :compact, english) == "1y0d6m"
  expect timespan.print(span, :worded, english) == "1 year and 6 minutes"
  expect timespan.print(span, :clock, english) == "1y 0:06:00"
}

// The English rows, but with Finnish words for months.
fn finnish_months() -> List<UnitWords> {
  english_rows_without([:month])
    + [UnitWords { unit: :month, short: "kk", singular: "kuukausi", plural: "kuukautta" }]
}

test "the doubt comes from the table's own words" {
  expect counts_with(Vocabulary(finnish_months()), "1y6m") == (12, 0, 6 * minute)
}

test "a table that prints Finnish and still reads English refuses 1y6m" {
  var rows = finnish_months()
  for word in ["mo", "month", "months"] { rows = with_word(rows, word, :month) }
  expect refusal_with(Vocabulary(rows), "1y6m") == (:ambiguous_unit, "1y6[m]")
}

test "a few word for months casts doubt too" {
  words = Vocabulary(with_word(finnish_months(), "months", :month, :few))
  expect refusal_with(words, "1y6m") == (:ambiguous_unit, "1y6[m]")
}

test "a doubtful few word is kept from being printed where months would be" {
  words = Vocabulary(with_word(timespan.english_rows(), "m", :minute, :few), plural_rule: :czech)
  expect timespan.print(Span(12, 0, 2 * minute), :worded, words) == "1 year, 0 days, 2 m"
  expect timespan.print(Span(12, 0, 5 * minute), :worded, words) == "1 year, 5 minutes"
}

// All of a row's words are read, so which of them get printed can't change what a text means.
test "a text is read the same way, wherever its row has each word" {
  var rows = timespan.english_rows()
  for word in ["kk", "kuukausi", "kuukautta"] { rows = with_word(rows, word, :month) }
  usual = Vocabulary(rows)
  turn = each(0..10)
  for edit row in rows {
    words: List<Text> = [row.short, row.singular, row.plural] + row.others
    row.short = words[turn % words.size]
    row.singular = words[(turn + 1) % words.size]
    row.plural = words[(turn + 2) % words.size]
    row.others = words
  }

  turned = Vocabulary(rows)
  for row in rows {
    for word in row.others {
      for text in ["6{word}", "1y6{word}", "6{word} 3d", "3d6{word}"] {
        expect (text, outcome(text, turned)) == (text, outcome(text, usual))
      }
    }
  }
}

// Returns every list of the units that has each of them once at most.
fn orders(units: [Unit]) -> List<List<Unit>> {
  var all: List<List<Unit>> = [[]]
  for first in units {
    for rest in orders(units.filter(unit => unit != first)) { all.push([first] + rest) }
  }

  all
}

fn is_longest_first(units: [Unit]) -> Bool { units.map(unit => Int(unit)).is_sorted() }

// This goes by what a writer could have meant, and not by the reader's rule.
test "in any order, m is refused where months fit better, and read where they don't fit" {
  rows = timespan.english_rows()
  for units in orders([:year, :month, :week, :day, :hour, :minute, :second]) {
    at = units.find(:minute) else continue
    text = units.map(unit => "1{rows[Int(unit)].short}").join(" ")
    could_be_months = not units.has(:month) and units.any(unit => unit is :year | :week | :day)
    is_beside_years = units.get(at - 1) == :year or units.get(at + 1) == :year
    as_months = units.map(unit => if unit == :minute { Unit.month } else { unit })
    months_fit = is_longest_first(as_months) or is_longest_first(as_months.reversed())
    problem = refusal(text)?.0
    if not could_be_months or (is_longest_first(units) and not is_beside_years) {
      expect (text, problem) == (text, none)
    } else if is_beside_years or months_fit {
      expect (text, problem) == (text, :ambiguous_unit)
    }
  }
}

// ## A word for months where minutes would stand

fn either_way() -> Options { Options { ignores_capitals: each(false, true) } }

fn french_refusal(text: Str) -> (Problem, Text)? { refusal_with(french(), text, either_way()) }

fn french_counts(text: Str) -> (Int, Int, Int) { counts_with(french(), text, either_way()) }

test french_refusal {
  "1h30m"             => (:ambiguous_unit, "1h30[m]")
  "5m30s"             => (:ambiguous_unit, "5[m]30s")
  "3j6m"              => (:ambiguous_unit, "3j6[m]")
  "1a6m30s"           => (:ambiguous_unit, "1a6[m]30s")
  "3j 1a 6m"          => (:ambiguous_unit, "3j 1a 6[m]")
  "0h 30 m."          => (:ambiguous_unit, "0h 30 [m].")
  "-5 m, et 30 s 1 h" => (:ambiguous_unit, "-5 [m], et 30 s 1 h")
  "1h30m 2h"          => (:repeated_unit(:hour), "1h30m [2h]")
}

test french_counts {
  "30m"        => (30, 0, 0)
  "1a6m"       => (18, 0, 0)
  "6m3j"       => (6, 3, 0)
  "6m1h"       => (6, 0, hour)
  "6m 1a 30s"  => (18, 0, 30 * second)
  "1h 30 mois" => (30, 0, hour)
  "1h 5min 2m" => (2, 0, 3900 * second)
  "5m30s 0min" => (5, 0, 30 * second)
  "P5MT30S"    => (5, 0, 30 * second)
}

test "German m is doubted if capitals are ignored, and is unknown if they aren't" {
  (text, place) = each(("1 Std 30 m", "1 Std 30 [m]"), ("5m30s", "5[m]30s"))
  expect refusal_with(german(), text, ignoring_capitals) == (:ambiguous_unit, place)
  expect refusal_with(german(), text) == (:unknown_unit, place)
}

test "German M is doubted whether or not capitals are ignored" {
  expect refusal_with(german(), "1 Std 30 M", either_way()) == (:ambiguous_unit, "1 Std 30 [M]")
}

test "a clock gives minutes" {
  expect counts_with(german(), "5M 0:00:30", either_way()) == (5, 0, 30 * second)
  expect counts_with(french(), "1:00 5m", Options { clock_start: :hours }) == (5, 0, hour)
  expect counts_with(french(), "0:30 5m", Options { clock_start: :minutes }) == (5, 0, 30 * second)
}

test "M is doubted in a table whose m is minutes" {
  words = english_with("M", :month, :short)
  expect refusal_with(words, "1H30M", ignoring_capitals) == (:ambiguous_unit, "1H30[M]")
  expect refusal_with(words, "1h30M", ignoring_capitals) == (:ambiguous_unit, "1h30[M]")
  expect counts_with(words, "1h30m", ignoring_capitals) == (0, 0, 5400 * second)
  expect counts_with(words, "1Y6M", ignoring_capitals) == (18, 0, 0)
  expect counts_with(words, "1M1m", ignoring_capitals) == (1, 0, minute)
}

test "a table without minutes casts no doubt" {
  expect counts_with(german_without_minutes_or_marks(), "1 Std 30 M") == (30, 0, hour)
  expect timespan.print(Span(5, 0, 30 * second), :compact, german_without_minutes_or_marks())
    == "5M30s"
}

fn in_german(style: Style) -> Text { timespan.print(Span(5, 0, 30 * second), style, german()) }

test in_german {
  :compact => "5M0T30s"
  :worded  => "5 Monate und 30 Sekunden"
  :clock   => "5M 0:00:30"
  :iso     => "P5MT30S"
}

test "months are kept from being printed where minutes would be" {
  expect timespan.print(Span(-18, 0, -30 * second), :compact, french()) == "-1a6m0j30s"
  expect timespan.print(Span(30, 0, hour), :compact, german()) == "30M1Std"
}

// Returns every way to cut a word short, or not to, in upper case and in lower.
fn beginnings(word: Str) -> List<Text> {
  var all = List<Text>()
  for size in 1..=word.char_count() {
    all.append([unicode.lower(word.first_chars(size)), unicode.upper(word.first_chars(size))])
  }

  all
}

// Returns a row that has the word in one of its five places, and the filler in the rest.
fn row_with(unit: Unit, word: Str, place: Int, filler: Str) -> UnitWords {
  words: List<Text> = List.filled_by(5, at => if at == place { copy word } else { copy filler })
  UnitWords {
    unit,
    short: words[0],
    singular: words[1],
    plural: words[2],
    few: words[3],
    others: [words[4]],
  }
}

// This goes by what a writer could have meant, and not by the reader's rule.
test "minutes in a longer time are never read as months, however their word is cut short" {
  word = each("Minute", "хвилина", "分钟")
  others = english_rows_without([:month, :minute])
  minutes = row_with(:minute, word, each(0..5), "x")
  place = each(0..5)
  options = either_way()
  for months in beginnings(word) {
    words = Vocabulary(
      others + [minutes, row_with(:month, months, place, "z")]
    ) catch :two_meanings(_) {
      continue
    }

    for typed in beginnings(word) {
      for (before, after) in [("1h", ""), ("", "5s"), ("", "5ns"), ("2d ", ""), ("1w 1h ", " 5s")] {
        text = "{before}30{typed}{after}"
        span = timespan.parse(text, words, options) catch _ { continue }
        expect (text, span.months) == (text, 0)
      }
    }
  }
}

// The two tables differ only in a word that's doubtful in one of them.
test "zero days are printed after months just where the text would be refused without them" {
  style = each(Style.all)
  sign = each(1, -1)
  rows = english_rows_without([:month])
  (clear, doubtful) = (row_with(:month, "Mz", 0, "Mz"), row_with(:month, "M", 0, "M"))
  (clear_words, words) = (Vocabulary(rows + [clear]), Vocabulary(rows + [doubtful]))
  with_zero = if style == :worded { "M, 0 days" } else { "M0d" }
  for span in spans_of_every_choice(sign) {
    usual = timespan.print(span, style, clear_words)
    is_refused = refusal_with(words, usual.replace("Mz", "M")) is not none
    printed = timespan.print(span, style, words)
    expect printed == usual.replace("Mz", if is_refused { with_zero } else { "M" })
    expect timespan.parse(printed, words) == span
  }
}
