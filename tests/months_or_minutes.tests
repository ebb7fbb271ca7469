import timespan { Span, Unit, UnitWords, Vocabulary, english }
import ./helpers {
  counts, counts_with, english_rows_without, hour, minute, outcome, refusal, refusal_with,
  with_word,
}

test refusal {
  "1y6m"           => (:ambiguous_unit, "1y6[m]")
  "6m 3d"          => (:ambiguous_unit, "6[m] 3d")
  "1y2m3d4h"       => (:ambiguous_unit, "1y2[m]3d4h")
  "2 m and 1 week" => (:ambiguous_unit, "2 [m] and 1 week")
  "3d 6m 1y"       => (:ambiguous_unit, "3d 6[m] 1y")
  "3d 1y6m"        => (:ambiguous_unit, "3d 1y6[m]")
  "1h 3d 6m"       => (:ambiguous_unit, "1h 3d 6[m]")
}

test counts {
  "6m"       => (0, 0, 6 * minute)
  "6m 1h"    => (0, 0, 66 * minute)
  "1h30m 3d" => (0, 3, 90 * minute)
  "3d6m"     => (0, 3, 6 * minute)
  "1y6min"   => (12, 0, 6 * minute)
  "1y2mo6m"  => (14, 0, 6 * minute)
  "1y1h6m"   => (12, 0, hour + 6 * minute)
}

test "minutes are kept from being printed where months would be" {
  span = Span(months: 12, nanoseconds: 6 * minute)
  expect timespan.print(span, :compact, english) == "1y0d6m"
  expect timespan.print(span, :worded, english) == "1 year and 6 minutes"
  expect timespan.print(span, :clock, english) == "1y 0:06:00"
}

// The English rows, but with Finnish words for months.
fn finnish_months() -> List<UnitWords> {
  english_rows_without([:month])
    + [UnitWords { unit: :month, short: "kk", singular: "kuukausi", plural: "kuukautta" }]
}

test "the doubt comes from the table's own words" {
  expect counts_with(Vocabulary(finnish_months()), "1y6m") == (12, 0, 6 * minute)
}

test "a table that prints Finnish and still reads English refuses 1y6m" {
  var rows = finnish_months()
  for word in ["mo", "month", "months"] { rows = with_word(rows, word, :month) }
  expect refusal_with(Vocabulary(rows), "1y6m") == (:ambiguous_unit, "1y6[m]")
}

test "a few word for months casts doubt too" {
  words = Vocabulary(with_word(finnish_months(), "months", :month, :few))
  expect refusal_with(words, "1y6m") == (:ambiguous_unit, "1y6[m]")
}

test "a doubtful few word is kept from being printed where months would be" {
  words = Vocabulary(with_word(timespan.english_rows(), "m", :minute, :few), plural_rule: :czech)
  expect timespan.print(Span(12, 0, 2 * minute), :worded, words) == "1 year, 0 days, 2 m"
  expect timespan.print(Span(12, 0, 5 * minute), :worded, words) == "1 year, 5 minutes"
}

// All of a row's words are read, so which of them get printed can't change what a text means.
test "a text is read the same way, wherever its row has each word" {
  var rows = timespan.english_rows()
  for word in ["kk", "kuukausi", "kuukautta"] { rows = with_word(rows, word, :month) }
  usual = Vocabulary(rows)
  turn = each(0..10)
  for edit row in rows {
    words: List<Text> = [row.short, row.singular, row.plural] + row.others
    row.short = words[turn % words.size]
    row.singular = words[(turn + 1) % words.size]
    row.plural = words[(turn + 2) % words.size]
    row.others = words
  }

  turned = Vocabulary(rows)
  for row in rows {
    for word in row.others {
      for text in ["6{word}", "1y6{word}", "6{word} 3d", "3d6{word}"] {
        expect (text, outcome(text, turned)) == (text, outcome(text, usual))
      }
    }
  }
}

// Returns every list of the units that has each of them once at most.
fn orders(units: [Unit]) -> List<List<Unit>> {
  var all: List<List<Unit>> = [[]]
  for first in units {
    for rest in orders(units.filter(unit => unit != first)) { all.push([first] + rest) }
  }

  all
}

fn is_longest_first(units: [Unit]) -> Bool { units.map(unit => Int(unit)).is_sorted() }

// This goes by what a writer could have meant, and not by the reader's rule.
test "in any order, m is refused where months fit better, and read where they don't fit" {
  rows = timespan.english_rows()
  for units in orders([:year, :month, :week, :day, :hour, :minute, :second]) {
    at = units.find(:minute) else continue
    text = units.map(unit => "1{rows[Int(unit)].short}").join(" ")
    could_be_months = not units.has(:month) and units.any(unit => unit is :year | :week | :day)
    is_beside_years = units.get(at - 1) == :year or units.get(at + 1) == :year
    as_months = units.map(unit => if unit == :minute { Unit.month } else { unit })
    months_fit = is_longest_first(as_months) or is_longest_first(as_months.reversed())
    problem = refusal(text)?.0
    if not could_be_months or (is_longest_first(units) and not is_beside_years) {
      expect (text, problem) == (text, none)
    } else if is_beside_years or months_fit {
      expect (text, problem) == (text, :ambiguous_unit)
    }
  }
}
