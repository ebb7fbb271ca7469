import timespan { Marks, Options, ParseError, Span, Style, UnitWords, Vocabulary, english }
import ./helpers {
  counts, counts_with, english_with, german, hour, ignoring_capitals, minute, refusal, refusal_with,
  second, with_word,
}

fn caseless_counts(text: Str) -> (Int, Int, Int) { counts(text, ignoring_capitals) }

test caseless_counts {
  "1H30M"                  => (0, 0, 5400 * second)
  "1 Hr"                   => (0, 0, 3600 * second)
  "30S"                    => (0, 0, 30 * second)
  "250MS"                  => (0, 0, second / 4)
  "-2D"                    => (0, -2, 0)
  "1Y 2MO 3W"              => (14, 21, 0)
  "AN HOUR AND 30 MINUTES" => (0, 0, 5400 * second)
  "5\u{39c}S"              => (0, 0, 5000)
}

test "what's refused in lower case is refused in capitals" {
  expect refusal("8 HOURS A DAY", ignoring_capitals) == (:expected_number, "8 HOURS [A] DAY")
  expect refusal("5 MIN AN HOUR", ignoring_capitals) == (:expected_number, "5 MIN [AN] HOUR")
  expect refusal("1H 2h", ignoring_capitals) == (:repeated_unit(:hour), "1H [2h]")
  expect refusal("1 HX", ignoring_capitals) == (:unknown_unit, "1 [HX]")
}

test "M is doubted wherever m is" {
  expect refusal("1Y6M", ignoring_capitals) == (:ambiguous_unit, "1Y6[M]")
  expect refusal("6M 3D", ignoring_capitals) == (:ambiguous_unit, "6[M] 3D")
  expect counts("3D6M", ignoring_capitals) == (0, 3, 6 * minute)
  expect counts("6M", ignoring_capitals) == (0, 0, 6 * minute)
}

test "it works with the other choices, and with other marks" {
  expect refusal("1.5D", ignoring_capitals) == (:inexact_fraction(:days), "[1.5D]")
  expect counts("1.5D", Options { ..ignoring_capitals, splits_days: true }) == (0, 1, 12 * hour)
  expect refusal("2D 1:30", ignoring_capitals) == (:ambiguous_clock, "2D [1:30]")
  expect counts("2D 1:30", Options { ..ignoring_capitals, clock_start: :hours })
    == (0, 2, 5400 * second)
  expect counts_with(
    english.with_marks(Marks { groups_thousands: true }),
    "1,000MS",
    ignoring_capitals,
  ) == (0, 0, second)
}

test "capitals matter unless the caller says otherwise" {
  expect refusal("1H30M") == (:unknown_unit, "1[H]30M")
  expect refusal("1 Hr") == (:unknown_unit, "1 [Hr]")
  expect refusal("AN HOUR") == (:expected_number, "[AN] HOUR")
}

test "ISO 8601 is read in either case, whatever the choice" {
  options = Options { ignores_capitals: each(false, true) }
  expect counts(each("P1Y2MT3M", "p1y2mt3m"), options) == (14, 0, 180 * second)
}

test "a Russian table is read in capitals" {
  rows = [
    UnitWords { unit: :month, short: "мес", singular: "месяц", plural: "месяцев" },
    UnitWords { unit: :day, short: "д", singular: "день", plural: "дней" },
    UnitWords { unit: :hour, short: "ч", singular: "час", plural: "часов" },
    UnitWords { unit: :second, short: "с", singular: "секунда", plural: "секунд" },
  ]

  russian = Vocabulary(rows, ["и"])
  expect counts_with(russian, "2 Д И 3 Ч", ignoring_capitals) == (0, 2, 10_800 * second)
  expect timespan.parse("1Ч 2ч", russian, ignoring_capitals) fails ParseError {
    problem: :repeated_unit(:hour),
    start: 4,
    end: 7,
  }
}

test "few words, joiners and words for one are read in capitals" {
  rows = with_word(timespan.english_rows(), "sy", :second, :few)
  words = Vocabulary(rows, ["et"], words_for_one: ["Un", "pt"])
  expect counts_with(words, "UN H ET 2 SY", ignoring_capitals) == (0, 0, hour + 2 * second)
  expect counts_with(words, "PT H Et un M", ignoring_capitals) == (0, 0, 61 * minute)
  expect counts_with(words, "PT2H ", ignoring_capitals) == (0, 0, 2 * hour)
  expect refusal_with(words, "1 ET 2S", ignoring_capitals) == (:missing_unit, "[1] ET 2S")
}

test "a word matches however its accents are typed, and however long its capitals are" {
  (a, b) = each(("år", "A\u{30a}R"), ("ß", "SS"), ("aß", "ASS"), ("ως", "ΩΣ"))
  (listed, typed) = each((a, b), (b, a))
  words = english_with(listed, :year)
  expect counts_with(words, "1{typed}", ignoring_capitals) == (12, 0, 0)
  expect refusal_with(words, "1{typed}") == (:unknown_unit, "1[{typed}]")
}

test "capitals of three characters that fold back to two match, whatever the choice" {
  options = Options { ignores_capitals: each(false, true) }
  (listed, typed) = each(("ǰa", "J\u{30c}A"), ("J\u{30c}A", "ǰa"))
  expect counts_with(english_with(listed, :year), "1{typed}", options) == (12, 0, 0)
}

test "accents and the Turkish dotless i still count" {
  (listed, typed) = each(("år", "AR"), ("yı", "YI"))
  expect refusal_with(english_with(listed, :year), "1{typed}", ignoring_capitals)
    == (:unknown_unit, "1[{typed}]")
}

test "an error's place is as typed, after a capital with more or fewer bytes than its letter" {
  (listed, typed) = each(("k", "\u{212a}"), ("ß", "ẞ"), ("ⱥ", "Ⱥ"))
  expect refusal_with(english_with(listed, :day), "1{typed} 2{typed} 3H", ignoring_capitals)
    == (:repeated_unit(:day), "1{typed} [2{typed}] 3H")
}

test "words that differ only in capitals keep their meanings" (span: Span, style: Style) {
  rows = with_word(timespan.english_rows(), "Y", :year, :short)
  words = Vocabulary(with_word(rows, "M", :month, :short), ["y"])
  expect counts_with(words, "1Y 2M 3D y 4m", ignoring_capitals) == (14, 3, 4 * minute)
  expect refusal_with(words, "1H30M", ignoring_capitals) == (:ambiguous_unit, "1H30[M]")
  expect refusal_with(words, "1H Y 2S", ignoring_capitals) == (:expected_number, "1H [Y] 2S")
  expect timespan.parse(timespan.print(span, style, words), words, ignoring_capitals) == span
}

test "a spelling that could be either of two words is refused" {
  words = english_with("Ms", :month)
  expect counts_with(words, "1Ms 1ms", ignoring_capitals) == (1, 0, 1_000_000)
  typed = each("MS", "mS")
  expect refusal_with(words, "1{typed}", ignoring_capitals) == (:unknown_unit, "1[{typed}]")
}

test "a table's capitals are read in lower case, even those for months" {
  expect counts_with(german(), "2m 3t 4S", ignoring_capitals) == (2, 3, 4 * second)
  expect refusal_with(german(), "1 Std 30 m", ignoring_capitals)
    == (:ambiguous_unit, "1 Std 30 [m]")
}
