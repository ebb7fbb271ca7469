import timespan { ParseError, Span, english }
import ./helpers {
  counts, german_without_minutes_or_marks, hour, japanese, minute, refusal, second,
}

test counts {
  "1h30m"                          => (0, 0, 90 * minute)
  "2 weeks and 3 days"             => (0, 17, 0)
  "1y2mo3w4d5h6m7s8ms9us10ns"      => (14, 25, 5 * hour + 6 * minute + 7_008_009_010)
  "1 Year, 2 MONTHS, and 36 hours" => (14, 0, 36 * hour)
  " 30 min\t1\u{a0}hr\n"           => (0, 0, 90 * minute)
  "1 hr. 30 min."                  => (0, 0, 90 * minute)
  "1h,30m"                         => (0, 0, 90 * minute)
  "007s"                           => (0, 0, 7 * second)
  "0"                              => (0, 0, 0)
  "0.00 "                          => (0, 0, 0)
}

test "fractions are carried exactly" {
  expect counts("1.5h") == (0, 0, 90 * minute)
  expect counts(".5s") == (0, 0, 500_000_000)
  expect counts("1.5h 15m") == (0, 0, 105 * minute)
  expect counts("1.25 years") == (15, 0, 0)

  // A float would lose the last digits of these.
  expect counts("9223372036.854775807s") == (0, 0, Int.max_value())
  expect counts("2000000.0000000000025h") == (0, 0, 2_000_000 * hour + 9)
}

test refusal {
  ""                      => (:expected_number, "[]")
  "soon"                  => (:expected_number, "[soon]")
  "1h and"                => (:expected_number, "1h and[]")
  "1h,, 2m"               => (:expected_number, "1h,[,] 2m")
  "1h and and 2m"         => (:expected_number, "1h and [and] 2m")
  "2 days ago"            => (:expected_number, "2 days [ago]")
  "1 hr.30 min"           => (:expected_number, "1 hr[.]30 min")
  "1h..5m"                => (:expected_number, "1h.[.]5m")
  "90"                    => (:missing_unit, "[90]")
  "1h30 "                 => (:missing_unit, "1h[30] ")
  "1h0"                   => (:missing_unit, "1h[0]")
  "1 000 ms"              => (:missing_unit, "[1] 000 ms")
  "1 and 2h"              => (:missing_unit, "[1] and 2h")
  "1.2.3s"                => (:missing_unit, "[1.2].3s")
  "5µs 2 lunas"           => (:unknown_unit, "5µs 2 [lunas]")
  "1M"                    => (:unknown_unit, "1[M]")
  "1e3s"                  => (:unknown_unit, "1[e]3s")
  "1h 5m 2 hours"         => (:repeated_unit(:hour), "1h 5m [2 hours]")
  "1,500 ms"              => (:ambiguous_comma, "1[,]500 ms")
  "1y 1.5 months"         => (:inexact_fraction(:months), "1y [1.5 months]")
  "0.1y"                  => (:inexact_fraction(:months), "[0.1y]")
  "1.5d"                  => (:inexact_fraction(:days), "[1.5d]")
  "1.0000000001s"         => (:inexact_fraction(:nanoseconds), "[1.0000000001s]")
  "2562047h 48m 1s"       => (:overflow, "2562047h [48m] 1s")
  "99999999999999999999d" => (:overflow, "[99999999999999999999d]")
}

test "only the application's own words are read" {
  expect timespan.parse("2 Monaten und 1 Std.", german_without_minutes_or_marks())
    == Span(months: 2, nanoseconds: hour)
  expect timespan.parse("1時間30分", japanese()) == Span(nanoseconds: 90 * minute)
  expect timespan.parse("1h", german_without_minutes_or_marks()) fails ParseError {
    problem: :unknown_unit,
    ..,
  }
}

test "an error's message says where and why" {
  _ = timespan.parse("1h 2h", english) catch e {
    expect "{e}" == "at byte 3: hours are given twice"
    return
  }

  expect false
}

test "an error's place is inside the text, between characters" (text: Text) {
  _ = timespan.parse(text, english) catch e {
    expect text.slice(e.start, e.end) is not none
    return
  }
}
