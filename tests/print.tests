import timespan { Span, Style, Unit, Vocabulary, english }
import ./helpers {
  english_rows_without, german_without_minutes_or_marks, hour, japanese, minute, second,
}

fn compact(months: Int, days: Int, nanoseconds: Int) -> Text {
  timespan.print(Span(months, days, nanoseconds), :compact, english)
}

test compact {
  0, 0, 0               => "0s"
  0, 0, 90 * minute     => "1h30m"
  0, 0, 36 * hour       => "36h"
  14, 17, 1_002_003_004 => "1y2mo2w3d1s2ms3us4ns"
  -1, -1, -1            => "-1mo1d1ns"
  0, 0, Int.min_value() => "-2562047h47m16s854ms775us808ns"
}

fn worded(months: Int, days: Int, nanoseconds: Int) -> Text {
  timespan.print(Span(months, days, nanoseconds), :worded, english)
}

test worded {
  0, 0, 0            => "0 seconds"
  0, 0, second       => "1 second"
  0, 17, 0           => "2 weeks and 3 days"
  13, 0, 90 * minute => "1 year, 1 month, 1 hour and 30 minutes"
  -1, -2, 0          => "-1 month and 2 days"
}

fn clock(months: Int, days: Int, nanoseconds: Int) -> Text {
  timespan.print(Span(months, days, nanoseconds), :clock, english)
}

test clock {
  0, 0, 0                          => "0:00:00"
  0, 0, 90 * second                => "0:01:30"
  0, 0, 100 * hour + 5_050_000_000 => "100:00:05.05"
  0, 0, -1                         => "-0:00:00.000000001"
  0, 3, 0                          => "3d"
  14, 3, hour                      => "1y 2mo 3d 1:00:00"
  -14, -3, -1 * hour               => "-1y -2mo -3d -1:00:00"
}

fn iso(months: Int, days: Int, nanoseconds: Int) -> Text {
  timespan.print(Span(months, days, nanoseconds), :iso, english)
}

test iso {
  0, 0, 0                       => "PT0S"
  14, 0, 0                      => "P1Y2M"
  0, 14, 0                      => "P14D"
  0, 0, 2 * minute              => "PT2M"
  1, 1, 36 * hour + 500_000_000 => "P1M1DT36H0.5S"
  -1, -1, -1                    => "-P1M1DT0.000000001S"
}

test "a span is printed in the units that the table has" {
  span = Span(months: 14, days: 1, nanoseconds: hour + 90 * second + 250_000_000)
  expect timespan.print(span, :worded, german_without_minutes_or_marks())
    == "14 Monate, 1 Tag, 1 Stunde und 90.25 Sekunden"
  expect timespan.print(span, :compact, japanese()) == "1年2か月1日1時間1分30.25秒"
  expect timespan.print(
    Span(nanoseconds: 1_500_000_000),
    :worded,
    german_without_minutes_or_marks(),
  ) == "1.5 Sekunden"
}

test "what's too small for the table's units is a fraction of the smallest" {
  words = Vocabulary(english_rows_without([:microsecond, :nanosecond]))
  expect timespan.print(Span(nanoseconds: second + 1), :worded, words)
    == "1 second, 0.000001 milliseconds"
}
