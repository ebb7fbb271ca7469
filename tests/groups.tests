import timespan { Marks, Span, Style, english }
import ./helpers { counts_with, german_counts, german_refusal, refusal_with, second }

const grouped_english = english.with_marks(Marks { groups_thousands: true })

test german_counts {
  "1.500 Sekunden"            => (0, 0, 1500 * second)
  "1500 Sekunden"             => (0, 0, 1500 * second)
  "1.234,5 s"                 => (0, 0, 1_234_500_000_000)
  "-12.000M123.456.789T"      => (-12_000, -123_456_789, 0)
  "1.000 T,2.000 s."          => (0, 1000, 2000 * second)
  "9.223.372.036,854775807 s" => (0, 0, Int.max_value())
}

test german_refusal {
  "0.500 s"                     => (:bad_number, "[0.500] s")
  "01.500 s"                    => (:bad_number, "[01.500] s")
  "12.34.567 s"                 => (:bad_number, "[12.34.567] s")
  "1234.567 s"                  => (:bad_number, "[1234.567] s")
  "1.5000 s"                    => (:bad_number, "[1.5000] s")
  "1.000.00,5 s"                => (:bad_number, "[1.000.00,5] s")
  "1,000.000 s"                 => (:bad_number, "[1,000.000] s")
  "1.000,000.000 s"             => (:bad_number, "[1.000,000.000] s")
  "1.000,5,5 s"                 => (:bad_number, "[1.000,5,5] s")
  "1.000:00:00"                 => (:bad_number, "[1.000:00:00]")
  "1.000"                       => (:missing_unit, "[1.000]")
  "1.000. s"                    => (:missing_unit, "[1.000]. s")
  "1 s 1.000 s"                 => (:repeated_unit(:second), "1 s [1.000 s]")
  "9.223.372.036.854.775.808 T" => (:overflow, "[9.223.372.036.854.775.808 T]")
}

test "English can group thousands too" {
  expect counts_with(grouped_english, "1,000 ms") == (0, 0, second)
  expect counts_with(grouped_english, "1,000.5 s") == (0, 0, 1_000_500_000_000)
  expect counts_with(grouped_english, "1d,500ms") == (0, 1, second / 2)
  expect counts_with(grouped_english, ".5s and 1 day") == (0, 1, second / 2)
  expect counts_with(grouped_english, "PT1,500S") == (0, 0, 3 * second / 2)
  expect refusal_with(grouped_english, "1,5 h") == (:bad_number, "[1,5] h")
  expect refusal_with(grouped_english, "1.2.3s") == (:bad_number, "[1.2.3]s")
  expect refusal_with(grouped_english, ".5,000s") == (:bad_number, "[.5,000]s")
  expect refusal_with(grouped_english, "1:05:30,500ms") == (:bad_number, "[1:05:30,500]ms")
  expect refusal_with(english, "1,000 ms") == (:ambiguous_comma, "1[,]000 ms")
}

test "printing never groups" (span: Span, style: Style) {
  expect timespan.print(span, style, grouped_english) == timespan.print(span, style, english)
}

test "a number may have any number of groups" {
  number = "1{",000".repeat(250_000)}"
  expect refusal_with(grouped_english, "{number}s") == (:overflow, "[{number}s]")
  expect refusal_with(grouped_english, "0{number}s") == (:bad_number, "[0{number}]s")
}
