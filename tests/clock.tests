import timespan { ClockStart, Options }
import ./helpers { counts, hour, minute, refusal, second }

const from_hours = Options { clock_start: :hours }
const from_minutes = Options { clock_start: :minutes }

test counts {
  "1:05:30"                            => (0, 0, hour + 5 * minute + 30 * second)
  "100:59:59.25"                       => (0, 0, 101 * hour - 750_000_000)
  "-0:00:01"                           => (0, 0, -1_000_000_000)
  "3 days, 4:00:00"                    => (0, 3, 4 * hour)
  "-1 years -2 mons -3 days -04:00:00" => (-14, -3, -4 * hour)
  "0:00:01 and 500ms"                  => (0, 0, 1_500_000_000)
  "-2562047:47:16.854775808"           => (0, 0, Int.min_value())
}

test "a clock with two fields means what the caller says" {
  expect counts("1:30", from_hours) == (0, 0, 90 * minute)
  expect counts("1:30", from_minutes) == (0, 0, 90 * second)
  expect counts("1:30.5", from_hours) == (0, 0, 90 * minute + 30 * second)
  expect counts("90:00", from_minutes) == (0, 0, 90 * minute)
  expect counts("1h 5:30", from_minutes) == (0, 0, 65 * minute + 30 * second)
  expect refusal("1h 5:30", from_hours) == (:repeated_unit(:hour), "1h [5:30]")
}

test "a clock with three fields always starts with hours" {
  expect counts("1:00:00", Options { clock_start: each(ClockStart.all) }) == (0, 0, hour)
}

test "no clock with two fields is read without the caller's word" (first: u16, field: u8) {
  clock = "{each("", "+", "-")}{first}:{Int(field % 60).zero_pad(2)}{each("", ".5")}"
  before = each("", "0mo ", "2 days, ")
  expect refusal(before + clock) == (:ambiguous_clock, "{before}[{clock}]")
}

test refusal {
  "1:30"                    => (:ambiguous_clock, "[1:30]")
  "1:5:30"                  => (:bad_clock, "1:[5]:30")
  "1:60:00"                 => (:bad_clock, "1:[60]:00")
  "1:00:000"                => (:bad_clock, "1:00:[000]")
  "1:00:.5"                 => (:bad_clock, "1:00:[.5]")
  "1:02:03:04"              => (:bad_clock, "1:02:03[:]04")
  "1.02:03:04"              => (:bad_clock, "1.02[:]03:04")
  "1:02.5:03"               => (:bad_clock, "1:02.5[:]03")
  "1:00:"                   => (:expected_number, "1:00:[]")
  ":30"                     => (:expected_number, "[:]30")
  "1:-5:00"                 => (:expected_number, "1:[-]5:00")
  "1:05:30 pm"              => (:expected_number, "1:05:30 [pm]")
  "1:05:30,500ms"           => (:ambiguous_comma, "1:05:30[,]500ms")
  "1:05:30 2s"              => (:repeated_unit(:second), "1:05:30 [2s]")
  "-1 day, 23:00:00"        => (:ambiguous_sign, "-1 day, [23:00:00]")
  "-1 days +02:00:00"       => (:mixed_signs, "-1 days [+02:00:00]")
  "1 day -02:00:00"         => (:mixed_signs, "1 day [-02:00:00]")
  "0:00:00.0000000001"      => (:inexact_fraction(:nanoseconds), "[0:00:00.0000000001]")
  "2562047:47:16.854775808" => (:overflow, "[2562047:47:16.854775808]")
}
