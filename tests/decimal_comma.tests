import timespan { Options, Span, Style }
import ./helpers {
  counts_with, german, german_counts, german_refusal, hour, minute, polish, refusal_with, second,
}

test german_counts {
  "1,5 Stunden"      => (0, 0, 90 * minute)
  "1,500 Sekunden"   => (0, 0, 1_500_000_000)
  "0:00:01,5"        => (0, 0, 1_500_000_000)
  "0,0"              => (0, 0, 0)
  "1 Std,30 Min"     => (0, 0, 90 * minute)
  "1 Std,5 Min"      => (0, 0, 65 * minute)
  "1 Std, 5 Min"     => (0, 0, 65 * minute)
  "1 Std , 5 Min"    => (0, 0, 65 * minute)
  "1 Std ,+5 Min"    => (0, 0, 65 * minute)
  "1 Std ,und 5 Min" => (0, 0, 65 * minute)
  "1 Std., 0,5 Min." => (0, 0, hour + 30 * second)
  "1:00:00, 2 Tage"  => (0, 2, hour)
  "PT1.500S"         => (0, 0, 1_500_000_000)
  "PT1,500S"         => (0, 0, 1_500_000_000)
  "PT,5S"            => (0, 0, 500_000_000)
}

test german_refusal {
  "1,5 Monate"      => (:inexact_fraction(:months), "[1,5 Monate]")
  "1.5 Stunden"     => (:bad_number, "[1.5] Stunden")
  "1,5,5 s"         => (:bad_number, "[1,5,5] s")
  "0.0"             => (:bad_number, "[0.0]")
  "-1 T -1,5.5,5 s" => (:bad_number, "-1 T [-1,5.5,5] s")
  "0:00:01.500"     => (:bad_number, "[0:00:01.500]")
  "0:00:1.500"      => (:bad_number, "[0:00:1.500]")
  "0:00:01,5,5 T"   => (:bad_number, "[0:00:01,5,5] T")
  "1.5:00:00, 1 T"  => (:bad_number, "[1.5:00:00], 1 T")
  "1 T 1:00.5:00."  => (:bad_number, "1 T [1:00.5:00].")
  "1,5:00:00"       => (:bad_clock, "1,5[:]00:00")
  "1:75:00.5"       => (:bad_clock, "1:[75]:00.5")
  "1:00:00,2 Tage"  => (:expected_number, "1:00:00,2 [Tage]")
  ".5 s"            => (:expected_number, "[.]5 s")
  ",5 s"            => (:expected_number, "[,]5 s")
  "-,5 s"           => (:expected_number, "-[,]5 s")
  "1 Std ,5 Min"    => (:expected_number, "1 Std [,]5 Min")
  "1 Std. ,5 Min"   => (:expected_number, "1 Std. [,]5 Min")
  "1:00:00 ,5 T"    => (:expected_number, "1:00:00 [,]5 T")
  "1 T ,1:00:00"    => (:expected_number, "1 T [,]1:00:00")
  "1 ,5 Stunden"    => (:missing_unit, "[1] ,5 Stunden")
  "1 Std,,5 Min"    => (:expected_number, "1 Std,[,]5 Min")
  "1 Std.30 Min"    => (:expected_number, "1 Std[.]30 Min")
  "1, 5 Stunden"    => (:missing_unit, "[1], 5 Stunden")
}

test "with a decimal point, a comma after a space still separates parts" {
  expect counts_with(timespan.english, "1h ,5m") == (0, 0, 65 * minute)
}

test "a point groups nothing unless the table says so" {
  expect refusal_with(polish(), "1.500 sekund") == (:bad_number, "[1.500] sekund")
}

test "a clock with two fields may have a fraction" {
  expect counts_with(german(), "1:30,5", Options { clock_start: :hours })
    == (0, 0, 90 * minute + 30 * second)
}

fn printed(style: Style) -> Text {
  timespan.print(Span(days: -1500, nanoseconds: -90_250_000_000), style, german())
}

test printed {
  :compact => "-1500T1Min30,25s"
  :worded  => "-1500 Tage, 1 Minute und 30,25 Sekunden"
  :clock   => "-1500T -0:01:30,25"
  :iso     => "-P1500DT1M30.25S"
}
