import timespan { Span }
import ./helpers { counts, german_without_minutes_or_marks, hour, minute, refusal, second }

test counts {
  "P1Y2M"            => (14, 0, 0)
  "P1M"              => (1, 0, 0)
  "PT1M"             => (0, 0, minute)
  "P3Y6M4DT12H30M5S" => (42, 4, 12 * hour + 30 * minute + 5 * second)
  "P2W3D"            => (0, 17, 0)
  " p1dt36h "        => (0, 1, 36 * hour)
  "P0.5Y"            => (6, 0, 0)
  "PT1,5H"           => (0, 0, 90 * minute)
  "PT.5S"            => (0, 0, 500_000_000)
  "PT0.000000001S"   => (0, 0, 1)
  "+PT0S"            => (0, 0, 0)
  "-P1Y2DT3H"        => (-12, -2, -3 * hour)
  "P-1Y-2DT-3H"      => (-12, -2, -3 * hour)
}

test refusal {
  "P"                      => (:expected_number, "P[]")
  "PT"                     => (:expected_number, "PT[]")
  "P1DT"                   => (:expected_number, "P1DT[]")
  "PT1HT2M"                => (:expected_number, "PT1H[T]2M")
  "P1D 2h"                 => (:expected_number, "P1D[ ]2h")
  "PT1H,30M"               => (:expected_number, "PT1H[,]30M")
  "PT1H.30M"               => (:expected_number, "PT1H[.]30M")
  "P12"                    => (:missing_unit, "P[12]")
  "P0001-02-03"            => (:missing_unit, "P[0001]-02-03")
  "P1H"                    => (:unknown_unit, "P1[H]")
  "PT1D"                   => (:unknown_unit, "PT1[D]")
  "P1日"                   => (:unknown_unit, "P1[日]")
  "P1D30M"                 => (:out_of_order, "P1D[30M]")
  "P1M2M"                  => (:repeated_unit(:month), "P1M[2M]")
  "P-1Y2M"                 => (:mixed_signs, "P-1Y[2M]")
  "P1YT-2M"                => (:mixed_signs, "P1YT[-2M]")
  "-P-1D"                  => (:mixed_signs, "-P[-1D]")
  "+P-1D"                  => (:mixed_signs, "+P[-1D]")
  "-P+1D"                  => (:mixed_signs, "-P[+1D]")
  "P0.5M"                  => (:inexact_fraction(:months), "P[0.5M]")
  "P768614336404564650Y8M" => (:overflow, "P768614336404564650Y[8M]")
}

test "the table has no say in ISO 8601" {
  expect timespan.parse("P1YT2M", german_without_minutes_or_marks())
    == Span(months: 12, nanoseconds: 2 * minute)
}
