import ./helpers { counts, hour, minute, refusal }

test counts {
  "-1h30m"                       => (0, 0, -90 * minute)
  "-1h -30m"                     => (0, 0, -90 * minute)
  "−1 year, 2 weeks and 3 hours" => (-12, -14, -3 * hour)
  "-0h30m"                       => (0, 0, -30 * minute)
  "-.5h"                         => (0, 0, -30 * minute)
  "+1h + 30m"                    => (0, 0, 90 * minute)
  "1h +30m"                      => (0, 0, 90 * minute)
  "-0"                           => (0, 0, 0)
  "-9223372036854775808ns"       => (0, 0, Int.min_value())
}

test refusal {
  "1h -30m"                => (:mixed_signs, "1h [-30m]")
  "1h-2h"                  => (:mixed_signs, "1h[-2h]")
  "-1 month +2 days"       => (:mixed_signs, "-1 month [+2 days]")
  "-1h 30m -5s"            => (:mixed_signs, "-1h 30m [-5s]")
  "-1h -30m 5s"            => (:mixed_signs, "-1h -30m [5s]")
  "0h -30m"                => (:mixed_signs, "0h [-30m]")
  "--1h"                   => (:expected_number, "-[-]1h")
  "-"                      => (:expected_number, "-[]")
  "9223372036854775808ns"  => (:overflow, "[9223372036854775808ns]")
  "-9223372036854775809ns" => (:overflow, "[-9223372036854775809ns]")
}

test "every way to sign three parts" {
  first = each("", "+", "-")
  middle = each("", "+", "-")
  last = each("", "+", "-")
  text = "{first}1mo {middle}2d {last}3ns"
  if first != "-" and middle != "-" and last != "-" {
    expect counts(text) == (1, 2, 3)
  } else if first == "-" and middle == last and last != "+" {
    expect counts(text) == (-1, -2, -3)
  } else {
    expect refusal(text) is some((:mixed_signs, _))
  }
}
