import timespan { Options }
import ./helpers { counts, hour, refusal }

const splitting = Options { splits_days: true }

test "only what's left after the whole days becomes time" {
  expect counts("1.5 days", splitting) == (0, 1, 12 * hour)
  expect counts("1.5 weeks", splitting) == (0, 10, 12 * hour)
  expect counts("-P0.25DT1H", splitting) == (0, 0, -7 * hour)
  expect counts("0.5w 0.5d", splitting) == (0, 3, 24 * hour)
  expect counts("400 days", splitting) == (0, 400, 0)
}

test "months are still never split" {
  expect refusal("1.5 months", splitting) == (:inexact_fraction(:months), "[1.5 months]")
  expect refusal("0.1y", splitting) == (:inexact_fraction(:months), "[0.1y]")
}

test "a split day is still exact, and can't be repeated or overflow" {
  expect refusal("0.000000000001d", splitting)
    == (:inexact_fraction(:nanoseconds), "[0.000000000001d]")
  expect refusal("0.5d 0.5d", splitting) == (:repeated_unit(:day), "0.5d [0.5d]")
  expect refusal("2562047h 0.5d", splitting) == (:overflow, "2562047h [0.5d]")
  expect counts("-9223372036854775808.5d", splitting) == (0, Int.min_value(), -12 * hour)
  expect refusal("9223372036854775808.5d", splitting) == (:overflow, "[9223372036854775808.5d]")
}
