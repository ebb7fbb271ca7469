# timespan
A Stet package that reads and prints written durations. It keeps calendar months and days apart from exact time, uses no floating point, and refuses text that could mean two things.

Add it with `stet add PATH/TO/THIS/FOLDER me/timespan`. It needs no permissions.

```stet
import me/timespan { Options, Span, english }

fn main() {
  span = timespan.parse("1.5 years, 2 weeks and 90 min", english)
  Console.print("{span.months} {span.days} {span.nanoseconds}")  // 18 14 5400000000000
  Console.print(timespan.print(span, :iso, english))  // P1Y6M14DT1H30M

  lap = timespan.parse("1:30", english, Options { clock_start: :minutes })
  Console.print(timespan.print(lap, :worded, english))  // 1 minute and 30 seconds
  Console.print(timespan.print(Span(days: -3), :compact, english))  // -3d

  _ = timespan.parse("1h 2h", english) catch e {
    Console.print("{e}")  // at byte 3: hours are given twice
  }
}
```

A `Span` has three 64-bit counts, so its nanoseconds reach about 292 years. `Span(months, days, nanoseconds)` fails if their signs differ. If you want a timeout, check that `months` and `days` are 0, since `1d` adds nothing to `nanoseconds`.

demo/main.stet shows any text in every style, or underlines its fault: `stet build demo/main.stet -o tmp/demo && tmp/demo 1h30m 1:30`.

## Styles
`parse` recognizes the style by itself. What `print` writes needs no options to be read back.

| Style | Printed | Also read |
|-|-|-|
| `:compact` | `1h30m` | `1.5h`, `30m 1h`, `-1h -30m`, `0` |
| `:worded` | `2 weeks and 3 days` | `1 hr. 30 Min.`, `1 year, 2 months, and 3 days` |
| `:clock` | `3d 1:05:30.5` | `3 days, 1:05:30`, and `1:30` if `clock_start` is `:hours` or `:minutes` |
| `:iso` | `P1Y2MT3H` | `P2W3D`, `PT1,5H`, `-P1D`, `P-1Y-2M` |

A year is 12 months, and a week is 7 days. A fraction is carried within its own count, so `1.5y` is 18 months and `1.5mo` is refused. `1.5d` is refused too, because a calendar day isn't always 24 hours. With `Options { splits_days: true }`, it's a day and 12 hours.

## Errors
A `ParseError` has a `problem`, and the byte offsets `start` and `end` of the first fault that was found.

| Problem | Example |
|-|-|
| `expected_number`, `missing_unit`, `unknown_unit` | `soon`, `1h30`, `2 moons` |
| `repeated_unit` | `1h 2 hours` |
| `mixed_signs` | `1h -30m`, `-1h 30m -5s`, `P-1Y2M` |
| `inexact_fraction`, `overflow` | `0.5ns`, `3000000h` |
| `bad_clock`, `out_of_order` | `1:75:00`, `P1D30M` |
| `ambiguous_clock` | `1:30` could start with hours or minutes. |
| `ambiguous_comma` | `1,500 ms` could be 1500 or 1.5. |
| `ambiguous_unit` | `1y6m` could have months or minutes. |
| `ambiguous_sign` | `-1 day, 23:00:00` could be minus 1 hour or minus 47. |

## Your own words
A table has a row for each unit that you want, and needs months, days and seconds. To adapt the English one, start from `timespan.english_rows()`.

```stet
import me/timespan { UnitWords, Vocabulary }

fn main() {
  rows = [
    UnitWords { unit: :month, short: "M", singular: "Monat", plural: "Monate" },
    UnitWords { unit: :day, short: "T", singular: "Tag", plural: "Tage", others: ["Tagen"] },
    UnitWords { unit: :second, short: "s", singular: "Sekunde", plural: "Sekunden" },
  ]

  german = Vocabulary(rows, joiners: ["und"])
  span = timespan.parse("1M 3 tagen", german)
  Console.print(timespan.print(span, :worded, german))  // 1 Monat und 3 Tage
}
```

Words of one or two characters have to match in case, and longer ones don't. A table is refused if a word has two meanings, or has a digit, a space or one of `+ - − . , :` in it.

## What's proved, and what's tested
These are proved for all inputs:
- `parse` and `print` always finish, and never panic. No Span has counts of opposite signs.
- Adding a part such as 1.5 hours changes its own count by exactly that amount, however many digits it has, and leaves the other two alone. A repeated unit is always refused, and a part is called inexact or too large only if it is.
- With `splits_days`, days and weeks are still added exactly, less than 24 hours of each part becomes time, and the months don't change. When such a part is refused is only tested.
- The rule for signs never overrules one that's written.
- When a count is split into units for printing, they add up to it exactly.

The rest is only tested: the units' sizes, finding the numbers, words and signs in a text, refusing ambiguous forms, where errors point, and that every printed duration reads back. The tests compare the reader with a big-integer model, and print and read generated spans in every style, with generated tables.
