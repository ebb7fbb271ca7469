# timespan
This Stet package reads durations as people write them, such as `1h30m`, `2 weeks and 3 days`, `1:05:30` or `P1Y2M`, and prints them in any of those styles. Use it for a timeout or an interval that someone types.

It gives you separate counts of months, days and nanoseconds, because months and calendar days vary in length. It never rounds, and it returns an error for text that could mean two things.

## Reading and printing a duration
Add the package with `stet add PATH/TO/THIS/FOLDER me/timespan`. It needs no permissions.

```stet
import me/timespan { Span, english }

fn main() {
  span = timespan.parse("1.5 years, 2 weeks and 90 min", english)
  Console.print("{span.months} {span.days} {span.nanoseconds}")  // 18 14 5400000000000

  Console.print(timespan.print(span, :compact, english))  // 1y6mo2w1h30m
  Console.print(timespan.print(span, :iso, english))  // P1Y6M14DT1H30M
  Console.print(timespan.print(Span(days: 17), :worded, english))  // 2 weeks and 3 days

  _ = timespan.parse("1h 2h", english) catch e {
    Console.print("{e}")  // at byte 3: hours are given twice
  }
}
```

`parse` takes a text and a table of unit words, and recognizes the style by itself. The package comes with the table `english`, and you can [make your own](#your-own-words). `print` writes the style that you choose, and `parse` can always read that back with the same table.

| Style | Printed | Also read |
|-|-|-|
| `:compact` | `1h30m` | `1.5h`, `30m 1h`, `-1h -30m`, `0` |
| `:worded` | `2 weeks and 3 days` | `1 hr. 30 Min.`, `an hour`, `1 year, 2 months, and 3 days` |
| `:clock` | `3d 1:05:30.5` | `3 days, 1:05:30`, and `1:30` if `clock_start` is `:hours` or `:minutes` |
| `:iso` | `P1Y2MT3H` | `P2W3D`, `PT1,5H`, `-P1D`, `P-1Y-2M` |

A `Span` holds the three counts. Each has 64 bits, so the nanoseconds reach about 292 years. You can make one with `Span(months, days, nanoseconds)`, which fails if their signs differ. **If you want a timeout, check that `months` and `days` are 0,** since `1d` adds nothing to `nanoseconds`.

A year is 12 months, and a week is 7 days. A fraction is carried within its own count, so `1.5y` is 18 months and `1.5mo` is refused.

To try some texts, run `stet build demo/main.stet -o tmp/demo && tmp/demo 1h30m 1:30` in this folder. The demo shows each text in every style, or underlines its fault.

## Errors
When `parse` refuses a text, it fails with a `ParseError`. That has the `problem` of the first fault that was found, and the byte offsets `start` and `end` of its place.

| Problem | Example |
|-|-|
| `expected_number`, `missing_unit`, `unknown_unit` | `soon`, `1h30`, `2 moons` |
| `repeated_unit` | `1h 2 hours` |
| `mixed_signs` | `1h -30m`, `-1h 30m -5s`, `P-1Y2M` |
| `inexact_fraction`, `overflow` | `0.5ns`, `3000000h` |
| `bad_clock`, `out_of_order` | `1:75:00`, `P1D30M` |
| `bad_number` | `1.5 Stunden` with a decimal comma, or `1,5 h` with grouping |
| `ambiguous_clock` | `1:30` could start with hours or minutes. |
| `ambiguous_comma` | `1,500 ms` could be 1500 or 1.5, if the table has the default marks. |
| `ambiguous_unit` | `1y6m` could have months or minutes, and so could `1h30m` if the table's `m` is months. |
| `ambiguous_sign` | `-1 day, 23:00:00` could be minus 1 hour or minus 47. |

## Options
Three kinds of text are refused unless you pass an option that says how to read them.
- A bare `1:30` could start with hours or with minutes, so set `clock_start` to `:hours` or `:minutes`.
- A calendar day isn't always 24 hours, so `1.5d` is refused. With `splits_days`, it's a day and 12 hours.
- A word of one or two characters has to match in case, so `2 Hrs` is read and `1H30M` isn't. With `ignores_capitals`, every word of the table is read in any capitals.

```stet
import me/timespan { Options, english }

fn main() {
  options = Options { clock_start: :minutes, splits_days: true, ignores_capitals: true }
  span = timespan.parse("1.5D 1:30", english, options)
  Console.print(timespan.print(span, :worded, english))  // 1 day, 12 hours, 1 minute and 30 seconds
}
```

## Your own words
A table has a row for each unit that you want, and it needs rows for months, days and seconds. Everything after the rows is optional. To adapt the English table, start from `timespan.english_rows()`.

```stet
import me/timespan { Marks, UnitWords, Vocabulary }

fn main() {
  rows = [
    UnitWords { unit: :month, short: "M", singular: "Monat", plural: "Monate" },
    UnitWords { unit: :day, short: "T", singular: "Tag", plural: "Tage", others: ["Tagen"] },
    UnitWords { unit: :hour, short: "Std", singular: "Stunde", plural: "Stunden" },
    UnitWords { unit: :minute, short: "Min", singular: "Minute", plural: "Minuten" },
    UnitWords { unit: :second, short: "s", singular: "Sekunde", plural: "Sekunden" },
  ]

  german = Vocabulary(
    rows,
    joiners: ["und"],
    marks: Marks { decimal: :comma, groups_thousands: true },
    plural_rule: :english,  // This is the default, and German follows it too.
    words_for_one: ["ein", "eine"],
  )

  span = timespan.parse("ein Monat, 1.500 Tage und 1,5 s", german)
  Console.print(timespan.print(span, :worded, german))  // 1 Monat, 1500 Tage und 1,5 Sekunden

  grouped = timespan.english.with_marks(Marks { groups_thousands: true })
  Console.print(timespan.print(timespan.parse("1,000 ms", grouped), :compact, grouped))  // 1s
}
```

A table is refused if a word has two meanings, or has an ASCII digit, a space or one of `+ - − . , :` in it.

## Fine points

### Months or minutes
A word such as `m` can be short for months or for minutes. A word for either unit is *doubtful* if, capitals aside, it is or begins any of the table's words for the other. It has the meaning that the table gives it, but it's refused as an `ambiguous_unit` where the other unit is likelier. That's the same with `ignores_capitals` and without, and the word is only blamed if the text has no other fault.

- **A doubtful word for minutes,** such as `m` in `english`, is refused in a text that has years, weeks or days but no months. The exception is when it comes right after weeks, days or hours, with no shorter unit before those and no years after it. So `1y6m`, `6m3d` and `3d6m1y` are refused, while `3d6m` and `1h30m 3d` are read.
- **A doubtful word for months,** such as `M` in the German table above, is refused in a text that has no minutes and no clock, if a unit shorter than a month comes before it or the next part is seconds or shorter. So `1 Std 30 M` and `5M30s` are refused, while `6M3T` is read. `english` has no such word.

`print` puts in zero days just where its text would otherwise be refused. So a year and six minutes is `1y0d6m` in English, and five months and 30 seconds is `5M0T30s` in German.

Anywhere else, the table decides, whatever the writer meant. **If your table's `m` is months, a lone `30m` is 30 months,** and `30m1h` is 30 months and an hour. In English with `ignores_capitals`, `6M` is six minutes and never six months.

### Capitals
If your table tells two words apart by their capitals alone, each keeps its meaning even with `ignores_capitals`. So if `M` is months and `m` is minutes, `1M1m` is a month and a minute. Any other spelling that could be either of them, as `MS` could be `Ms` or `ms`, is refused like a word that the table doesn't have.

Capitals follow Unicode's default rules. If a word's capitals are spelled differently, as the Turkish `YIL` and the Greek `ΜΗΝΕΣ` are, list them in the row's `others`.

### Points and commas
A table's decimal mark is `:point` or `:comma`, and is both read and printed. With `groups_thousands`, the other mark may group thousands in what's read, though printing never does. With groups or a decimal comma, any other point or comma between two digits is a `bad_number`. ISO 8601 ignores the table's marks.

A comma may also separate two parts, as in `1 Std,5 Min`. But if the decimal mark is a comma, one that has a space of any kind right before it and a digit right after it is refused, since `1 Std ,5 Min` could have five minutes or half of one. The error is `expected_number`, and marks the comma.

### Plural rules
A row may have a `few` word, such as `few: "sekundy"` in Polish. Without one, its plural is used. The worded style goes by the number that it prints, without its sign, and uses the plural for any number that isn't listed here.

| `plural_rule` | Singular | Few |
|-|-|-|
| `:english` | 1 | |
| `:french` | Anything under 2 | |
| `:czech` | 1 | 2, 3, 4, and any number with a fraction |
| `:polish` | 1 | Numbers that end in 2, 3 or 4 but not 12, 13 or 14, and any with a fraction |
| `:russian` | Whole numbers that end in 1 but not 11 | As in Polish |

### Words for one
A word for one is read in the first part, or after a comma or a joiner such as `and`. So `an hour and a minute` is read, and `8 hours a day` isn't. These words are never printed. `english` has `a`, `A`, `an`, `An` and `one`, but a table that you make from `english_rows()` has only those that you give it.

## What's proved, and what's only tested
Stet's compiler proves the following of `parse` and `print`, for every text, span, table and choice of options. The claims are in timespan.stet and proved.stet. Some rely on the grammar in grammar.stet, which is a separate description of how a text divides into parts, such as `1h` and `30m`.
- **Every printed duration reads back** as the same three counts, in all four styles, if you read it with the same table.
- **`parse` returns the exact total of the parts** that the grammar finds, however many digits they have.
- **A text is refused for these reasons, and no others:** the grammar finds it malformed, ambiguous or mixed in sign, a unit is repeated, a fraction isn't exact, or a count would overflow.
- **Ignoring capitals only adds to what's read.** A text that's read without `ignores_capitals` gives the same counts with it.
- **The counts stay apart.** Years and months add only to the months, weeks and days to the days, and the rest to the nanoseconds, each at its usual size. The exception is that with `splits_days`, the fraction of a day or a week can add less than 24 hours of time.
- **A bare 1:30 isn't read.** Without `clock_start`, any text with just one colon is refused.
- **A stray point or comma isn't read.** Outside ISO 8601, a text is refused if the one that isn't the table's decimal mark stands between two digits, unless the table groups thousands and exactly three digits follow it. With a decimal comma, it's also refused if a comma has a space right before it and a digit right after it.
- **A minus isn't dropped.** If a text with an ASCII `-` in it is read, none of its counts is positive. No Span has counts of opposite signs.
- **You can slice the text by an error's offsets.** They're inside it and between characters, and they mark something unless they're at its end.
- **Both calls finish, and never panic,** as long as memory lasts. How long they take isn't proved.

The proofs stop there, and the rest is only tested.
- **The grammar** isn't proved to be right, including about which texts are ambiguous. It restates the rules for each style, for marks and groups, for the Unicode minus, for words for one and for doubtful words, so it could share a mistake with the reader.
- **Making a table** isn't proved to accept the right tables, or to keep the words, marks and plural rule that you gave it.
- **Matching a word** is only tested. That covers which characters make a word, which of the table's words it matches (with `ignores_capitals` or without), and whether it's doubtful.
- **Which signs count as mixed,** as those in `-1h 30m -5s` do, is only tested.
- **An error** isn't proved to name the right problem, or to mark the right place.
- **A printed text** isn't proved to be the best of those that would read back, such as `1 hour` and not `60 minutes`. That includes the plural rules.

The main tests, which `stet test` runs, do the following.
- They compare the reader's counts, or its problem and place, with a separate big-integer model. That covers words, clocks, ISO 8601, signs, groups, capitals, doubtful words and words for one, with every option and choice of marks.
- They print and read spans in every style, with generated tables that leave units out and have words that are close to one another.
- To find mistakes that the grammar could share, they put a stray comma or period all through a printed span, try some 4,000 numbers with up to three marks in them, try an `m` in every order of seven units, cut words for minutes short to see that they aren't read as months, and change which of a row's words are printed.
- They compare the plural rules with a model that goes by the printed digits.
- They compare matching with a search of the listed words, in tables whose words differ in little but their capitals. With `ignores_capitals`, some 100,000 jumbled texts have to get the same answer in upper case as in lower.
