import random { Rng }
import timespan { Marks, Options, PluralRule, Problem, Span, Unit, UnitWords, Vocabulary, english }

pub const second = 1_000_000_000
pub const minute = 60 * second
pub const hour = 60 * minute

// Returns the months, days and nanoseconds of a text in English.
pub fn counts(text: Str, options: Options = Options {}) -> (Int, Int, Int) {
  counts_with(english, text, options)
}

pub fn counts_with(words: Vocabulary, text: Str, options: Options = Options {}) -> (Int, Int, Int) {
  span = timespan.parse(text, words, options)
  (span.months, span.days, span.nanoseconds)
}

// Returns why a text is refused, and the text with brackets around the place.
pub fn refusal(text: Str, options: Options = Options {}) -> (Problem, Text)? {
  refusal_with(english, text, options)
}

pub fn refusal_with(
  words: Vocabulary,
  text: Str,
  options: Options = Options {},
) -> (Problem, Text)? {
  _ = timespan.parse(text, words, options) catch e {
    return (e.problem, "{text[..e.start]}[{text[e.start..e.end]}]{text[e.end..]}")
  }

  none
}

pub fn pick<T: Copy>(edit rng: Rng, items: [T]) -> T { items[rng.below(items.size)] }

// This table has only some of the units.
pub fn german() -> Vocabulary {
  Vocabulary(
    [
      UnitWords {
        unit: :month,
        short: "M",
        singular: "Monat",
        plural: "Monate",
        others: ["Monaten"],
      },
      UnitWords { unit: :day, short: "T", singular: "Tag", plural: "Tage" },
      UnitWords { unit: :hour, short: "Std", singular: "Stunde", plural: "Stunden" },
      UnitWords { unit: :second, short: "s", singular: "Sekunde", plural: "Sekunden" },
    ],
    ["und"],
  )
}

// This one has German's own way with numbers too.
pub fn full_german() -> Vocabulary {
  rows = [
    UnitWords { unit: :month, short: "M", singular: "Monat", plural: "Monate" },
    UnitWords { unit: :day, short: "T", singular: "Tag", plural: "Tage" },
    UnitWords { unit: :hour, short: "Std", singular: "Stunde", plural: "Stunden" },
    UnitWords { unit: :minute, short: "Min", singular: "Minute", plural: "Minuten" },
    UnitWords { unit: :second, short: "s", singular: "Sekunde", plural: "Sekunden" },
  ]

  Vocabulary(rows, ["und"], Marks { decimal: :comma, groups_thousands: true }, words_for_one: [
    "ein", "eine",
  ])
}

// Its m is months.
pub fn french() -> Vocabulary {
  rows = [
    UnitWords { unit: :year, short: "a", singular: "an", plural: "ans" },
    UnitWords { unit: :month, short: "m", singular: "mois", plural: "mois" },
    UnitWords { unit: :day, short: "j", singular: "jour", plural: "jours" },
    UnitWords { unit: :hour, short: "h", singular: "heure", plural: "heures" },
    UnitWords { unit: :minute, short: "min", singular: "minute", plural: "minutes" },
    UnitWords { unit: :second, short: "s", singular: "seconde", plural: "secondes" },
  ]

  Vocabulary(rows, ["et"], Marks { decimal: :comma })
}

// The English rows, with another short word for months.
pub fn english_with_months(short: Str) -> Vocabulary {
  var rows = timespan.english_rows()
  rows[Int(Unit.month)].short = short
  Vocabulary(rows)
}

pub fn japanese() -> Vocabulary {
  Vocabulary([
    UnitWords { unit: :year, short: "年", singular: "年", plural: "年" },
    UnitWords { unit: :month, short: "か月", singular: "か月", plural: "か月" },
    UnitWords { unit: :day, short: "日", singular: "日", plural: "日" },
    UnitWords { unit: :hour, short: "時間", singular: "時間", plural: "時間" },
    UnitWords { unit: :minute, short: "分", singular: "分", plural: "分" },
    UnitWords { unit: :second, short: "秒", singular: "秒", plural: "秒" },
  ])
}

// The days have no few word.
pub fn polish(plural_rule: PluralRule = :polish) -> Vocabulary {
  rows = [
    UnitWords {
      unit: :month,
      short: "mies",
      singular: "miesiąc",
      plural: "miesięcy",
      few: "miesiące",
    },
    UnitWords { unit: :day, short: "d", singular: "dzień", plural: "dni" },
    UnitWords { unit: :second, short: "s", singular: "sekunda", plural: "sekund", few: "sekundy" },
  ]

  Vocabulary(rows, ["i"], Marks { decimal: :comma }, plural_rule)
}
