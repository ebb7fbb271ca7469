import random { Rng }
import timespan {
  Marks, Options, ParseError, PluralRule, Problem, Span, Unit, UnitWords, Vocabulary, english,
  english_rows,
}

pub const second = 1_000_000_000
pub const minute = 60 * second
pub const hour = 60 * minute

pub const ignoring_capitals = Options { ignores_capitals: true }

// ## Reading

// Either the months, days and nanoseconds of a text, or its error.
pub type Outcome = accepted(Int, Int, Int) | refused(ParseError)

pub fn refused(problem: Problem, start: Size, end: Size) -> Outcome {
  :refused(ParseError { problem, start, end })
}

pub fn outcome(text: Str, words: Vocabulary = english, options: Options = Options {}) -> Outcome {
  span = timespan.parse(text, words, options) catch e { return :refused(e) }
  :accepted(span.months, span.days, span.nanoseconds)
}

// Returns the months, days and nanoseconds of a text in English.
pub fn counts(text: Str, options: Options = Options {}) -> (Int, Int, Int) {
  counts_with(english, text, options)
}

pub fn counts_with(words: Vocabulary, text: Str, options: Options = Options {}) -> (Int, Int, Int) {
  span = timespan.parse(text, words, options)
  (span.months, span.days, span.nanoseconds)
}

// Returns why a text is refused, and the text with brackets around the place.
pub fn refusal(text: Str, options: Options = Options {}) -> (Problem, Text)? {
  refusal_with(english, text, options)
}

pub fn refusal_with(
  words: Vocabulary,
  text: Str,
  options: Options = Options {},
) -> (Problem, Text)? {
  _ = timespan.parse(text, words, options) catch e {
    return (e.problem, "{text[..e.start]}[{text[e.start..e.end]}]{text[e.end..]}")
  }

  none
}

pub fn german_counts(text: Str) -> (Int, Int, Int) { counts_with(german(), text) }

pub fn german_refusal(text: Str) -> (Problem, Text)? { refusal_with(german(), text) }

// ## Making inputs

// Returns the total of one of each unit that's listed, with a sign of 1 or -1.
pub fn span_of(units: [Unit], sign: Int) -> Span {
  var totals = [0; 3]
  for unit in units { totals[Int(unit.count)] += sign * unit.size }
  Span(totals[0], totals[1], totals[2])
}

// Returns a span for each choice of units, which has one of each of them.
pub fn spans_of_every_choice(sign: Int) -> List<Span> {
  List.filled_by(1 << Unit.all.size, choice => {
    span_of(Unit.all.filter(unit => ((choice >> Int(unit)) & 1) == 1), sign)
  })
}

pub fn pick<T: Copy>(edit rng: Rng, items: [T]) -> T { items[rng.below(items.size)] }

// ## Tables

// The README's table. It has a decimal comma, groups and words for one, and its M is doubtful.
pub fn german() -> Vocabulary {
  rows = [
    UnitWords { unit: :month, short: "M", singular: "Monat", plural: "Monate" },
    UnitWords { unit: :day, short: "T", singular: "Tag", plural: "Tage", others: ["Tagen"] },
    UnitWords { unit: :hour, short: "Std", singular: "Stunde", plural: "Stunden" },
    UnitWords { unit: :minute, short: "Min", singular: "Minute", plural: "Minuten" },
    UnitWords { unit: :second, short: "s", singular: "Sekunde", plural: "Sekunden" },
  ]

  Vocabulary(rows, ["und"], Marks { decimal: :comma, groups_thousands: true }, words_for_one: [
    "ein", "eine",
  ])
}

// It has the default marks and no words for one. With no minutes, its M isn't doubtful.
pub fn german_without_minutes_or_marks() -> Vocabulary {
  Vocabulary(
    [
      UnitWords {
        unit: :month,
        short: "M",
        singular: "Monat",
        plural: "Monate",
        others: ["Monaten"],
      },
      UnitWords { unit: :day, short: "T", singular: "Tag", plural: "Tage" },
      UnitWords { unit: :hour, short: "Std", singular: "Stunde", plural: "Stunden" },
      UnitWords { unit: :second, short: "s", singular: "Sekunde", plural: "Sekunden" },
    ],
    ["und"],
  )
}

// Its m is months.
pub fn french() -> Vocabulary {
  rows = [
    UnitWords { unit: :year, short: "a", singular: "an", plural: "ans" },
    UnitWords { unit: :month, short: "m", singular: "mois", plural: "mois" },
    UnitWords { unit: :day, short: "j", singular: "jour", plural: "jours" },
    UnitWords { unit: :hour, short: "h", singular: "heure", plural: "heures" },
    UnitWords { unit: :minute, short: "min", singular: "minute", plural: "minutes" },
    UnitWords { unit: :second, short: "s", singular: "seconde", plural: "secondes" },
  ]

  Vocabulary(rows, ["et"], Marks { decimal: :comma })
}

pub fn japanese() -> Vocabulary {
  Vocabulary([
    UnitWords { unit: :year, short: "年", singular: "年", plural: "年" },
    UnitWords { unit: :month, short: "か月", singular: "か月", plural: "か月" },
    UnitWords { unit: :day, short: "日", singular: "日", plural: "日" },
    UnitWords { unit: :hour, short: "時間", singular: "時間", plural: "時間" },
    UnitWords { unit: :minute, short: "分", singular: "分", plural: "分" },
    UnitWords { unit: :second, short: "秒", singular: "秒", plural: "秒" },
  ])
}

// The days have no few word.
pub fn polish(plural_rule: PluralRule = :polish) -> Vocabulary {
  rows = [
    UnitWords {
      unit: :month,
      short: "mies",
      singular: "miesiąc",
      plural: "miesięcy",
      few: "miesiące",
    },
    UnitWords { unit: :day, short: "d", singular: "dzień", plural: "dni" },
    UnitWords { unit: :second, short: "s", singular: "sekunda", plural: "sekund", few: "sekundy" },
  ]

  Vocabulary(rows, ["i"], Marks { decimal: :comma }, plural_rule)
}

// ## English with changes

// Where a row has a word.
pub type Slot = short | few | others

// Gives one of the rows a word, which is added to its others or replaces the one in its slot.
pub fn with_word(
  take rows: List<UnitWords>,
  word: Str,
  unit: Unit,
  slot: Slot = :others,
) -> List<UnitWords> {
  edit row = rows.first_where(each => each.unit == unit) else panic("there's no row for the unit")
  match slot {
    :short => row.short = word
    :few => row.few = word
    :others => row.others.push(word)
  }

  rows
}

// The English rows with one word put in, and their joiner. This has no words for one.
pub fn english_with(word: Str, unit: Unit, slot: Slot = :others) -> Vocabulary {
  Vocabulary(with_word(english_rows(), word, unit, slot), ["and"])
}

pub fn english_rows_without(units: [Unit]) -> List<UnitWords> {
  english_rows().filter(row => not units.has(row.unit))
}
