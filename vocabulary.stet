// An application's table of unit words, which is used both to read and to print.

import unicode
import ./span { Count, Unit }

// The words for one unit. All of them are read. The compact style prints `short`, and the worded
// style prints `singular` after a 1 and `plural` after any other number.
pub data UnitWords {
  unit: Unit,
  short: Text,
  singular: Text,
  plural: Text,
  others: List<Text> = [],
}

pub type Meaning = unit(Unit) | joiner

pub type Vocabulary {
  rows: Map<Unit, UnitWords>,
  // This is the word that's printed before the last part, as "and" is in English.
  internal readonly joiner: Text?,
  meanings: Map<Text, Meaning>,
}
  claim every unit in needed_units { @rows.has(unit) }

pub type VocabularyError =
  | not_a_word(Text)
  | two_meanings(Text)
  | repeated_unit(Unit)
  | missing_unit(Unit)

VocabularyError is Shown {
  fn text(self) -> Text {
    match self {
      :not_a_word(word) => "\"{word}\" is empty, or has a digit, a space or one of + - . , :"
      :two_meanings(word) => "\"{word}\" is given two meanings"
      :repeated_unit(unit) => "the table has two rows for {unit.name}s"
      :missing_unit(unit) => "the table needs a row for {unit.name}s"
    }
  }
}

// With these three, any span can be printed. A time under a second is a fraction of one.
const needed_units: List<Unit> = [:month, :day, :second]

// Checks a table. Joiners are the words that may stand between two parts, such as "and".
pub fn Vocabulary.new(rows: [UnitWords], joiners: [Text] = []) -> Vocabulary fails VocabularyError {
  var by_unit = Map<Unit, UnitWords>(), meanings = Map<Text, Meaning>()
  for row in rows {
    if by_unit.has(row.unit) { fail :repeated_unit(row.unit) }
    by_unit[row.unit] = row
    for word in [row.short, row.singular, row.plural] {
      define(edit meanings, word, :unit(row.unit))
    }

    for word in row.others { define(edit meanings, word, :unit(row.unit)) }
  }

  for word in joiners { define(edit meanings, word, :joiner) }
  if needed_units.first_where(unit => not by_unit.has(unit)) is some(unit) {
    fail :missing_unit(unit)
  }

  Vocabulary { rows: by_unit, joiner: joiners.first(), meanings }
}

fn define(edit meanings: Map<Text, Meaning>, word: Str, meaning: Meaning) fails VocabularyError {
  if word.is_empty() or not word.char_list().all(is_word_char) { fail :not_a_word(word) }
  if meanings.get_or_insert(key(word), meaning) != meaning { fail :two_meanings(word) }
}

internal fn Vocabulary.meaning(self, word: Str) -> Meaning? { @meanings.get(key(word)) }

// Whether a word for minutes is also how the word for a month begins, as m is in English.
internal fn Vocabulary.could_mean_months(self, word: Str) -> Bool {
  @meaning(word) == :unit(:minute)
    and unicode.name_key(@row(:month).singular).starts_with(unicode.name_key(word))
}

internal fn Vocabulary.has(self, unit: Unit) -> Bool { @rows.has(unit) }

internal fn Vocabulary.row(self, unit: Unit) -> read UnitWords {
  proved require @has(unit)

  @rows.get(unit) else never
}

// Returns the table's units for one count, longest first.
internal fn Vocabulary.units_of(self, count: Count) -> List<Unit> {
  claim every unit in result { unit.count == count and @has(unit) }
  claim result.size > 0 and 1_000_000_000 % result[result.size - 1].size == 0

  Unit.all.filter(unit => unit.count == count and @has(unit))
}

// A word is a run of anything that has no other job in a duration, so µs, 時間 and ′ are all words.
pub fn is_word_char(char: Char) -> Bool {
  not char.is_space() and char is not '0'..='9' | '+' | '-' | '−' | '.' | ',' | ':'
}

// A word of one or two characters keeps its case, because 1M is as likely to be a month as a
// minute.
fn key(word: Str) -> Text {
  composed = unicode.nfc(word)
  if composed.char_count() <= 2 { composed } else { unicode.name_key(composed) }
}

pub fn english_rows() -> List<UnitWords> {
  [
    english_row(:year, "y", ["yr", "yrs"]),
    english_row(:month, "mo", ["mos", "mon", "mons"]),
    english_row(:week, "w", ["wk", "wks"]),
    english_row(:day, "d", []),
    english_row(:hour, "h", ["hr", "hrs"]),
    english_row(:minute, "m", ["min", "mins"]),
    english_row(:second, "s", ["sec", "secs"]),
    english_row(:millisecond, "ms", ["msec", "msecs"]),
    // These are the micro sign and the Greek letter mu, which look alike.
    english_row(:microsecond, "us", ["\u{b5}s", "\u{3bc}s", "usec", "usecs"]),
    english_row(:nanosecond, "ns", ["nsec", "nsecs"]),
  ]
}

fn english_row(unit: Unit, short: Str, take others: List<Text>) -> UnitWords {
  UnitWords { unit, short, singular: unit.name, plural: "{unit.name}s", others }
}

pub const english: Vocabulary = Vocabulary(english_rows(), ["and"]) catch e { panic("{e}") }
