// An application's table of unit words, which is used both to read and to print.

import unicode
import ./marks { Marks }
import ./plurals { Form, PluralRule }
import ./span { Count, Unit }
import ./tokens

// The words for one unit. All of them are read. The compact style prints `short`, and the worded
// style prints `singular`, `few` or `plural`, as the table's plural rule says.
pub data UnitWords {
  unit: Unit,
  short: Text,
  singular: Text,
  plural: Text,
  others: List<Text> = [],
  // Without this, the plural is printed in its place.
  few: Text? = none,
}

internal fn UnitWords.in_form(self, form: Form) -> Str {
  match form {
    :singular => @singular
    :few if @few is some(word) => word
    :few | :plural => @plural
  }
}

pub type Meaning = unit(Unit) | joiner | one

type CaselessMeaning = only(Meaning) | several

pub type Vocabulary {
  rows: Map<Unit, UnitWords>,
  // This is the word that's printed before the last part, as "and" is in English.
  internal readonly joiner: Text?,
  internal readonly marks: Marks,
  internal readonly plural_rule: PluralRule,
  meanings: Map<Text, Meaning>,
  // The same words with their capitals ignored, which can give one several meanings.
  caseless_meanings: Map<Text, CaselessMeaning>,
  // The words for each of these units that could mean the other, also with their capitals ignored.
  doubtful_months: Set<Text>,
  doubtful_minutes: Set<Text>,
}
  claim every unit in needed_units { @rows.has(unit) }
  // Each word that's printed is read as one word, with the same meaning.
  claim every unit, row in @rows { defines_row(@meanings, row, unit) }
  claim if @joiner is some(word) { defines(@meanings, word, :joiner) }

// A type's claim has to say that the code it calls returns, since `key` could run out of memory.
spec fn defines(meanings: Map<Text, Meaning>, word: Str, meaning: Meaning) -> Bool {
  tokens.is_word(word) and key(word) returns _ and meanings.get(key(word)) == meaning
}

spec fn defines_row(meanings: Map<Text, Meaning>, row: UnitWords, unit: Unit) -> Bool {
  defines(meanings, row.short, :unit(unit))
    and defines(meanings, row.singular, :unit(unit))
    and defines(meanings, row.plural, :unit(unit))
    and defines(meanings, row.in_form(:few), :unit(unit))
}

spec fn keeps(meanings: Map<Text, Meaning>, before: Map<Text, Meaning>) -> Bool {
  every word, meaning in before { meanings.get(word) == meaning }
}

pub type VocabularyError =
  | not_a_word(Text)
  | two_meanings(Text)
  | repeated_unit(Unit)
  | missing_unit(Unit)

VocabularyError is Shown {
  fn text(self) -> Text {
    match self {
      :not_a_word(word) => "\"{word}\" is empty, or has a digit, a space or one of + - . , :"
      :two_meanings(word) => "\"{word}\" is given two meanings"
      :repeated_unit(unit) => "the table has two rows for {unit.name}s"
      :missing_unit(unit) => "the table needs a row for {unit.name}s"
    }
  }
}

// With these three, any span can be printed. A time under a second is a fraction of one.
const needed_units: List<Unit> = [:month, :day, :second]

// Checks a table. Joiners are the words that may stand between two parts, such as "and". Words for
// one are read as the number 1, as in "an hour", and are never printed.
pub fn Vocabulary.new(
  rows: [UnitWords],
  joiners: [Text] = [],
  marks: Marks = Marks {},
  plural_rule: PluralRule = :english,
  words_for_one: [Text] = [],
) -> Vocabulary fails VocabularyError {
  var by_unit = Map<Unit, UnitWords>(), meanings = Map<Text, Meaning>()
  for row in rows {
    invariant every unit, known in by_unit { defines_row(meanings, known, unit) }

    if by_unit.has(row.unit) { fail :repeated_unit(row.unit) }
    by_unit[row.unit] = row
    define_all(edit meanings, [row.short, row.singular, row.plural], :unit(row.unit))
    if row.few is some(word) { define(edit meanings, word, :unit(row.unit)) }
    define_all(edit meanings, row.others, :unit(row.unit))
  }

  define_all(edit meanings, joiners, :joiner)
  define_all(edit meanings, words_for_one, :one)
  prove every unit, row in by_unit { defines_row(meanings, row, unit) }

  if needed_units.first_where(unit => not by_unit.has(unit)) is some(unit) {
    fail :missing_unit(unit)
  }

  months = caseless_words(meanings, :month)
  minutes = caseless_words(meanings, :minute)
  Vocabulary {
    rows: by_unit,
    joiner: joiners.first(),
    marks,
    plural_rule,
    caseless_meanings: ignore_capitals(meanings),
    meanings,
    doubtful_months: beginnings(months, minutes),
    doubtful_minutes: beginnings(minutes, months),
  }
}

// Returns the same table with other marks.
pub fn Vocabulary.with_marks(self, marks: Marks) -> Vocabulary { Vocabulary { ..self, marks } }

fn define_all(edit meanings: Map<Text, Meaning>, words: [Text], meaning: Meaning)
    fails VocabularyError {
  claim keeps(meanings, old meanings)
  claim if succeeds {
    every word in words { defines(meanings, word, meaning) }
  }

  for word in words { define(edit meanings, word, meaning) }
}

fn define(edit meanings: Map<Text, Meaning>, word: Str, meaning: Meaning) fails VocabularyError {
  claim keeps(meanings, old meanings)
  claim if succeeds { defines(meanings, word, meaning) }

  if word.is_empty() or not word.char_list().all(is_word_char) { fail :not_a_word(word) }
  proof tokens.word_chars_make_a_word(word)
  if meanings.get_or_insert(key(word), meaning) != meaning { fail :two_meanings(word) }
}

fn ignore_capitals(meanings: Map<Text, Meaning>) -> Map<Text, CaselessMeaning> {
  var caseless = Map<Text, CaselessMeaning>()
  for word, meaning in meanings {
    edit known = caseless.get_or_insert(unicode.name_key(word), :only(meaning))
    if known != :only(meaning) { known = :several }
  }

  caseless
}

// Returns a unit's words with their capitals ignored, in sorted order.
fn caseless_words(meanings: Map<Text, Meaning>, unit: Unit) -> List<Text> {
  var words = List<Text>()
  for word, meaning in meanings {
    if meaning == :unit(unit) { words.push(unicode.name_key(word)) }
  }

  words.sorted()
}

// Returns those of the words that are or begin any of the sorted ones.
fn beginnings(words: [Text], sorted: [Text]) -> Set<Text> {
  Set.of(words.filter(word => {
    sorted.get(sorted.partition_point(other => other < word)) is some(next)
      and next.starts_with(word)
  }))
}

// The table's own spelling comes first, so that M and m still read back if it tells them apart.
internal fn Vocabulary.meaning(self, word: Str, ignores_capitals: Bool = false) -> Meaning? {
  if @meanings.get(key(word)) is some(exact) { return exact }
  if not ignores_capitals { return none }
  match try @caseless_meanings.get(unicode.name_key(word)) {
    :only(meaning) => meaning
    :several => none
  }
}

// Whether something is one whole word, with this meaning.
internal spec fn Vocabulary.reads(self, word: Str, meaning: Meaning) -> Bool {
  defines(@meanings, word, meaning)
}

// Whether a word that stands for `unit` is one for minutes that's also how any word for months
// begins, as m is in English, or the other way round, as m is in French.
internal fn Vocabulary.is_doubtful(self, word: Str, unit: Unit) -> Bool {
  doubtful = match unit {
    :month => @doubtful_months
    :minute => @doubtful_minutes
    else => return false
  }

  not doubtful.is_empty() and doubtful.has(unicode.name_key(word))
}

internal fn Vocabulary.has(self, unit: Unit) -> Bool { @rows.has(unit) }

internal fn Vocabulary.row(self, unit: Unit) -> read UnitWords {
  proved require @has(unit)

  claim @reads(result.short, :unit(unit))
  claim every form: Form { @reads(result.in_form(form), :unit(unit)) }

  @rows.get(unit) else never
}

// Returns the table's units for one count, longest first.
internal fn Vocabulary.units_of(self, count: Count) -> List<Unit> {
  claim every unit in result { unit.count == count and @has(unit) }
  claim every at in 1..result.size { Int(result[at - 1]) < Int(result[at]) }
  claim result.size > 0 and 1_000_000_000 % result[result.size - 1].size == 0

  Unit.all.filter(unit => unit.count == count and @has(unit))
}

// A word is a run of anything that has no other job in a duration, so µs, 時間 and ′ are all words.
pub fn is_word_char(char: Char) -> Bool {
  not char.is_space() and char is not '0'..='9' | '+' | '-' | '−' | '.' | ',' | ':'
}

// A word of one or two characters keeps its case, because 1M is as likely to be a month as a
// minute.
fn key(word: Str) -> Text {
  composed = unicode.nfc(word)
  if composed.char_count() <= 2 { composed } else { unicode.name_key(composed) }
}

pub fn english_rows() -> List<UnitWords> {
  [
    english_row(:year, "y", ["yr", "yrs"]),
    english_row(:month, "mo", ["mos", "mon", "mons"]),
    english_row(:week, "w", ["wk", "wks"]),
    english_row(:day, "d", []),
    english_row(:hour, "h", ["hr", "hrs"]),
    english_row(:minute, "m", ["min", "mins"]),
    english_row(:second, "s", ["sec", "secs"]),
    english_row(:millisecond, "ms", ["msec", "msecs"]),
    // These are the micro sign and the Greek letter mu, which look alike.
    english_row(:microsecond, "us", ["\u{b5}s", "\u{3bc}s", "usec", "usecs"]),
    english_row(:nanosecond, "ns", ["nsec", "nsecs"]),
  ]
}

fn english_row(unit: Unit, short: Str, take others: List<Text>) -> UnitWords {
  UnitWords { unit, short, singular: unit.name, plural: "{unit.name}s", others }
}

pub const english: Vocabulary = Vocabulary(english_rows(), ["and"], words_for_one: [
  "a", "A", "an", "An", "one",
]) catch e {
  panic("{e}")
}
