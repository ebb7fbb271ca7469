import random { Rng }
import ./tests/helpers { english_rows_without, english_with, with_word }

fn unit_of(word: Str) -> Unit? {
  if english.meaning(word) is some(:unit(unit)) { unit } else { none }
}

test unit_of {
  "h"     => :hour
  "weeks" => :week
  "WEEKS" => :week
  "Min"   => :minute
  "m"     => :minute
  "M"     => none
  "Ms"    => none
  "µs"    => :microsecond
  "and"   => none
  ""      => none
}

test "short words can differ by case alone" {
  words = english_with("M", :month)
  expect words.meaning("M") == :unit(:month) and words.meaning("m") == :unit(:minute)
}

test "an accent matches however it was typed" {
  expect english_with("année", :year).meaning("ANNE\u{301}E") == :unit(:year)
  expect english_with("år", :year).meaning("a\u{30a}r") == :unit(:year)
}

test "capitals that are spelled differently have to be listed" {
  (word, capitals) = each(("yıl", "YIL"), ("μήνες", "ΜΗΝΕΣ"))
  rows = with_word(english_rows(), word, :year)
  expect Vocabulary(rows).meaning(capitals) is none
  expect Vocabulary(with_word(rows, capitals, :year)).meaning(capitals) == :unit(:year)
}

test "a word can't have two meanings" {
  expect english_with("m", :month) fails :two_meanings("m")
  expect english_with("MIN", :month) fails :two_meanings("min")
  expect english_with("and", :year) fails :two_meanings("and")
  expect english_with("hours", :hour) succeeds
}

test "a word that couldn't be read back is refused" {
  word = each("", "h2", "half day", "a\u{a0}b", "hr.", "a-b", "a−b", "a+", "a,b", "a:")
  expect english_with(word, :hour) fails :not_a_word(word)
  expect Vocabulary(english_rows(), [word]) fails :not_a_word(word)
}

test "a table has one row at most for a unit" {
  rows = english_rows()
  expect Vocabulary(rows + [rows[0]]) fails :repeated_unit(:year)
}

test "only months, days and seconds have to be in a table" {
  unit = each(Unit.all)
  rows = english_rows_without([unit])
  if unit is :month | :day | :second {
    expect Vocabulary(rows) fails :missing_unit(unit)
  } else {
    expect Vocabulary(rows).meaning(unit.name) is none
  }
}

test "a few word is matched and checked like the row's other words" {
  expect english_with("sekundy", :second, :few).meaning("SEKUNDY") == :unit(:second)
  expect english_with("sy", :second, :few).meaning("SY") is none
  expect english_with("seconds", :second, :few) succeeds
  expect english_with("days", :second, :few) fails :two_meanings("days")
  expect english_with("and", :second, :few) fails :two_meanings("and")
  expect english_with("", :second, :few) fails :not_a_word("")
  expect english_with("sek.", :second, :few) fails :not_a_word("sek.")
}

test "a word for one is checked like the other words" {
  rows = english_rows()
  expect Vocabulary(rows, ["and"], words_for_one: ["AND"]) fails :two_meanings("AND")
  expect Vocabulary(rows, words_for_one: ["a", "a"]) succeeds
  word = each("", "1", "one and", "a.")
  expect Vocabulary(rows, words_for_one: [word]) fails :not_a_word(word)
}

test "a word for one can't be a unit too" {
  rows = with_word(english_rows(), "an", :year)
  expect Vocabulary(rows, words_for_one: ["an"]) fails :two_meanings("an")
  expect Vocabulary(rows).meaning("an") == :unit(:year)
}

// ## Ignoring capitals

// Several of these have capitals of another length. The last three are the Kelvin sign, an accent
// and the Greek iota that's written under a letter.
const letters = "mMsSßẞiIİıσςΣαΑk\u{212a}\u{301}\u{345}"

fn close_word(edit rng: Rng) -> Text {
  chars = letters.char_list()
  List.filled_by(rng.between(1, 3), _ => "{chars[rng.below(chars.size)]}").join("")
}

// This model searches the words as they were listed.
fn plain_meaning(listed: [(Text, Meaning)], typed: Str, ignores_capitals: Bool) -> Meaning? {
  if listed.first_where(((word, _)) => key(word) == key(typed)) is some(entry) { return entry.1 }
  alike = listed.filter(((word, _)) => unicode.name_key(word) == unicode.name_key(typed))
  meaning = (try alike.first()).1
  if ignores_capitals and alike.all(entry => entry.1 == meaning) { meaning } else { none }
}

// Returns 30 words, shared among the units, the joiners and the words for one, and their table.
fn table_of_close_capitals(edit rng: Rng, units: [Unit]) -> (List<(Text, Meaning)>, Vocabulary) {
  var listed = List<(Text, Meaning)>()
  meanings: List<Meaning> = units.map(unit => Meaning.unit(unit)) + [:joiner, :one]
  while listed.size < 30 {
    word = close_word(edit rng)
    if listed.all(entry => key(entry.0) != key(word)) {
      listed.push((word, meanings[listed.size % meanings.size]))
    }
  }

  rows = units.map(unit => {
    others = words_for(listed, :unit(unit))
    UnitWords { unit, short: others[0], singular: others[0], plural: others[0], others }
  })

  words = Vocabulary(rows, words_for(listed, :joiner), words_for_one: words_for(listed, :one))
  (listed, words)
}

test "words that differ in little but their capitals match as the model says" (seed: u64) {
  var rng = random.new(seed)
  (listed, words) = table_of_close_capitals(edit rng, needed_units)
  for (word, _) in listed {
    for typed in [word, unicode.upper(word), unicode.lower(word), close_word(edit rng)] {
      for ignores_capitals in [false, true] {
        expect (typed, words.meaning(typed, ignores_capitals))
          == (typed, plain_meaning(listed, typed, ignores_capitals))
      }
    }
  }
}

test "a word for months or minutes is doubtful just if it begins a word for the other" (seed: u64) {
  var rng = random.new(seed)
  (listed, words) = table_of_close_capitals(edit rng, needed_units + [:minute])
  for (word, _) in listed {
    for typed in [word, unicode.upper(word), unicode.lower(word), unicode.nfd(word)] {
      some(:unit(unit)) = words.meaning(typed, ignores_capitals: true) else continue
      rivals = words_for(listed, :unit(if unit == :month { :minute } else { :month }))
      is_beginning =
        rivals.any(rival => unicode.name_key(rival).starts_with(unicode.name_key(typed)))
      expect (typed, words.is_doubtful(typed, unit))
        == (typed, unit is :month | :minute and is_beginning)
    }
  }
}

fn words_for(listed: [(Text, Meaning)], meaning: Meaning) -> List<Text> {
  listed.filter(entry => entry.1 == meaning).map(entry => entry.0)
}
