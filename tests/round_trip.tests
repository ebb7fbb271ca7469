import random { Rng }
import timespan { Marks, Options, PluralRule, Span, Style, Unit, UnitWords, Vocabulary, english }
import unicode
import ./helpers {
  english_rows_without, german, german_without_minutes_or_marks, japanese, pick, polish, span_of,
  spans_of_every_choice,
}

fn expect_reads_back(span: Span, words: Vocabulary, options: Options = Options {}) {
  for style in Style.all {
    expect timespan.parse(timespan.print(span, style, words), words, options) == span
  }
}

test "any span reads back, whatever the options" (span: Span, options: Options) {
  for words in [english, german_without_minutes_or_marks(), german(), japanese(), polish()] {
    expect_reads_back(span, words, options)
  }
}

test "any span reads back, with any marks and plural rule" (
  span: Span,
  marks: Marks,
  rule: PluralRule,
) {
  expect_reads_back(span, polish(rule).with_marks(marks))
}

// Generated counts are seldom round, so this one makes spans that have only a few of the units.
test "every choice of units reads back" {
  for span in spans_of_every_choice(sign: each(1, -1)) { expect_reads_back(span, english) }
}

test "the largest spans read back" {
  end = each(Int.min_value(), Int.max_value())
  for words in [english, german_without_minutes_or_marks(), german(), japanese(), polish()] {
    expect_reads_back(Span(end, end, end), words)
  }
}

test "a span reads back with any of the units left out" (span: Span, left_out: Set<Unit>) {
  rows = english_rows_without(left_out.keys().filter(unit => unit is not :month | :day | :second))
  expect_reads_back(span, Vocabulary(rows))
}

test "a span reads back with any word that a table accepts" (span: Span, unit: Unit, word: Text) {
  var rows = timespan.english_rows(), joiners: List<Text> = ["and"]
  if each(true, false) {
    rows[Int(unit)] = UnitWords { unit, short: word, singular: word, plural: word }
  } else {
    joiners = [word]
  }

  words = Vocabulary(rows, joiners) catch _ { return }
  expect_reads_back(span, words)
}

// ## Tables of words that are close to one another

// These include ISO 8601's letters, and ones that change their length with their case or their
// form. The last four are the Kelvin sign, a lone accent, a zero-width space and a Hangul vowel.
const letters = "mModsPTéÉßİıσς日😀k\u{1100}\u{212a}\u{301}\u{200b}\u{1161}"

fn letter(edit rng: Rng) -> Text { "{pick(edit rng, letters.char_list())}" }

fn word_near(edit rng: Rng, word: Str) -> Text {
  match rng.below(8) {
    0 | 1 => word.first_chars(1 + rng.below(3))
    2 => word + letter(edit rng)
    3 => letter(edit rng) + word
    4 => unicode.upper(word)
    5 => unicode.lower(word)
    6 => unicode.nfd(word)
    else => letter(edit rng)
  }
}

// Starts from English with some units left out, and then changes every word that's printed, a few
// times over. A change that the table refuses is undone.
fn rows_with_close_words(edit rng: Rng) -> (List<UnitWords>, List<Text>) {
  var rows = timespan.english_rows()
    .filter(row => { row.unit is :month | :day | :second or rng.chance(0.7) })

  var joiners: List<Text> = if rng.chance(0.8) { ["and"] } else { [] }
  for edit row in rows { row.others.clear() }
  for _ in 0..60 {
    var new_rows = copy rows, new_joiners = copy joiners
    source = pick(edit rng, rows)
    word = word_near(edit rng, pick(edit rng, [source.short, source.singular, source.plural]))
    edit row = new_rows[rng.below(rows.size)]
    match rng.below(8) {
      0 | 1 => row.short = word
      2 | 3 => row.singular = word
      4 | 5 => row.plural = word
      6 => row.few = word
      else => new_joiners.insert(0, word)
    }

    if accepts(new_rows, new_joiners) {
      rows = new_rows
      joiners = new_joiners
    }
  }

  // This makes a word for minutes begin the word for a month, as m does in English.
  if rng.chance(0.5) and rows.first_where(row => row.unit == :minute) is some(minutes) {
    var new_rows = copy rows
    start = pick(edit rng, [minutes.short, minutes.singular, minutes.plural])
    for edit row in new_rows {
      if row.unit == :month { row.singular = start + letter(edit rng) }
    }

    if accepts(new_rows, joiners) { rows = new_rows }
  }

  (rows, joiners)
}

fn accepts(rows: [UnitWords], joiners: [Text], words_for_one: [Text] = []) -> Bool {
  _ = Vocabulary(rows, joiners, words_for_one: words_for_one) catch _ { return false }
  true
}

// A 1 takes the singular, and a 2 the few word or the plural.
fn span_of_few_units(edit rng: Rng) -> Span {
  sign = pick(edit rng, [1, -1])
  var units = List<Unit>()
  for unit in Unit.all {
    if rng.chance(0.3) { units.grow_by(rng.between(1, 2), unit) }
  }

  span_of(units, sign)
}

test "a span reads back when words are close and units are left out" (
  seed: u64,
  span: Span,
  marks: Marks,
  rule: PluralRule,
  options: Options,
) {
  var rng = random.new(seed)
  (rows, joiners) = rows_with_close_words(edit rng)
  ones =
    List.filled_by(4, _ => word_near(edit rng, "PT")).filter(one => accepts(rows, joiners, [one]))
  words = Vocabulary(rows, joiners, marks, rule, ones)
  expect_reads_back(span, words, options)
  for _ in 0..20 {
    expect_reads_back(span_of_few_units(edit rng), words, options)
  }

  for count in [1, 2] {
    expect_reads_back(Span(months: 12, nanoseconds: count * Unit.minute.size), words, options)
  }
}

test "the close tables are as awkward as they're meant to be" {
  var rng = random.new(1), with_both = 0, with_doubt = [0; 2]
  for _ in 0..60 {
    (rows, joiners) = rows_with_close_words(edit rng)
    has_prefix = rows.any(a => rows.any(b => a.unit != b.unit and a.short.starts_with(b.short)))
    if has_prefix and rows.size < Unit.all.size { with_both += 1 }

    // Where minutes could be taken for months, a zero is printed for the days.
    for at, style in [Style.compact, :worded] {
      span = Span(months: 12, nanoseconds: Unit.minute.size)
      text = timespan.print(span, style, Vocabulary(rows, joiners))
      if text.bytes.filter(byte => byte.is_digit()) == "101".bytes { with_doubt[at] += 1 }
    }
  }

  expect with_both >= 10 and with_doubt[0] >= 3 and with_doubt[1] >= 3
}
