// The rules that users rely on, proved of the real `parse` and `print`. Nothing imports this file.

part proofs/capitals, proofs/colons_and_minuses, proofs/strays

import ./grammar { Reading }
import ./marks { Marks }
import ./parts { Numeral, Part, have_sign, total }
import ./signs { Sign }
import ./timespan { Count, Options, Span, Style, Unit, Vocabulary }
import ./tokens
import ./vocabulary

// Whatever is printed reads back, in any style, with any table and with any options.
pub fn read_back(span: Span, style: Style, words: Vocabulary, options: Options) -> Span {
  claim succeeds and result == span

  text = timespan.print(span, style, words)
  timespan.parse(text, words, options)
}

// A text that's read when capitals matter gives the same counts when they're ignored.
pub fn read_both_ways(text: Str, words: Vocabulary, options: Options) -> (Span, Span)? {
  claim succeeds and if result is some((heeded, ignored)) { heeded == ignored }

  heeding = Options { ..options, ignores_capitals: false }
  span = timespan.parse(text, words, heeding) catch _ { return none }
  proof same_parts(text, words, heeding)
  (span, timespan.parse(text, words, Options { ..options, ignores_capitals: true }))
}

// The other claims take each unit's count and size from the same table as the code does.
pub proof fn units_are_the_usual_ones(unit: Unit) {
  claim (unit.count == :months) == (unit is :year | :month)
  claim (unit.count == :days) == (unit is :week | :day)
  claim Unit.month.size == 1 and Unit.day.size == 1 and Unit.nanosecond.size == 1
  claim Unit.year.size == 12 * Unit.month.size and Unit.week.size == 7 * Unit.day.size
  claim Unit.hour.size == 60 * Unit.minute.size and Unit.minute.size == 60 * Unit.second.size
  claim Unit.second.size == 1000 * Unit.millisecond.size
  claim Unit.millisecond.size == 1000 * Unit.microsecond.size
  claim Unit.microsecond.size == 1000 * Unit.nanosecond.size
}

// Months never turn into days or time, nothing turns into months, and whole days never turn into
// time. `parse` returns the total of these amounts.
pub proof fn counts_stay_apart(part: Part, count: Count) {
  claim if count != part.unit.count and part.amount(count) != 0 {
    part.is_split
      and count == :nanoseconds
      and part.numeral.fraction.size > 0
      and -24 * Unit.hour.size < part.amount(count) < 24 * Unit.hour.size
  }
}

// ## Harms
// These look only at a text's bytes, so they'd catch a mistake that the grammar and the reader
// share.

// Nothing that's written around a bare 1:30 gets it read, unless the caller says how it starts.
pub fn read_bare_clock(
  text: Str,
  words: Vocabulary,
  splits_days: Bool,
  ignores_capitals: Bool,
) -> Span {
  claim if text.bytes.count_of(':') == 1 { fails }

  proof colons_come_in_pairs(text, words, Options { splits_days, ignores_capitals })
  timespan.parse(text, words, Options { splits_days, ignores_capitals })
}

// A minus is never dropped, wherever it's written.
pub fn read_with_minus(text: Str, words: Vocabulary, options: Options) -> Span {
  claim if succeeds and text.bytes.count_of('-') > 0 {
    every count: Count { result.get(count) <= 0 }
  }

  proof minus_is_kept(text, words, options)
  timespan.parse(text, words, options)
}

// Outside ISO 8601, the mark that isn't the table's decimal one is never read between two digits,
// unless the table groups thousands and exactly three digits follow it. Nor is a decimal comma ever
// read between a space and a digit.
pub fn read_with_stray_mark(text: Str, words: Vocabulary, options: Options) -> Span {
  spec start = tokens.after_spaces(text)
  spec is_iso = grammar.is_iso(start) and not grammar.starts_with_one(start, words, options)

  claim if has_stray(text, words.marks) and not is_iso { fails }

  proof spaces_leave_strays_unread(text, words.marks)
  proof worded_refuses_strays(grammar.first_reading(start), true, words, options)
  timespan.parse(text, words, options)
}

spec fn has_stray(text: [u8], marks: Marks) -> Bool {
  decreases text.size

  text.size > 0
    and ((text[0] is '0'..='9' and is_stray(text[1..], marks))
      or (starts_with_space(text) and is_bare_fraction(tokens.after_char(text), marks))
      or has_stray(text[1..], marks))
}

spec fn starts_with_space(text: [u8]) -> Bool {
  tokens.first_char(text) is some(char) and char.is_space()
}

spec fn is_bare_fraction(text: [u8], marks: Marks) -> Bool {
  marks.decimal == :comma and text is [',', '0'..='9', ..]
}

// Whether a text that follows a digit starts with such a mark.
spec fn is_stray(text: [u8], marks: Marks) -> Bool {
  text is ['.' | ',', '0'..='9', ..]
    and text[0] != (if marks.decimal == :point { '.' } else { ',' })
    and not (marks.groups_thousands and tokens.first_digits(text[1..]).size == 3)
}
