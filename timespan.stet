// Reads and prints written durations, such as 1h30m, 2 weeks and 3 days, 1:05:30 and P1Y2M. A
// duration is a Span, which has separate counts of months, days and nanoseconds.

pub module

must not panic

import ./grammar
import ./layout
import ./marks
import ./parts { is_duration, is_total_of }
import ./plurals
import ./printer
import ./problem
import ./reader
import ./span
import ./vocabulary

pub type Span = span.Span
pub type MixedSigns = span.MixedSigns
pub type Unit = span.Unit
pub type Count = span.Count
pub type UnitSize = span.UnitSize

pub type Vocabulary = vocabulary.Vocabulary
pub type UnitWords = vocabulary.UnitWords
pub type Marks = marks.Marks
pub type DecimalMark = marks.DecimalMark
pub type PluralRule = plurals.PluralRule
pub type VocabularyError = vocabulary.VocabularyError

pub type Options = reader.Options
pub type ClockStart = reader.ClockStart
pub type ParseError = problem.ParseError
pub type Problem = problem.Problem

// Reads the whole of a text as one duration, in whichever style it's written.
pub fn parse(text: Str, words: Vocabulary, options: Options = Options {}) -> Span fails ParseError {
  spec written = grammar.parts_in(text, words, options)

  claim terminates

  // A text is read exactly if it spells some parts that make a duration, and gives their total.
  claim succeeds == (written is some(parts) and is_duration(parts))
  claim if succeeds { written is some(parts) and is_total_of(result, parts) }

  // A caller can slice the text by an error's offsets.
  claim if fails error {
    text.slice(error.start, error.end) is some(place)
      and (not place.is_empty() or error.start == text.size)
  }

  reader.read(text, words, options)
}

pub type Style = printer.Style

// Writes a span so that `parse`, given the same table, returns it unchanged.
pub fn print(duration: Span, style: Style, words: Vocabulary) -> Text {
  claim terminates
  claim layout.spells(result, duration, words)

  printer.print(duration, style, words)
}

// The usual English words and abbreviations, joined by "and", with "a", "an" and "one" for 1.
pub const english: Vocabulary = vocabulary.english

// Returns the rows of `english`, for an application that wants to add words or drop units.
pub fn english_rows() -> List<UnitWords> { vocabulary.english_rows() }
