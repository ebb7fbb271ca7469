// Reads text from left to right, and stops at its first fault. This file has what all the styles
// share.

part reader/amount
part reader/clock
part reader/iso
part reader/months_or_minutes
part reader/points_and_commas
part reader/worded

import scan
import ./grammar { Reading }
import ./marks { Marks, either_mark }
import ./number { Number, is_digits }
import ./parts { Numeral, have_sign, is_duration, is_total_of, numeral_of }
import ./problem { ParseError, Problem }
import ./signs { Sign, Signs, after_part }
import ./span { Span, Unit }
import ./tally { Tally }
import ./tokens
import ./vocabulary { Meaning, Vocabulary, is_word_char }

const digits = ascii_set("0123456789")

// What the caller knows that the text doesn't say.
pub data Options {
  // Without this, a clock with two fields is refused.
  clock_start: ClockStart? = none,
  // With this, 1.5 days is a day and 12 hours. Without it, that's refused, because half of a
  // calendar day isn't always 12 hours.
  splits_days: Bool = false,
  // With this, a word of one or two characters is read in any capitals, as longer ones always are.
  ignores_capitals: Bool = false,
}

type Reader {
  scanner: scan.Scanner,
  options: Options,
  signs: Signs = :no_parts,
  tally: Tally = Tally(),
  // The error to give if a word for months or minutes turns out to stand where the other would.
  // A second such word replaces the first, but then the text has both units, and neither is blamed.
  doubtful_word: ParseError? = none,
}
  claim @scanner.rest == @scanner.text.bytes[@scanner.offset()..]
  claim @scanner.text.is_boundary(@scanner.offset())
  claim if @doubtful_word is some(error) { error.points_into(@scanner.text) }
  claim is_duration(@tally.parts) and have_sign(@tally.parts, @signs.is_negative)
  claim if @signs == :no_parts { @tally.parts.size == 0 }
  claim every method { @continues(old self) }

// Whether this is a later point in the same text.
spec fn Reader.continues(self, before: Reader) -> Bool {
  @options == before.options
    and @scanner.text == before.scanner.text
    and @scanner.remaining() <= before.scanner.remaining()
}

spec fn Reader.reading(self) -> Reading {
  Reading {
    rest: @scanner.rest.bytes,
    parts: @tally.parts,
    signs: @signs,
    has_doubtful_word: @doubtful_word is not none,
  }
}

// A step succeeds exactly if the grammar allows it and the parts still make a duration, and then it
// ends where the grammar does.
spec fn Reader.follows(self, expected: Reading?, has_succeeded: Bool) -> Bool {
  if has_succeeded { expected == @reading() } else { not is_sound(expected) }
}

spec fn is_sound(reading: Reading?) -> Bool { reading is some(found) and is_duration(found.parts) }

// Whether some characters have been read since `start`.
spec fn Reader.is_past(self, start: Size) -> Bool {
  @scanner.text.is_boundary(start) and start < @scanner.offset()
}

pub fn read(text: Str, words: Vocabulary, options: Options) -> Span fails ParseError {
  spec found = grammar.parts_in(text, words, options)

  claim succeeds == (found is some(all) and is_duration(all))
  claim if succeeds { found is some(all) and is_total_of(result, all) }
  claim if fails error { error.points_into(text) }

  var reader = Reader { scanner: scan.new(text), options }
  reader.skip_spaces()
  if reader.is_before_iso(words) { reader.read_iso() } else { reader.read_worded(words) }
  reader.tally.span
}

// Takes account of the sign of the part that was just read, which began at `start`.
fn Reader.apply_sign(edit self, sign: Sign, start: Size) fails ParseError {
  proved require @is_past(start)

  claim @follows((old self).reading().signed(sign), succeeds)
  claim if fails error { error.points_into(@scanner.text) }

  @signs = after_part(@signs, sign) else fail @error(:mixed_signs, start)
}

// Adds the part that was just read, which began at `start`.
fn Reader.add(edit self, number: Number, unit: Unit, start: Size) fails ParseError {
  proved require @is_past(start) and @signs != :no_parts

  claim @follows((old self).reading().with_part(numeral_of(number), unit, @options), succeeds)
  claim if fails error { error.points_into(@scanner.text) }

  @tally.add(number, unit, @signs.is_negative, @options.splits_days) catch problem {
    fail @error(problem, start)
  }
}

fn read_sign(edit scanner: scan.Scanner) -> Sign {
  claim result == tokens.first_sign(old scanner.rest)
  claim scanner.rest == tokens.after_sign(old scanner.rest) and has_advanced(scanner, old scanner)

  if scanner.eat("+") { return :plus }
  if scanner.eat("-") or scanner.eat("\u{2212}") { :minus } else { :bare }
}

// Reads digits, and then a fraction if there's one of `points` with a digit after it.
fn read_number(edit scanner: scan.Scanner, points: AsciiSet) -> Number? {
  from scanner

  spec found = tokens.first_numeral(old scanner.rest, points)

  claim (result is none) == (found is none)
  claim if result is none { scanner.rest == old scanner.rest }
  claim if result is some(number) and found is some((numeral, rest)) {
    numeral_of(number) == numeral and scanner.rest == rest
  }

  claim has_advanced(scanner, old scanner)

  whole = scanner.eat_while(digits)
  if not is_before_digit(scanner, points) {
    return if whole.is_empty() { none } else { Number { whole: whole.bytes } }
  }

  _ = scanner.next()
  Number { whole: whole.bytes, fraction: scanner.eat_while(digits).bytes }
}

// Whether one of `marks` comes next, and then a digit.
fn is_before_digit(scanner: scan.Scanner, marks: AsciiSet) -> Bool {
  claim result == tokens.starts_with_mark(scanner.rest, marks)

  scanner.rest.bytes is [mark, digit, ..] and marks.has(mark) and digit.is_digit()
}

fn read_word(edit scanner: scan.Scanner) -> Str {
  from scanner

  claim result == tokens.first_word(old scanner.rest)
  claim scanner.rest == tokens.after_word(old scanner.rest) and has_advanced(scanner, old scanner)

  scanner.eat_chars_while(is_word_char)
}

// This runs several times for each part, and seldom finds a space, so a call would be much of its
// cost.
inline fn read_spaces(edit scanner: scan.Scanner) {
  claim scanner.rest == tokens.after_spaces(old scanner.rest) and has_advanced(scanner, old scanner)

  _ = scanner.eat_chars_while(char => char.is_space())
}

// Whether a scanner is in the same text as before, and no further back.
spec fn has_advanced(scanner: scan.Scanner, before: scan.Scanner) -> Bool {
  scanner.text == before.text
    and scanner.rest.size <= before.rest.size
    and scanner.rest == before.rest.bytes[before.rest.size - scanner.rest.size..]
}

fn Reader.skip_spaces(edit self) {
  claim @reading() == (old self).reading().at(tokens.after_spaces(old @scanner.rest))

  read_spaces(edit @scanner)
}

// Whether only spaces are left.
fn Reader.is_at_end(self) -> Bool {
  claim result == tokens.is_blank(@scanner.rest)

  var ahead = copy @scanner
  read_spaces(edit ahead)
  ahead.is_at_end()
}

// Blames all that has been read since `start`.
fn Reader.error(self, problem: Problem, start: Size) -> ParseError {
  proved require @is_past(start)

  claim result.points_into(@scanner.text)

  ParseError { problem, start, end: @scanner.offset() }
}

// Blames the word or the character that comes next.
fn Reader.error_ahead(self, problem: Problem) -> ParseError {
  claim result.points_into(@scanner.text)

  var ahead = copy @scanner
  if read_word(edit ahead).is_empty() { _ = ahead.next() }
  ParseError { problem, start: @scanner.offset(), end: ahead.offset() }
}

// If the whole text is a duration, then so is each beginning of it.
proof fn stays_sound(next: Reading?, end: Reading?) {
  require if end is some(last) { next is some(first) and first.parts.is_prefix_of(last.parts) }

  claim if is_sound(end) { is_sound(next) }

  // This is why the reader may stop at the first fault.
  if is_sound(end) and next is some(first) and end is some(last) {
    parts.first_parts_are_a_duration(first.parts, last.parts)
  }
}
