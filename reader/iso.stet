// Reads ISO 8601 durations, such as P1Y2M or PT1H30M. Their letters don't come from the table.

part of reader

table iso_unit(letter: Char, is_after_t: Bool) -> Unit? {
  'y' | false => :year
  'm' | false => :month
  'w' | false => :week
  'd' | false => :day
  'h' | true  => :hour
  'm' | true  => :minute
  's' | true  => :second
  _   | _     => none
}

// A word for one may start with a P too. It has a space after it, which ISO 8601 never does.
fn Reader.is_before_iso(self, words: Vocabulary) -> Bool {
  claim result
    == (grammar.is_iso(@scanner.rest)
      and not grammar.starts_with_one(@scanner.rest, words, @options))

  var ahead = copy @scanner
  _ = read_sign(edit ahead)
  if ahead.peek()?.lower_ascii() != 'p' { return false }
  word = read_word(edit ahead)
  not (ahead.peek() is some(next)
    and next.is_space()
    and words.meaning(word, @options.ignores_capitals) == :one)
}

fn Reader.read_iso(edit self) fails ParseError {
  proved require @signs == :no_parts and grammar.is_iso(@scanner.rest)

  spec expected = grammar.iso((old self).reading(), old @options)

  claim @follows(expected, succeeds)
  claim if fails error { error.points_into(@scanner.text) }

  match read_sign(edit @scanner) {
    :bare => {}
    :plus => @signs = :positive
    :minus => @signs = :minus_for_all
  }

  _ = eat_letter(edit @scanner, 'p')
  var is_after_t = false, previous: Unit? = none
  loop {
    invariant grammar.iso_parts(@reading(), is_after_t, @options) == expected
    decreases @scanner.remaining()

    if not is_after_t { is_after_t = eat_letter(edit @scanner, 't') }
    proof stays_sound(grammar.iso_part(@reading(), is_after_t, @options), expected)
    previous = @read_iso_part(is_after_t, previous)
    if @is_at_end() { return }
  }
}

// Reads a number and its letter, and returns its unit.
fn Reader.read_iso_part(edit self, is_after_t: Bool, previous: Unit?) -> Unit fails ParseError {
  proved require previous == @tally.parts.last()?.unit

  claim @follows(grammar.iso_part((old self).reading(), is_after_t, @options), succeeds)
  claim if succeeds { result == @tally.parts.last()?.unit }
  claim if fails error { error.points_into(@scanner.text) }

  start = @scanner.offset()
  sign = read_sign(edit @scanner)

  // Only the first number may start with its point, or PT1H,30M would have 0.3 minutes.
  if previous is not none and is_before_digit(@scanner, either_mark) {
    fail @error_ahead(:expected_number)
  }

  // The standard makes a comma a decimal point, so inside a number it has one meaning.
  number = read_number(edit @scanner, either_mark) else fail @error_ahead(:expected_number)
  letter_start = @scanner.offset()
  missing = @error(:missing_unit, start)
  letter = @scanner.next() else fail missing
  if not is_word_char(letter) { fail missing }
  unit = iso_unit(letter.lower_ascii(), is_after_t) else fail @error(:unknown_unit, letter_start)

  // P1D30M is more likely to have lost its T than to mean 30 months.
  if previous is some(before) and Int(unit) < Int(before) { fail @error(:out_of_order, start) }

  // Only a minus before the P covers other parts. Java and Postgres write P-1Y2M for mixed signs.
  @apply_sign(sign, start)
  if @signs == :minus_on_first { @signs = :minus_on_each }
  @add(number, unit, start)
  unit
}

// Consumes a lower-case letter or its capital, if one comes next.
fn eat_letter(edit scanner: scan.Scanner, letter: Char) -> Bool {
  proved require 'a' <= letter <= 'z'

  claim result == tokens.starts_with_letter(old scanner.rest, u8(Int(letter)))
  claim scanner.rest == (old scanner.rest).bytes[if result { 1 } else { 0 }..]
  claim has_advanced(scanner, old scanner)

  if scanner.peek()?.lower_ascii() != letter { return false }
  _ = scanner.next()
  true
}
