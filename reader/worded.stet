// Reads numbers with unit words. The compact and worded styles differ only in their spacing and
// their words, so one grammar covers both.

part of reader

fn Reader.read_worded(edit self, words: Vocabulary) fails ParseError {
  spec expected = grammar.worded((old self).reading(), true, words, old @options)

  claim @follows(expected, succeeds)
  claim if fails error { error.points_into(@scanner.text) }

  var allows_one = true
  loop {
    invariant grammar.worded(@reading(), allows_one, words, @options) == expected
    decreases @scanner.remaining()

    proof stays_sound(grammar.worded_part(@reading(), allows_one, words, @options), expected)
    @read_part(allows_one, words)
    if @is_at_end() { break }

    // Without a comma or a joiner, a word for one makes a rate, as in "8 hours a day".
    allows_one = @skip_separator(words)
  }

  @refuse_doubtful_word()
}

fn Reader.read_part(edit self, allows_one: Bool, words: Vocabulary) fails ParseError {
  claim if succeeds { @scanner.remaining() < old @scanner.remaining() }
  claim @follows(grammar.worded_part((old self).reading(), allows_one, words, @options), succeeds)
  claim if fails error { error.points_into(@scanner.text) }

  start = @scanner.offset()
  sign = read_sign(edit @scanner)
  @skip_spaces()
  amount = @read_amount(allows_one, words, start)
  if amount is :plain(number) {
    if @scanner.rest.starts_with(":") { return @read_clock(sign, number, words.marks, start) }
    if @is_bare_zero(number) { return }
  }

  @add_with_unit(sign, amount.number(), words, start)
}

// Zero is the same in every unit, so it doesn't need one if it's the whole duration.
fn Reader.is_bare_zero(self, number: Number) -> Bool {
  @signs == :no_parts and number.is_zero() and @is_at_end()
}

// Reads the rest of a part, whose sign and number began at `start`, and adds it.
fn Reader.add_with_unit(edit self, sign: Sign, number: Number, words: Vocabulary, start: Size)
    fails ParseError {
  proved require @is_past(start)

  spec expected =
    grammar.with_unit((old self).reading(), sign, numeral_of(number), words, old @options)

  claim @follows(expected, succeeds)
  claim if fails error { error.points_into(@scanner.text) }

  unit = @read_unit(words, start)
  @apply_sign(sign, start)
  @add(number, unit, start)
  @skip_period()
}

// Reads the unit of the number that began at `start`.
fn Reader.read_unit(edit self, words: Vocabulary, start: Size) -> Unit fails ParseError {
  proved require @is_past(start)

  spec expected = grammar.unit_word((old self).reading(), words, old @options)

  claim if succeeds { expected == (result, @reading()) } else { expected is none }
  claim if fails error { error.points_into(@scanner.text) }

  missing = @error(:missing_unit, start)
  @skip_spaces()
  word_start = @scanner.offset()
  word = read_word(edit @scanner)
  if word.is_empty() { fail missing }

  unit = match words.meaning(word, @options.ignores_capitals) {
    some(:unit(found)) => found
    some(:joiner) => fail missing
    some(:one) | none => fail @error(:unknown_unit, word_start)
  }

  if words.is_doubtful(word, unit) { @doubtful_word = @error(:ambiguous_unit, word_start) }
  unit
}

// Between two parts there may be a comma, a joiner, both or neither. Returns whether there was
// either.
fn Reader.skip_separator(edit self, words: Vocabulary) -> Bool fails ParseError {
  spec before = (old self).reading()
  spec after = before.at(grammar.after_separator(before.rest, words, old @options))
  spec is_separated = grammar.has_separator(before.rest, words, old @options)

  claim if succeeds { result == is_separated and @reading() == after }
  claim if fails {
    grammar.worded_part(after, is_separated, words, @options) is none
  }

  claim if fails error { error.points_into(@scanner.text) }

  has_comma = @eat_comma(words.marks)
  has_joiner = @eat_word(:joiner, words)
  @skip_spaces()
  has_comma or has_joiner
}

// Consumes the next word if it has this meaning, and returns whether it did.
fn Reader.eat_word(edit self, meaning: Meaning, words: Vocabulary) -> Bool {
  spec text = (old @scanner.rest).bytes

  claim result == grammar.starts_with(text, meaning, words, @options)
  claim @reading() == (old self).reading().at(if result { tokens.after_word(text) } else { text })

  var ahead = copy @scanner
  word = read_word(edit ahead)
  if word.is_empty() or words.meaning(word, @options.ignores_capitals) != meaning { return false }
  @scanner = ahead
  true
}
