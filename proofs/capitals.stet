// Shows that ignoring capitals changes no step of the grammar, in a text that's read without that.

part of proved

spec fn ignoring(options: Options) -> Options { Options { ..options, ignores_capitals: true } }

proof fn same_parts(text: [u8], words: Vocabulary, options: Options) {
  claim if grammar.parts_in(text, words, options) is some(found) {
    grammar.parts_in(text, words, ignoring(options)) == found
  }

  spec start = grammar.first_reading(tokens.after_spaces(text))
  spec unsigned = tokens.after_sign(start.rest)
  same_worded(start, true, words, options)
  if grammar.iso(start, options) is not none {
    spec signs = grammar.iso_signs(tokens.first_sign(start.rest))
    spec after_p = Reading { ..start, rest: unsigned[1..], signs }
    iso_has_no_space(unsigned, after_p, options)
  }
}

proof fn same_meaning(word: [u8], words: Vocabulary, options: Options) {
  claim if grammar.meaning(word, words, options) is some(meaning) {
    grammar.meaning(word, words, ignoring(options)) == meaning
  }
}

proof fn same_worded(before: Reading, allows_one: Bool, words: Vocabulary, options: Options) {
  decreases before.rest.size

  claim if grammar.worded(before, allows_one, words, options) is some(end) {
    grammar.worded(before, allows_one, words, ignoring(options)) == end
  }

  same_part(before, allows_one, words, options)
  if grammar.worded_part(before, allows_one, words, options) is some(next) {
    spec later = next.at(grammar.after_separator(next.rest, words, options))
    spec is_separated = grammar.has_separator(next.rest, words, options)

    // A joiner that's only found by ignoring capitals would otherwise start the next part.
    unknown_word_is_refused(later, is_separated, words, options)
    same_worded(later, is_separated, words, options)
  }
}

proof fn same_part(before: Reading, allows_one: Bool, words: Vocabulary, options: Options) {
  claim if grammar.worded_part(before, allows_one, words, options) is some(next) {
    grammar.worded_part(before, allows_one, words, ignoring(options)) == next
  }

  spec unsigned = tokens.after_spaces(tokens.after_sign(before.rest))
  spec sign = tokens.first_sign(before.rest)
  spec first = tokens.first_digits(unsigned)
  spec one = Numeral { whole: "1", fraction: [] }
  same_meaning(tokens.first_word(unsigned), words, options)
  same_unit(before.at(tokens.after_word(unsigned)), sign, one, words, options)
  if grammar.later_groups(first, unsigned[first.size..], words.marks) is some((numeral, rest)) {
    same_unit(before.at(rest), sign, numeral, words, options)
  }

  if grammar.plain_numeral(unsigned, words.marks) is some((numeral, rest)) {
    same_unit(before.at(rest), sign, numeral, words, options)
  }
}

proof fn same_unit(
  before: Reading,
  sign: Sign,
  numeral: Numeral,
  words: Vocabulary,
  options: Options,
) {
  claim if grammar.with_unit(before, sign, numeral, words, options) is some(next) {
    grammar.with_unit(before, sign, numeral, words, ignoring(options)) == next
  }
}

spec fn starts_with_unknown_word(text: [u8], words: Vocabulary, options: Options) -> Bool {
  word = tokens.first_word(text)
  word.size > 0 and grammar.meaning(word, words, options) is none
}

proof fn unknown_word_is_refused(
  before: Reading,
  allows_one: Bool,
  words: Vocabulary,
  options: Options,
) {
  claim if starts_with_unknown_word(before.rest, words, options) {
    grammar.worded(before, allows_one, words, options) is none
  }
}

// No space follows the P or PT of ISO 8601, so they can't turn into a word for one.
proof fn iso_has_no_space(text: [u8], after_p: Reading, options: Options) {
  require tokens.starts_with_letter(text, 'p'), after_p.rest == text[1..]
  require grammar.iso_parts(after_p, false, options) is not none

  claim not (tokens.first_char(tokens.after_word(text)) is some(next) and next.is_space())

  spec rest = if tokens.starts_with_letter(text[1..], 't') { text[1..][1..] } else { text[1..] }
  prove tokens.first_numeral(tokens.after_sign(rest), ascii_set(".,")) is not none
  prove tokens.after_word(rest) == rest
  prove tokens.after_word(text[1..]) == rest
  prove tokens.after_word(text) == rest
}
