// Shows that no step of the worded grammar gets past a stray point or comma.

part of proved

spec fn keeps_strays(text: [u8], rest: [u8], marks: Marks) -> Bool {
  not has_stray(text, marks) or has_stray(rest, marks)
}

proof fn over_worded(before: Reading, allows_one: Bool, words: Vocabulary, options: Options) {
  decreases before.rest.size

  claim grammar.worded(before, allows_one, words, options) is none
    or not (has_stray(before.rest, words.marks) or is_bare_fraction(before.rest, words.marks))

  over_part(before, allows_one, words, options)
  if grammar.worded_part(before, allows_one, words, options) is some(next) {
    over_separator(next.rest, words, options)
    spec later = next.at(grammar.after_separator(next.rest, words, options))
    over_worded(later, grammar.has_separator(next.rest, words, options), words, options)
  }
}

proof fn over_part(before: Reading, allows_one: Bool, words: Vocabulary, options: Options) {
  spec marks = words.marks

  claim if grammar.worded_part(before, allows_one, words, options) is some(next) {
    keeps_strays(before.rest, next.rest, marks) and not is_bare_fraction(before.rest, marks)
  }

  spec sign = tokens.first_sign(before.rest)
  spec unsigned = tokens.after_spaces(tokens.after_sign(before.rest))
  over_sign(before.rest, marks)
  over_spaces(tokens.after_sign(before.rest), marks)
  if grammar.starts_with(unsigned, :one, words, options) {
    spec one = Numeral { whole: "1", fraction: [] }
    over_word(unsigned, marks)
    over_unit(before.at(tokens.after_word(unsigned)), sign, one, words, options)
  } else if marks.groups_thousands and grammar.starts_with_group(unsigned, marks) {
    spec first = tokens.first_digits(unsigned)
    over_digits(unsigned, first.size, marks)
    over_groups(first, unsigned[first.size..], marks)
    if grammar.later_groups(first, unsigned[first.size..], marks) is some((numeral, rest)) {
      over_unit(before.at(rest), sign, numeral, words, options)
    }
  } else if grammar.plain_numeral(unsigned, marks) is some((numeral, rest)) {
    over_numeral(unsigned, marks)
    if tokens.starts_with_byte(rest, ':') {
      over_clock(before.at(rest), sign, numeral, marks, options)
    } else {
      over_unit(before.at(rest), sign, numeral, words, options)
    }
  }
}

proof fn over_unit(
  before: Reading,
  sign: Sign,
  numeral: Numeral,
  words: Vocabulary,
  options: Options,
) {
  claim if grammar.with_unit(before, sign, numeral, words, options) is some(next) {
    keeps_strays(before.rest, next.rest, words.marks)
  }

  over_spaces(before.rest, words.marks)
  over_word(tokens.after_spaces(before.rest), words.marks)
}

proof fn over_groups(digits: [u8], text: [u8], marks: Marks) {
  require marks.groups_thousands
  decreases text.size

  claim if grammar.later_groups(digits, text, marks) is some((_, rest)) {
    keeps_strays(text, rest, marks) and not is_stray(text, marks)
  }

  if tokens.starts_with_mark(text, grammar.separators(marks))
      and tokens.first_numeral(text[1..], grammar.points(marks)) is some((group, rest)) {
    over_numeral(text[1..], marks)
    over_groups(digits + group.whole, rest, marks)
  }
}

proof fn over_clock(before: Reading, sign: Sign, first: Numeral, marks: Marks, options: Options) {
  claim if grammar.clock(before, sign, first, marks, options) is some(next) {
    keeps_strays(before.rest, next.rest, marks)
  }

  over_fields([first], before.rest, marks)
}

proof fn over_fields(fields: [Numeral], text: [u8], marks: Marks) {
  decreases text.size

  claim if grammar.clock_fields(fields, text, marks) is some((_, rest)) {
    keeps_strays(text, rest, marks) or tokens.starts_with_mark(rest, ",")
  }

  if tokens.starts_with_byte(text, ':')
      and grammar.clock_field(text[1..], marks) is some((field, rest)) {
    over_numeral(text[1..], marks)
    over_fields(fields + [field], rest, marks)
  }
}

// ## Tokens

proof fn over_numeral(text: [u8], marks: Marks) {
  claim if tokens.first_numeral(text, grammar.points(marks)) is some((_, rest)) {
    keeps_strays(text, rest, marks) or is_stray(rest, marks)
  }

  spec size = tokens.first_digits(text).size
  over_digits(text, size, marks)
  if tokens.starts_with_mark(text[size..], grammar.points(marks)) {
    spec fraction = text[size..][1..]
    over_digits(fraction, tokens.first_digits(fraction).size, marks)
  }
}

proof fn over_digits(text: [u8], size: Int, marks: Marks) {
  require 0 <= size <= text.size, every at in 0..size { text[at] is '0'..='9' }
  decreases size

  claim keeps_strays(text, text[size..], marks) or is_stray(text[size..], marks)

  if size > 0 { over_digits(text[1..], size - 1, marks) }
}

proof fn over_separator(text: [u8], words: Vocabulary, options: Options) {
  spec later = grammar.after_separator(text, words, options)

  claim keeps_strays(text, later, words.marks) or is_bare_fraction(later, words.marks)

  spec spaced = tokens.after_spaces(text)
  spec has_comma = grammar.has_comma(text, words.marks)
  spec rest = if has_comma { tokens.after_spaces(spaced[1..]) } else { spaced }
  over_spaces(text, words.marks)
  if has_comma { over_spaces(spaced[1..], words.marks) }
  over_word(rest, words.marks)
  over_spaces(tokens.after_word(rest), words.marks)
}

proof fn over_sign(text: [u8], marks: Marks) {
  claim keeps_strays(text, tokens.after_sign(text), marks)
}

proof fn over_spaces(text: [u8], marks: Marks) {
  decreases text.size

  claim keeps_strays(text, tokens.after_spaces(text), marks)
    or (starts_with_space(text) and is_bare_fraction(tokens.after_spaces(text), marks))

  if tokens.first_char(text) is some(char) and char.is_space() {
    over_spaces(tokens.after_char(text), marks)
  }
}

proof fn over_word(text: [u8], marks: Marks) {
  decreases text.size

  claim keeps_strays(text, tokens.after_word(text), marks)

  if tokens.first_char(text) is some(char) and vocabulary.is_word_char(char) {
    over_word(tokens.after_char(text), marks)
  }
}
