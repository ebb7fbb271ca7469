// Shows that no step of the worded grammar gets past a stray point or comma.

part of proved

// Whether any stray mark in the text is still in the rest of it.
spec fn leaves_strays_unread(text: [u8], rest: [u8], marks: Marks) -> Bool {
  not has_stray(text, marks) or has_stray(rest, marks)
}

proof fn worded_refuses_strays(
  before: Reading,
  allows_one: Bool,
  words: Vocabulary,
  options: Options,
) {
  decreases before.rest.size

  claim grammar.worded(before, allows_one, words, options) is none
    or not (has_stray(before.rest, words.marks) or is_bare_fraction(before.rest, words.marks))

  part_leaves_strays_unread(before, allows_one, words, options)
  if grammar.worded_part(before, allows_one, words, options) is some(next) {
    separator_leaves_strays_unread(next.rest, words, options)
    spec later = next.at(grammar.after_separator(next.rest, words, options))
    worded_refuses_strays(later, grammar.has_separator(next.rest, words, options), words, options)
  }
}

proof fn part_leaves_strays_unread(
  before: Reading,
  allows_one: Bool,
  words: Vocabulary,
  options: Options,
) {
  spec marks = words.marks

  claim if grammar.worded_part(before, allows_one, words, options) is some(next) {
    leaves_strays_unread(before.rest, next.rest, marks) and not is_bare_fraction(before.rest, marks)
  }

  spec sign = tokens.first_sign(before.rest)
  spec unsigned = tokens.after_spaces(tokens.after_sign(before.rest))
  sign_leaves_strays_unread(before.rest, marks)
  spaces_leave_strays_unread(tokens.after_sign(before.rest), marks)
  if grammar.starts_with(unsigned, :one, words, options) {
    spec one = Numeral { whole: "1", fraction: [] }
    word_leaves_strays_unread(unsigned, marks)
    unit_leaves_strays_unread(before.at(tokens.after_word(unsigned)), sign, one, words, options)
  } else if marks.groups_thousands and grammar.starts_with_group(unsigned, marks) {
    spec first = tokens.first_digits(unsigned)
    digits_leave_strays_unread(unsigned, first.size, marks)
    groups_leave_strays_unread(first, unsigned[first.size..], marks)
    if grammar.later_groups(first, unsigned[first.size..], marks) is some((numeral, rest)) {
      unit_leaves_strays_unread(before.at(rest), sign, numeral, words, options)
    }
  } else if grammar.plain_numeral(unsigned, marks) is some((numeral, rest)) {
    numeral_leaves_strays_unread(unsigned, marks)
    if tokens.starts_with_byte(rest, ':') {
      clock_leaves_strays_unread(before.at(rest), sign, numeral, marks, options)
    } else {
      unit_leaves_strays_unread(before.at(rest), sign, numeral, words, options)
    }
  }
}

proof fn unit_leaves_strays_unread(
  before: Reading,
  sign: Sign,
  numeral: Numeral,
  words: Vocabulary,
  options: Options,
) {
  claim if grammar.with_unit(before, sign, numeral, words, options) is some(next) {
    leaves_strays_unread(before.rest, next.rest, words.marks)
  }

  spaces_leave_strays_unread(before.rest, words.marks)
  word_leaves_strays_unread(tokens.after_spaces(before.rest), words.marks)
}

proof fn groups_leave_strays_unread(digits: [u8], text: [u8], marks: Marks) {
  require marks.groups_thousands
  decreases text.size

  claim if grammar.later_groups(digits, text, marks) is some((_, rest)) {
    leaves_strays_unread(text, rest, marks) and not is_stray(text, marks)
  }

  if tokens.starts_with_mark(text, grammar.separators(marks))
      and tokens.first_numeral(text[1..], grammar.points(marks)) is some((group, rest)) {
    numeral_leaves_strays_unread(text[1..], marks)
    groups_leave_strays_unread(digits + group.whole, rest, marks)
  }
}

proof fn clock_leaves_strays_unread(
  before: Reading,
  sign: Sign,
  first: Numeral,
  marks: Marks,
  options: Options,
) {
  claim if grammar.clock(before, sign, first, marks, options) is some(next) {
    leaves_strays_unread(before.rest, next.rest, marks)
  }

  fields_leave_strays_unread([first], before.rest, marks)
}

proof fn fields_leave_strays_unread(fields: [Numeral], text: [u8], marks: Marks) {
  decreases text.size

  claim if grammar.clock_fields(fields, text, marks) is some((_, rest)) {
    leaves_strays_unread(text, rest, marks) or tokens.starts_with_mark(rest, ",")
  }

  if tokens.starts_with_byte(text, ':')
      and grammar.clock_field(text[1..], marks) is some((field, rest)) {
    numeral_leaves_strays_unread(text[1..], marks)
    fields_leave_strays_unread(fields + [field], rest, marks)
  }
}

// ## Tokens

proof fn numeral_leaves_strays_unread(text: [u8], marks: Marks) {
  claim if tokens.first_numeral(text, grammar.points(marks)) is some((_, rest)) {
    leaves_strays_unread(text, rest, marks) or is_stray(rest, marks)
  }

  spec size = tokens.first_digits(text).size
  digits_leave_strays_unread(text, size, marks)
  if tokens.starts_with_mark(text[size..], grammar.points(marks)) {
    spec fraction = text[size..][1..]
    digits_leave_strays_unread(fraction, tokens.first_digits(fraction).size, marks)
  }
}

proof fn digits_leave_strays_unread(text: [u8], size: Int, marks: Marks) {
  require 0 <= size <= text.size, every at in 0..size { text[at] is '0'..='9' }
  decreases size

  claim leaves_strays_unread(text, text[size..], marks) or is_stray(text[size..], marks)

  if size > 0 { digits_leave_strays_unread(text[1..], size - 1, marks) }
}

proof fn separator_leaves_strays_unread(text: [u8], words: Vocabulary, options: Options) {
  spec later = grammar.after_separator(text, words, options)

  claim leaves_strays_unread(text, later, words.marks) or is_bare_fraction(later, words.marks)

  spec spaced = tokens.after_spaces(text)
  spec has_comma = grammar.has_comma(text, words.marks)
  spec rest = if has_comma { tokens.after_spaces(spaced[1..]) } else { spaced }
  spaces_leave_strays_unread(text, words.marks)
  if has_comma { spaces_leave_strays_unread(spaced[1..], words.marks) }
  word_leaves_strays_unread(rest, words.marks)
  spaces_leave_strays_unread(tokens.after_word(rest), words.marks)
}

proof fn sign_leaves_strays_unread(text: [u8], marks: Marks) {
  claim leaves_strays_unread(text, tokens.after_sign(text), marks)
}

proof fn spaces_leave_strays_unread(text: [u8], marks: Marks) {
  decreases text.size

  claim leaves_strays_unread(text, tokens.after_spaces(text), marks)
    or (starts_with_space(text) and is_bare_fraction(tokens.after_spaces(text), marks))

  if tokens.first_char(text) is some(char) and char.is_space() {
    spaces_leave_strays_unread(tokens.after_char(text), marks)
  }
}

proof fn word_leaves_strays_unread(text: [u8], marks: Marks) {
  decreases text.size

  claim leaves_strays_unread(text, tokens.after_word(text), marks)

  if tokens.first_char(text) is some(char) and vocabulary.is_word_char(char) {
    word_leaves_strays_unread(tokens.after_char(text), marks)
  }
}
