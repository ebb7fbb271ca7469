// Shows that each step of the grammar reads colons in pairs, unless the caller has said how a clock
// starts, and keeps any minus that it reads.

part of proved

proof fn colons_come_in_pairs(text: [u8], words: Vocabulary, options: Options) {
  require options.clock_start is none

  claim grammar.parts_in(text, words, options) is none or text.count_of(':') % 2 == 0

  text_pairs_colons_and_keeps_minus(text, words, options)
}

proof fn minus_is_kept(text: [u8], words: Vocabulary, options: Options) {
  claim if text.count_of('-') > 0 and grammar.parts_in(text, words, options) is some(found) {
    every count: Count { total(found, count) <= 0 }
  }

  text_pairs_colons_and_keeps_minus(text, words, options)
}

spec fn same_colons_and_minuses(text: [u8], rest: [u8]) -> Bool {
  text.count_of(':') == rest.count_of(':') and text.count_of('-') == rest.count_of('-')
}

// The parts have the reading's sign. Only a zero with no unit leaves a minus out of that sign, and
// then there are no parts.
spec fn is_signed(reading: Reading) -> Bool {
  have_sign(reading.parts, reading.signs.is_negative)
    and (reading.signs != :no_parts or reading.parts.size == 0)
}

// This holds between one reading and any later one.
spec fn pairs_colons_and_keeps_minus(before: Reading, after: Reading, options: Options) -> Bool {
  colons = before.rest.count_of(':') - after.rest.count_of(':')
  has_minus = before.signs.is_negative or before.rest.count_of('-') != after.rest.count_of('-')
  (options.clock_start is not none or colons % 2 == 0)
    and is_signed(after)
    and (after.signs != :no_parts or tokens.is_blank(after.rest))
    and (after.signs != :no_parts or before.signs == :no_parts)
    and (not has_minus or after.signs.is_negative or after.signs == :no_parts)
}

proof fn text_pairs_colons_and_keeps_minus(text: [u8], words: Vocabulary, options: Options) {
  claim if grammar.parts_in(text, words, options) is some(found) {
    (options.clock_start is not none or text.count_of(':') % 2 == 0)
      and (text.count_of('-') == 0 or have_sign(found, true))
  }

  spec start = grammar.first_reading(tokens.after_spaces(text))
  spaces_have_no_colon_or_minus(text)
  if grammar.is_iso(start.rest) and not grammar.starts_with_one(start.rest, words, options) {
    iso_pairs_colons_and_keeps_minus(start, options)
    if grammar.iso(start, options) is some(end) { spaces_have_no_colon_or_minus(end.rest) }
  } else {
    worded_pairs_colons_and_keeps_minus(start, true, words, options)
    if grammar.worded(start, true, words, options) is some(end) {
      spaces_have_no_colon_or_minus(end.rest)
    }
  }
}

proof fn worded_pairs_colons_and_keeps_minus(
  before: Reading,
  allows_one: Bool,
  words: Vocabulary,
  options: Options,
) {
  require is_signed(before)
  decreases before.rest.size

  claim if grammar.worded(before, allows_one, words, options) is some(end) {
    pairs_colons_and_keeps_minus(before, end, options) and tokens.is_blank(end.rest)
  }

  part_pairs_colons_and_keeps_minus(before, allows_one, words, options)
  if grammar.worded_part(before, allows_one, words, options) is some(next)
      and not tokens.is_blank(next.rest) {
    separator_has_no_colon_or_minus(next.rest, words, options)
    worded_pairs_colons_and_keeps_minus(
      next.at(grammar.after_separator(next.rest, words, options)),
      grammar.has_separator(next.rest, words, options),
      words,
      options,
    )
  }
}

proof fn part_pairs_colons_and_keeps_minus(
  before: Reading,
  allows_one: Bool,
  words: Vocabulary,
  options: Options,
) {
  require is_signed(before)

  claim if grammar.worded_part(before, allows_one, words, options) is some(next) {
    pairs_colons_and_keeps_minus(before, next, options)
  }

  spec unsigned = tokens.after_spaces(tokens.after_sign(before.rest))
  sign_has_no_colon_and_keeps_minus(before.rest)
  spaces_have_no_colon_or_minus(tokens.after_sign(before.rest))
  spec sign = tokens.first_sign(before.rest)
  spec marks = words.marks
  if grammar.starts_with(unsigned, :one, words, options) {
    spec one = Numeral { whole: "1", fraction: [] }
    word_has_no_colon_or_minus(unsigned)
    unit_pairs_colons_and_keeps_minus(
      before.at(tokens.after_word(unsigned)),
      sign,
      one,
      words,
      options,
    )
  } else if marks.groups_thousands and grammar.starts_with_group(unsigned, marks) {
    spec first = tokens.first_digits(unsigned)
    prefix_has_no_colon_or_minus(unsigned, first.size)
    groups_have_no_colon_or_minus(first, unsigned[first.size..], marks)
    if grammar.later_groups(first, unsigned[first.size..], marks) is some((numeral, rest)) {
      unit_pairs_colons_and_keeps_minus(before.at(rest), sign, numeral, words, options)
    }
  } else if grammar.plain_numeral(unsigned, marks) is some((numeral, rest)) {
    numeral_has_no_colon_or_minus(unsigned, grammar.points(marks))
    if tokens.starts_with_byte(rest, ':') {
      clock_pairs_colons_and_keeps_minus(before.at(rest), sign, numeral, marks, options)
    } else {
      unit_pairs_colons_and_keeps_minus(before.at(rest), sign, numeral, words, options)
    }
  }
}

proof fn unit_pairs_colons_and_keeps_minus(
  before: Reading,
  sign: Sign,
  numeral: Numeral,
  words: Vocabulary,
  options: Options,
) {
  require is_signed(before)

  claim if grammar.with_unit(before, sign, numeral, words, options) is some(next) {
    pairs_colons_and_keeps_minus(before, next, options)
      and next.signs != :no_parts
      and (sign != :minus or next.signs.is_negative)
  }

  spaces_have_no_colon_or_minus(before.rest)
  word_has_no_colon_or_minus(tokens.after_spaces(before.rest))
}

proof fn groups_have_no_colon_or_minus(digits: [u8], text: [u8], marks: Marks) {
  decreases text.size

  claim if grammar.later_groups(digits, text, marks) is some((_, rest)) {
    same_colons_and_minuses(text, rest)
  }

  if tokens.starts_with_mark(text, grammar.separators(marks))
      and tokens.first_numeral(text[1..], grammar.points(marks)) is some((group, rest)) {
    numeral_has_no_colon_or_minus(text[1..], grammar.points(marks))
    groups_have_no_colon_or_minus(digits + group.whole, rest, marks)
  }
}

proof fn clock_pairs_colons_and_keeps_minus(
  before: Reading,
  sign: Sign,
  first: Numeral,
  marks: Marks,
  options: Options,
) {
  require is_signed(before)

  claim if grammar.clock(before, sign, first, marks, options) is some(next) {
    pairs_colons_and_keeps_minus(before, next, options)
      and next.signs != :no_parts
      and (sign != :minus or next.signs.is_negative)
  }

  each_field_has_one_colon([first], before.rest, marks)
}

proof fn each_field_has_one_colon(fields: [Numeral], text: [u8], marks: Marks) {
  require fields.size <= 3
  decreases text.size

  claim if grammar.clock_fields(fields, text, marks) is some((all, rest)) {
    all.size <= 3
      and text.count_of(':') - rest.count_of(':') == all.size - fields.size
      and text.count_of('-') == rest.count_of('-')
  }

  if fields.size < 3
      and tokens.starts_with_byte(text, ':')
      and tokens.first_numeral(text[1..], grammar.points(marks)) is some((field, rest)) {
    numeral_has_no_colon_or_minus(text[1..], grammar.points(marks))
    each_field_has_one_colon(fields + [field], rest, marks)
  }
}

proof fn iso_pairs_colons_and_keeps_minus(before: Reading, options: Options) {
  require before.parts.size == 0, before.signs == :no_parts

  claim if grammar.iso(before, options) is some(end) {
    pairs_colons_and_keeps_minus(before, end, options) and tokens.is_blank(end.rest)
  }

  if grammar.is_iso(before.rest) {
    spec rest = tokens.after_sign(before.rest)[1..]
    iso_parts_pair_colons_and_keep_minus(
      Reading { ..before, rest, signs: grammar.iso_signs(tokens.first_sign(before.rest)) },
      false,
      options,
    )
  }
}

proof fn iso_parts_pair_colons_and_keep_minus(
  before: Reading,
  was_after_t: Bool,
  options: Options,
) {
  require is_signed(before)
  decreases before.rest.size

  claim if grammar.iso_parts(before, was_after_t, options) is some(end) {
    pairs_colons_and_keeps_minus(before, end, options) and tokens.is_blank(end.rest)
  }

  spec has_t = not was_after_t and tokens.starts_with_letter(before.rest, 't')
  spec marked = if has_t { before.at(before.rest[1..]) } else { before }
  iso_part_pairs_colons_and_keeps_minus(marked, was_after_t or has_t, options)
  if grammar.iso_part(marked, was_after_t or has_t, options) is some(next)
      and not tokens.is_blank(next.rest) {
    iso_parts_pair_colons_and_keep_minus(next, was_after_t or has_t, options)
  }
}

proof fn iso_part_pairs_colons_and_keeps_minus(
  before: Reading,
  is_after_t: Bool,
  options: Options,
) {
  require is_signed(before)

  claim if grammar.iso_part(before, is_after_t, options) is some(next) {
    pairs_colons_and_keeps_minus(before, next, options)
  }

  sign_has_no_colon_and_keeps_minus(before.rest)
  numeral_has_no_colon_or_minus(tokens.after_sign(before.rest), ascii_set(".,"))
}

// ## Tokens

proof fn separator_has_no_colon_or_minus(text: [u8], words: Vocabulary, options: Options) {
  claim same_colons_and_minuses(text, grammar.after_separator(text, words, options))

  spec spaced = tokens.after_spaces(text)
  spec rest = if grammar.has_comma(text, words.marks) {
    tokens.after_spaces(spaced[1..])
  } else {
    spaced
  }

  spaces_have_no_colon_or_minus(text)
  if grammar.has_comma(text, words.marks) { spaces_have_no_colon_or_minus(spaced[1..]) }
  word_has_no_colon_or_minus(rest)
  spaces_have_no_colon_or_minus(tokens.after_word(rest))
}

proof fn sign_has_no_colon_and_keeps_minus(text: [u8]) {
  spec rest = tokens.after_sign(text)

  claim text.count_of(':') == rest.count_of(':')
  claim text.count_of('-') == rest.count_of('-') or tokens.first_sign(text) == :minus
}

proof fn numeral_has_no_colon_or_minus(text: [u8], points: AsciiSet) {
  require not points.has(':'), not points.has('-')

  claim if tokens.first_numeral(text, points) is some((_, rest)) {
    same_colons_and_minuses(text, rest)
  }

  if tokens.first_numeral(text, points) is some((_, rest)) {
    prefix_has_no_colon_or_minus(text, text.size - rest.size)
  }
}

proof fn spaces_have_no_colon_or_minus(text: [u8]) {
  decreases text.size

  claim same_colons_and_minuses(text, tokens.after_spaces(text))

  if tokens.first_char(text) is some(char) and char.is_space() {
    spaces_have_no_colon_or_minus(tokens.after_char(text))
  }
}

proof fn word_has_no_colon_or_minus(text: [u8]) {
  decreases text.size

  claim same_colons_and_minuses(text, tokens.after_word(text))

  if tokens.first_char(text) is some(char) and vocabulary.is_word_char(char) {
    word_has_no_colon_or_minus(tokens.after_char(text))
  }
}

proof fn prefix_has_no_colon_or_minus(text: [u8], size: Int) {
  require 0 <= size <= text.size, every at in 0..size { text[at] != ':' and text[at] != '-' }

  claim same_colons_and_minuses(text, text[size..])
}
