// Follows the colons and the minus signs of a text through the grammar.

part of proved

proof fn colons_come_in_pairs(text: [u8], words: Vocabulary, options: Options) {
  require options.clock_start is none

  claim grammar.parts_in(text, words, options) is none or text.count_of(':') % 2 == 0

  in_text(text, words, options)
}

proof fn minus_is_kept(text: [u8], words: Vocabulary, options: Options) {
  claim if text.count_of('-') > 0 and grammar.parts_in(text, words, options) is some(found) {
    every count: Count { total(found, count) <= 0 }
  }

  in_text(text, words, options)
}

spec fn same_marks(text: [u8], rest: [u8]) -> Bool {
  text.count_of(':') == rest.count_of(':') and text.count_of('-') == rest.count_of('-')
}

// The parts have the reading's sign. Only a zero with no unit leaves a minus out of that sign, and
// then there are no parts.
spec fn is_signed(reading: Reading) -> Bool {
  have_sign(reading.parts, reading.signs.is_negative)
    and (reading.signs != :no_parts or reading.parts.size == 0)
}

// What holds between one reading and any later one.
spec fn leads_to(before: Reading, after: Reading, options: Options) -> Bool {
  colons = before.rest.count_of(':') - after.rest.count_of(':')
  has_minus = before.signs.is_negative or before.rest.count_of('-') != after.rest.count_of('-')
  (options.clock_start is not none or colons % 2 == 0)
    and is_signed(after)
    and (after.signs != :no_parts or tokens.is_blank(after.rest))
    and (after.signs != :no_parts or before.signs == :no_parts)
    and (not has_minus or after.signs.is_negative or after.signs == :no_parts)
}

proof fn in_text(text: [u8], words: Vocabulary, options: Options) {
  claim if grammar.parts_in(text, words, options) is some(found) {
    (options.clock_start is not none or text.count_of(':') % 2 == 0)
      and (text.count_of('-') == 0 or have_sign(found, true))
  }

  spec start = grammar.first_reading(tokens.after_spaces(text))
  in_spaces(text)
  if grammar.is_iso(start.rest) and not grammar.starts_with_one(start.rest, words, options) {
    in_iso(start, options)
    if grammar.iso(start, options) is some(end) { in_spaces(end.rest) }
  } else {
    in_worded(start, true, words, options)
    if grammar.worded(start, true, words, options) is some(end) { in_spaces(end.rest) }
  }
}

proof fn in_worded(before: Reading, allows_one: Bool, words: Vocabulary, options: Options) {
  require is_signed(before)
  decreases before.rest.size

  claim if grammar.worded(before, allows_one, words, options) is some(end) {
    leads_to(before, end, options) and tokens.is_blank(end.rest)
  }

  in_worded_part(before, allows_one, words, options)
  if grammar.worded_part(before, allows_one, words, options) is some(next)
      and not tokens.is_blank(next.rest) {
    in_separator(next.rest, words, options)
    in_worded(
      next.at(grammar.after_separator(next.rest, words, options)),
      grammar.has_separator(next.rest, words, options),
      words,
      options,
    )
  }
}

proof fn in_worded_part(before: Reading, allows_one: Bool, words: Vocabulary, options: Options) {
  require is_signed(before)

  claim if grammar.worded_part(before, allows_one, words, options) is some(next) {
    leads_to(before, next, options)
  }

  spec unsigned = tokens.after_spaces(tokens.after_sign(before.rest))
  in_sign(before.rest)
  in_spaces(tokens.after_sign(before.rest))
  spec sign = tokens.first_sign(before.rest)
  spec marks = words.marks
  if grammar.starts_with(unsigned, :one, words, options) {
    spec one = Numeral { whole: "1", fraction: [] }
    in_word(unsigned)
    in_unit(before.at(tokens.after_word(unsigned)), sign, one, words, options)
  } else if marks.groups_thousands and grammar.starts_with_group(unsigned, marks) {
    spec first = tokens.first_digits(unsigned)
    unmarked(unsigned, first.size)
    in_groups(first, unsigned[first.size..], marks)
    if grammar.later_groups(first, unsigned[first.size..], marks) is some((numeral, rest)) {
      in_unit(before.at(rest), sign, numeral, words, options)
    }
  } else if grammar.plain_numeral(unsigned, marks) is some((numeral, rest)) {
    in_numeral(unsigned, grammar.points(marks))
    if tokens.starts_with_byte(rest, ':') {
      in_clock(before.at(rest), sign, numeral, marks, options)
    } else {
      in_unit(before.at(rest), sign, numeral, words, options)
    }
  }
}

proof fn in_unit(
  before: Reading,
  sign: Sign,
  numeral: Numeral,
  words: Vocabulary,
  options: Options,
) {
  require is_signed(before)

  claim if grammar.with_unit(before, sign, numeral, words, options) is some(next) {
    leads_to(before, next, options)
      and next.signs != :no_parts
      and (sign != :minus or next.signs.is_negative)
  }

  in_spaces(before.rest)
  in_word(tokens.after_spaces(before.rest))
}

proof fn in_groups(digits: [u8], text: [u8], marks: Marks) {
  decreases text.size

  claim if grammar.later_groups(digits, text, marks) is some((_, rest)) { same_marks(text, rest) }

  if tokens.starts_with_mark(text, grammar.separators(marks))
      and tokens.first_numeral(text[1..], grammar.points(marks)) is some((group, rest)) {
    in_numeral(text[1..], grammar.points(marks))
    in_groups(digits + group.whole, rest, marks)
  }
}

proof fn in_clock(before: Reading, sign: Sign, first: Numeral, marks: Marks, options: Options) {
  require is_signed(before)

  claim if grammar.clock(before, sign, first, marks, options) is some(next) {
    leads_to(before, next, options)
      and next.signs != :no_parts
      and (sign != :minus or next.signs.is_negative)
  }

  in_fields([first], before.rest, marks)
}

proof fn in_fields(fields: [Numeral], text: [u8], marks: Marks) {
  require fields.size <= 3
  decreases text.size

  claim if grammar.clock_fields(fields, text, marks) is some((all, rest)) {
    all.size <= 3
      and text.count_of(':') - rest.count_of(':') == all.size - fields.size
      and text.count_of('-') == rest.count_of('-')
  }

  if fields.size < 3
      and tokens.starts_with_byte(text, ':')
      and tokens.first_numeral(text[1..], grammar.points(marks)) is some((field, rest)) {
    in_numeral(text[1..], grammar.points(marks))
    in_fields(fields + [field], rest, marks)
  }
}

proof fn in_iso(before: Reading, options: Options) {
  require before.parts.size == 0, before.signs == :no_parts

  claim if grammar.iso(before, options) is some(end) {
    leads_to(before, end, options) and tokens.is_blank(end.rest)
  }

  if grammar.is_iso(before.rest) {
    spec rest = tokens.after_sign(before.rest)[1..]
    in_iso_parts(
      Reading { ..before, rest, signs: grammar.iso_signs(tokens.first_sign(before.rest)) },
      false,
      options,
    )
  }
}

proof fn in_iso_parts(before: Reading, was_after_t: Bool, options: Options) {
  require is_signed(before)
  decreases before.rest.size

  claim if grammar.iso_parts(before, was_after_t, options) is some(end) {
    leads_to(before, end, options) and tokens.is_blank(end.rest)
  }

  spec has_t = not was_after_t and tokens.starts_with_letter(before.rest, 't')
  spec marked = if has_t { before.at(before.rest[1..]) } else { before }
  in_iso_part(marked, was_after_t or has_t, options)
  if grammar.iso_part(marked, was_after_t or has_t, options) is some(next)
      and not tokens.is_blank(next.rest) {
    in_iso_parts(next, was_after_t or has_t, options)
  }
}

proof fn in_iso_part(before: Reading, is_after_t: Bool, options: Options) {
  require is_signed(before)

  claim if grammar.iso_part(before, is_after_t, options) is some(next) {
    leads_to(before, next, options)
  }

  in_sign(before.rest)
  in_numeral(tokens.after_sign(before.rest), ascii_set(".,"))
}

// ## Tokens

proof fn in_separator(text: [u8], words: Vocabulary, options: Options) {
  claim same_marks(text, grammar.after_separator(text, words, options))

  spec spaced = tokens.after_spaces(text)
  spec rest = if grammar.has_comma(text, words.marks) {
    tokens.after_spaces(spaced[1..])
  } else {
    spaced
  }

  in_spaces(text)
  if grammar.has_comma(text, words.marks) { in_spaces(spaced[1..]) }
  in_word(rest)
  in_spaces(tokens.after_word(rest))
}

proof fn in_sign(text: [u8]) {
  spec rest = tokens.after_sign(text)

  claim text.count_of(':') == rest.count_of(':')
  claim text.count_of('-') == rest.count_of('-') or tokens.first_sign(text) == :minus
}

proof fn in_numeral(text: [u8], points: AsciiSet) {
  require not points.has(':'), not points.has('-')

  claim if tokens.first_numeral(text, points) is some((_, rest)) { same_marks(text, rest) }

  if tokens.first_numeral(text, points) is some((_, rest)) { unmarked(text, text.size - rest.size) }
}

proof fn in_spaces(text: [u8]) {
  decreases text.size

  claim same_marks(text, tokens.after_spaces(text))

  if tokens.first_char(text) is some(char) and char.is_space() {
    in_spaces(tokens.after_char(text))
  }
}

proof fn in_word(text: [u8]) {
  decreases text.size

  claim same_marks(text, tokens.after_word(text))

  if tokens.first_char(text) is some(char) and vocabulary.is_word_char(char) {
    in_word(tokens.after_char(text))
  }
}

proof fn unmarked(text: [u8], size: Int) {
  require 0 <= size <= text.size, every at in 0..size { text[at] != ':' and text[at] != '-' }

  claim same_marks(text, text[size..])
}
