// Says which parts a text spells, for claims to use. None of this is compiled. It doesn't do any
// arithmetic or say why a text is refused, and it has to be kept apart from the reader that it
// checks.

import ./marks { Marks }
import ./parts { Numeral, Part, has_unit }
import ./reader { Options }
import ./signs { Sign, Signs, after_part }
import ./span { Unit }
import ./tokens
import ./vocabulary { Meaning, Vocabulary }

// The parts that have been found, and the text that's left.
pub spec data Reading { rest: List<u8>, parts: List<Part>, signs: Signs, has_doubtful_word: Bool }

// Returns none if the text is malformed or ambiguous, or has mixed signs.
pub spec fn parts_in(text: [u8], words: Vocabulary, options: Options) -> List<Part>? {
  start = first_reading(tokens.after_spaces(text))
  if is_iso(start.rest) and not starts_with_one(start.rest, words, options) {
    (try iso(start, options)).parts
  } else {
    (try worded(start, true, words, options)).parts
  }
}

pub spec fn first_reading(text: [u8]) -> Reading {
  Reading { rest: text, parts: [], signs: :no_parts, has_doubtful_word: false }
}

pub spec fn Reading.at(self, rest: [u8]) -> Reading { Reading { ..self, rest } }

pub spec fn Reading.signed(self, sign: Sign) -> Reading? {
  Reading { ..self, signs: try after_part(@signs, sign) }
}

pub spec fn Reading.with_part(self, numeral: Numeral, unit: Unit, options: Options) -> Reading {
  is_split = options.splits_days and unit is :week | :day
  part = Part { numeral, unit, is_negative: @signs.is_negative, is_split }
  Reading { ..self, parts: @parts + [part] }
}

// ## The compact and worded styles

// With `allows_one`, the next part may have a word for one in place of its number.
pub spec fn worded(
  before: Reading,
  allows_one: Bool,
  words: Vocabulary,
  options: Options,
) -> Reading? {
  decreases before.rest.size
  claim if result is some(after) { before.parts.is_prefix_of(after.parts) }

  next = try worded_part(before, allows_one, words, options)
  if tokens.is_blank(next.rest) {
    return if has_misleading_word(next) { none } else { next }
  }

  worded(
    next.at(after_separator(next.rest, words, options)),
    has_separator(next.rest, words, options),
    words,
    options,
  )
}

pub spec fn after_separator(text: [u8], words: Vocabulary, options: Options) -> [u8] {
  claim result.size <= text.size

  var rest = tokens.after_spaces(text)
  if has_comma(text, words.marks) { rest = tokens.after_spaces(rest[1..]) }
  if starts_with(rest, :joiner, words, options) { rest = tokens.after_word(rest) }
  tokens.after_spaces(rest)
}

pub spec fn has_separator(text: [u8], words: Vocabulary, options: Options) -> Bool {
  has_comma(text, words.marks) or starts_with(tokens.after_spaces(text), :joiner, words, options)
}

// A decimal comma that's between a space and a digit doesn't separate parts.
pub spec fn has_comma(text: [u8], marks: Marks) -> Bool {
  rest = tokens.after_spaces(text)
  tokens.starts_with_byte(rest, ',')
    and not (rest.size < text.size and tokens.starts_with_mark(rest, points(marks)))
}

// Whether the text starts with a word that has this meaning.
pub spec fn starts_with(text: [u8], wanted: Meaning, words: Vocabulary, options: Options) -> Bool {
  tokens.first_word(text).size > 0 and meaning(tokens.first_word(text), words, options) == wanted
}

// Whether the text starts with any sign, a word for one and a space.
pub spec fn starts_with_one(text: [u8], words: Vocabulary, options: Options) -> Bool {
  unsigned = tokens.after_sign(text)
  starts_with(unsigned, :one, words, options)
    and tokens.first_char(tokens.after_word(unsigned)) is some(next)
    and next.is_space()
}

// A sign, and then a clock, a number with its word, or a zero that's the whole duration.
pub spec fn worded_part(
  before: Reading,
  allows_one: Bool,
  words: Vocabulary,
  options: Options,
) -> Reading? {
  opaque

  claim if result is some(after) {
    after.rest.size < before.rest.size and before.parts.is_prefix_of(after.parts)
  }

  is_first = before.signs == :no_parts
  sign = tokens.first_sign(before.rest)
  unsigned = tokens.after_spaces(tokens.after_sign(before.rest))
  if starts_with(unsigned, :one, words, options) {
    if not allows_one { return none }
    one = Numeral { whole: "1", fraction: [] }
    return with_unit(before.at(tokens.after_word(unsigned)), sign, one, words, options)
  }

  if words.marks.groups_thousands and starts_with_group(unsigned, words.marks) {
    first = tokens.first_digits(unsigned)
    (grouped, later) = try later_groups(first, unsigned[first.size..], words.marks)
    return with_unit(before.at(later), sign, grouped, words, options)
  }

  (numeral, rest) = try plain_numeral(unsigned, words.marks)
  if numeral.whole.size == 0 and not (is_first and words.marks.decimal == :point) { return none }
  if tokens.starts_with_byte(rest, ':') {
    return clock(before.at(rest), sign, numeral, words.marks, options)
  }

  if tokens.starts_with_mark(rest, ",") { return none }
  if is_first and is_zero(numeral) and tokens.is_blank(rest) { return before.at(rest) }
  with_unit(before.at(rest), sign, numeral, words, options)
}

// The rest of a part, after its sign and its number.
pub spec fn with_unit(
  before: Reading,
  sign: Sign,
  numeral: Numeral,
  words: Vocabulary,
  options: Options,
) -> Reading? {
  opaque

  claim if result is some(after) {
    after.rest.size <= before.rest.size and before.parts.is_prefix_of(after.parts)
  }

  (unit, named) = try unit_word(before, words, options)
  after = (try named.signed(sign)).with_part(numeral, unit, options)
  has_period =
    tokens.starts_with_byte(after.rest, '.') and not tokens.starts_with_mark(after.rest, ".")
  if has_period { after.at(after.rest[1..]) } else { after }
}

// A number without groups. The default marks leave one more point or comma for the next step to
// refuse.
pub spec fn plain_numeral(text: [u8], marks: Marks) -> (Numeral, [u8])? {
  claim if result is some((_, rest)) { rest.size < text.size }

  (numeral, rest) = try tokens.first_numeral(text, points(marks))
  if marks != Marks {} and tokens.starts_with_mark(rest, ascii_set(".,")) { return none }
  (numeral, rest)
}

pub spec fn starts_with_group(text: [u8], marks: Marks) -> Bool {
  size = tokens.first_digits(text).size
  1 <= size <= 3 and text[0] != '0' and tokens.starts_with_mark(text[size..], separators(marks))
}

// Returns all of a number with groups, given its digits up to a separator, and what follows it.
pub spec fn later_groups(digits: [u8], text: [u8], marks: Marks) -> (Numeral, [u8])? {
  decreases text.size
  claim if result is some((_, rest)) { rest.size < text.size }

  if not tokens.starts_with_mark(text, separators(marks)) { return none }
  (group, rest) = try tokens.first_numeral(text[1..], points(marks))
  if group.whole.size != 3 { return none }
  numeral = Numeral { ..group, whole: digits + group.whole }
  if not tokens.starts_with_mark(rest, ascii_set(".,:")) { return (numeral, rest) }
  if group.fraction.size > 0 { none } else { later_groups(numeral.whole, rest, marks) }
}

pub spec fn separators(marks: Marks) -> AsciiSet {
  claim every byte: u8 {
    result.has(byte) == (byte is '.' | ',' and byte != marks.decimal.byte)
  }

  if marks.decimal == :comma { "." } else { "," }
}

pub spec fn points(marks: Marks) -> AsciiSet {
  claim every byte: u8 { result.has(byte) == (byte == marks.decimal.byte) }

  if marks.decimal == :comma { "," } else { "." }
}

pub spec fn is_zero(numeral: Numeral) -> Bool {
  (every digit in numeral.whole { digit == '0' })
    and every digit in numeral.fraction { digit == '0' }
}

pub spec fn unit_word(before: Reading, words: Vocabulary, options: Options) -> (Unit, Reading)? {
  text = tokens.after_spaces(before.rest)
  word = tokens.first_word(text)
  if word.size == 0 { return none }
  some(:unit(unit)) = meaning(word, words, options) else return none

  has_doubtful_word = before.has_doubtful_word or is_doubtful(word, unit, words)
  (unit, Reading { ..before, rest: tokens.after_word(text), has_doubtful_word })
}

// These two have a value even if the table's code would run out of memory.
pub spec fn meaning(word: [u8], words: Vocabulary, options: Options) -> Meaning? {
  text = try as_text(word)
  if words.meaning(text, options.ignores_capitals) returns _ {
    words.meaning(text, options.ignores_capitals)
  } else {
    none
  }
}

pub spec fn is_doubtful(word: [u8], unit: Unit, words: Vocabulary) -> Bool {
  as_text(word) is some(text)
    and words.is_doubtful(text, unit) returns _
    and words.is_doubtful(text, unit)
}

// The table can only be asked about bytes that a Str could hold.
spec fn as_text(bytes: [u8]) -> Str? {
  if bytes.size <= Size.max_items() { bytes.utf8() } else { none }
}

// ## Months or minutes

// Whether a doubtful word for one of these units stands where the other would, and the text doesn't
// have that other unit.
pub spec fn has_misleading_word(reading: Reading) -> Bool {
  parts = reading.parts
  reading.has_doubtful_word and any at in 0..parts.size {
    match parts[at].unit {
      :month => not has_unit(parts, :minute) and is_place_for_minutes(parts, at)
      :minute => not has_unit(parts, :month) and is_place_for_months(parts, at)
      else => false
    }
  }
}

// Whether a unit shorter than a month comes before this part, or seconds or less come right after.
pub spec fn is_place_for_minutes(parts: [Part], at: Int) -> Bool {
  0 <= at < parts.size
    and ((any earlier in 0..at { Int(parts[earlier].unit) > Int(Unit.month) })
      or (at + 1 < parts.size and Int(parts[at + 1].unit) > Int(Unit.minute)))
}

// Whether the text has years, weeks or days, and hasn't got past the months by this part.
pub spec fn is_place_for_months(parts: [Part], at: Int) -> Bool {
  (has_unit(parts, :year) or has_unit(parts, :week) or has_unit(parts, :day))
    and not is_past_months(parts, at)
}

// Whether the parts have come down to weeks, days or hours just before this one, and don't go back
// up to years after it.
pub spec fn is_past_months(parts: [Part], at: Int) -> Bool {
  0 < at < parts.size
    and parts[at - 1].unit is :week | :day | :hour
    and (every earlier in 0..at { Int(parts[earlier].unit) <= Int(parts[at - 1].unit) })
    and every later in at..parts.size { parts[later].unit != :year }
}

// ## Clocks

// The rest of a clock, after its sign and its first field.
pub spec fn clock(
  before: Reading,
  sign: Sign,
  first: Numeral,
  marks: Marks,
  options: Options,
) -> Reading? {
  opaque

  claim if result is some(after) {
    after.rest.size <= before.rest.size and before.parts.is_prefix_of(after.parts)
  }

  (fields, rest) = try clock_fields([first], before.rest, marks)
  if tokens.starts_with_mark(rest, ",") { return none }
  if fields.size < 3 and options.clock_start is none { return none }
  if sign == :bare and before.signs.is_negative { return none }

  signed = try before.at(rest).signed(sign)
  starts_with_hours = fields.size == 3 or options.clock_start == :hours
  parts = clock_parts(fields, starts_with_hours, signed.signs.is_negative)
  Reading { ..signed, parts: signed.parts + parts }
}

// Returns all of a clock's fields, given the first few, and what follows them.
pub spec fn clock_fields(fields: [Numeral], text: [u8], marks: Marks) -> (List<Numeral>, [u8])? {
  decreases text.size
  claim if result is some((_, rest)) { rest.size <= text.size }

  if not tokens.starts_with_byte(text, ':') { return (fields, text) }
  if fields.size == 3 or any field in fields { field.fraction.size > 0 } { return none }
  (field, rest) = try clock_field(text[1..], marks)
  clock_fields(fields + [field], rest, marks)
}

pub spec fn clock_field(text: [u8], marks: Marks) -> (Numeral, [u8])? {
  (field, rest) = try plain_numeral(text, marks)
  if field.whole.size != 2 or field.whole[0] > '5' { none } else { (field, rest) }
}

pub spec fn clock_parts(
  fields: [Numeral],
  starts_with_hours: Bool,
  is_negative: Bool,
) -> List<Part> {
  range_list(0, fields.size).map(at => {
    unit: Unit = match if starts_with_hours { at } else { at + 1 } {
      0 => :hour
      1 => :minute
      else => :second
    }

    Part { numeral: fields[at], unit, is_negative, is_split: false }
  })
}

// ## ISO 8601

pub spec fn is_iso(text: [u8]) -> Bool { tokens.starts_with_letter(tokens.after_sign(text), 'p') }

pub spec fn iso(before: Reading, options: Options) -> Reading? {
  if not is_iso(before.rest) { return none }
  signs = iso_signs(tokens.first_sign(before.rest))
  iso_parts(Reading { ..before, rest: tokens.after_sign(before.rest)[1..], signs }, false, options)
}

// A sign before the P covers every part.
pub spec fn iso_signs(sign: Sign) -> Signs {
  match sign {
    :bare => :no_parts
    :plus => :positive
    :minus => :minus_for_all
  }
}

pub spec fn iso_parts(before: Reading, was_after_t: Bool, options: Options) -> Reading? {
  decreases before.rest.size
  claim if result is some(after) { before.parts.is_prefix_of(after.parts) }

  has_t = not was_after_t and tokens.starts_with_letter(before.rest, 't')
  is_after_t = was_after_t or has_t
  next = try iso_part(if has_t { before.at(before.rest[1..]) } else { before }, is_after_t, options)
  if tokens.is_blank(next.rest) { next } else { iso_parts(next, is_after_t, options) }
}

pub spec fn iso_part(before: Reading, is_after_t: Bool, options: Options) -> Reading? {
  opaque

  claim if result is some(after) {
    after.rest.size < before.rest.size and before.parts.is_prefix_of(after.parts)
  }

  (numeral, rest) = try tokens.first_numeral(tokens.after_sign(before.rest), ascii_set(".,"))
  if before.parts.size > 0 and numeral.whole.size == 0 { return none }
  unit = try lettered_unit(try rest.first(), is_after_t)
  if before.parts.last() is some(last) and Int(unit) < Int(last.unit) { return none }

  var signed = try before.at(rest[1..]).signed(tokens.first_sign(before.rest))
  if signed.signs == :minus_on_first { signed.signs = :minus_on_each }
  signed.with_part(numeral, unit, options)
}

pub spec fn lettered_unit(letter: u8, is_after_t: Bool) -> Unit? {
  match letter {
    'Y' | 'y' if not is_after_t => :year
    'M' | 'm' => if is_after_t { :minute } else { :month }
    'W' | 'w' if not is_after_t => :week
    'D' | 'd' if not is_after_t => :day
    'H' | 'h' if is_after_t => :hour
    'S' | 's' if is_after_t => :second
    else => none
  }
}
