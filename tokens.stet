// Finds the spaces, sign, number or word at the start of a text, for claims to use. None of this is
// compiled. A claim sees a text as its bytes.

import ./marks { DecimalMark }
import ./parts { Numeral }
import ./signs { Sign }
import ./vocabulary { is_word_char }

pub spec fn first_char(text: [u8]) -> Char? {
  if text.size > 0 and utf8_whole(text, 0) { Char.of(u32(utf8_point(text, 0))) } else { none }
}

pub spec fn after_char(text: [u8]) -> [u8] {
  if first_char(text) is none { text } else { text[utf8_width(text[0])..] }
}

pub spec fn after_spaces(text: [u8]) -> [u8] {
  decreases text.size
  claim result.size <= text.size

  if first_char(text) is some(char) and char.is_space() {
    after_spaces(after_char(text))
  } else {
    text
  }
}

pub spec fn is_blank(text: [u8]) -> Bool { after_spaces(text).size == 0 }

pub spec fn after_word(text: [u8]) -> [u8] {
  decreases text.size
  claim result.size <= text.size

  if first_char(text) is some(char) and is_word_char(char) {
    after_word(after_char(text))
  } else {
    text
  }
}

// This is empty if the text doesn't start with a word.
pub spec fn first_word(text: [u8]) -> [u8] { text[..text.size - after_word(text).size] }

pub spec fn is_word(text: [u8]) -> Bool { text.size > 0 and after_word(text).size == 0 }

pub spec fn starts_with_byte(text: [u8], byte: u8) -> Bool { text.size > 0 and text[0] == byte }

// Whether the text starts with a lower-case ASCII letter, or its capital.
pub spec fn starts_with_letter(text: [u8], letter: u8) -> Bool {
  text.size > 0 and text[0].lower_ascii() == letter
}

pub spec fn first_sign(text: [u8]) -> Sign {
  if starts_with_byte(text, '+') { return :plus }
  if starts_with_byte(text, '-') or text.starts_with("\u{2212}") { :minus } else { :bare }
}

pub spec fn after_sign(text: [u8]) -> [u8] {
  if first_sign(text) == :bare { text } else if text[0] < 128 { text[1..] } else { text[3..] }
}

pub spec fn first_digits(text: [u8]) -> [u8] { text[..text.skip(0, ascii_set("0123456789"))] }

// Whether the text starts with one of the marks, and then a digit.
pub spec fn starts_with_mark(text: [u8], marks: AsciiSet) -> Bool {
  text.size >= 2 and marks.has(text[0]) and '0' <= text[1] <= '9'
}

// Returns the number that a text starts with, and what follows it. A point is only part of a number
// if there's a digit after it.
pub spec fn first_numeral(text: [u8], points: AsciiSet) -> (Numeral, [u8])? {
  claim if result is some((_, rest)) { rest.size < text.size }

  whole = first_digits(text)
  rest = text[whole.size..]
  if starts_with_mark(rest, points) {
    fraction = first_digits(rest[1..])
    return (Numeral { whole, fraction }, rest[1 + fraction.size..])
  }

  if whole.size == 0 { none } else { (Numeral { whole, fraction: [] }, rest) }
}

// ## Lemmas

pub proof fn word_chars_make_a_word(text: [u8]) {
  require is_utf8(text)
  require every point in utf8_chars(text) {
    u32.of(point) is some(code) and Char.of(code) is some(char) and is_word_char(char)
  }

  decreases text.size

  claim after_word(text).size == 0

  if text.size > 0 { word_chars_make_a_word(after_char(text)) }
}

pub proof fn numeral_is_read(numeral: Numeral, mark: DecimalMark, later: [u8], points: AsciiSet) {
  require numeral.is_plain(), points.has(mark.byte)
  require later.size == 0 or not ('0' <= later[0] <= '9' or points.has(later[0]))

  claim first_numeral(numeral.written(mark) + later, points) == (numeral, later)

  if numeral.fraction.size > 0 {
    spec rest = [mark.byte] + numeral.fraction + later
    prove numeral.written(mark) + later == numeral.whole + rest
    digits_are_read(numeral.whole, rest)
    digits_are_read(numeral.fraction, later)
  }
}

proof fn digits_are_read(digits: [u8], later: [u8]) {
  require every digit in digits { '0' <= digit <= '9' }
  require later.size == 0 or not '0' <= later[0] <= '9'

  claim first_digits(digits + later) == digits
}

// A word ends where a digit, a space or a comma follows it.
pub proof fn word_is_read(word: [u8], later: [u8]) {
  require after_word(word).size == 0
  require later.size == 0 or later[0] is '0'..='9' | ' ' | ','
  decreases word.size

  claim after_word(word + later) == later and first_word(word + later) == word

  if word.size > 0 { word_is_read(after_char(word), later) }
}

// Nothing else in a duration can start as a word does.
pub proof fn word_stands_apart(word: [u8], later: [u8]) {
  require is_word(word)

  claim after_spaces(word + later) == word + later
  claim word[0] is not '0'..='9' | '.' | ',' | ':'
}
