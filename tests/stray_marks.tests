// People put commas and periods between parts, and either can also be a decimal point.

import timespan { DecimalMark, Marks, Options, Span, Style, english }
import ./helpers { counts_with, refusal_with }

test "a comma or a period never changes the amount, unless it's in a number" (
  span: Span,
  marks: Marks,
  options: Options,
) {
  words = english.with_marks(marks)
  text = timespan.print(span, each(Style.all), words)
  first_digit = text.bytes.find_where(byte => byte.is_digit()) else panic("every span has a number")
  for at in first_digit + 1..=text.size {
    if text[at - 1].is_digit() and text.get(at)?.is_digit() == true { continue }
    for mark in [",", "."] {
      marked = "{text[..at]}{mark}{text[at..]}"
      found = timespan.parse(marked, words, options) catch _ { continue }
      expect (marked, found) == (marked, span)
    }
  }
}

const spaces = " \t\n\r\u{85}\u{a0}\u{2009}\u{2028}\u{202f}\u{3000}"

// Its writer may have meant a fraction with no 0 before it, so the mark mustn't be dropped.
test "a later number is refused if a space and the decimal mark come right before it" (
  span: Span,
  marks: Marks,
  options: Options,
) {
  words = english.with_marks(marks)
  decimal = if marks.decimal == :point { "." } else { "," }
  text = timespan.print(span, each(Style.compact, :worded, :clock), words)
  for at in 1..text.size {
    if not text[at].is_digit() or not (text[at - 1].is_letter() or text[at - 1] == ' ') { continue }
    for space in spaces.chars {
      before = "{text[..at].trim_end()}{space}"
      expect refusal_with(words, "{before}{decimal}{text[at..]}", options)
        == (:expected_number, "{before}[{decimal}]{text[at..]}")
    }
  }
}

// Returns every number that has up to three marks between runs of one to four digits.
fn marked_numbers() -> List<Text> {
  var latest: List<Text> = ["0", "7", "07", "70", "070", "700", "7000"], all = copy latest
  for _ in 0..3 {
    latest = latest.flat_map(number => {
      ["5", "05", "050", "0050"].flat_map(run => ["{number}.{run}", "{number},{run}"])
    })

    all.extend(latest)
  }

  all
}

// Returns the nanoseconds in this many milliseconds, or none if a mark is out of place. This splits
// the whole number up, where the reader goes from left to right.
fn nanoseconds_in(number: Str, marks: Marks) -> Int? {
  decimal: Ascii = if marks.decimal == :point { '.' } else { ',' }
  separator: Ascii = if marks.decimal == :point { ',' } else { '.' }
  (whole, fraction) = number.cut(decimal)
  groups = whole.split(separator).list()
  is_well_grouped = marks.groups_thousands
    and groups[0].size <= 3
    and not whole.starts_with("0")
    and groups[1..].all(group => group.size == 3)
  if groups.size > 1 and not is_well_grouped { return none }
  millionths = try (fraction else "").pad_end(6, '0').to_int()
  (try groups.join("").to_int()) * 1_000_000 + millionths
}

test "a mark between two digits means what the table says, or the number is refused" {
  marks = Marks { decimal: each(DecimalMark.all), groups_thousands: each(false, true) }
  words = english.with_marks(marks)
  for number in marked_numbers() {
    text = "1d, {number}ms"
    if nanoseconds_in(number, marks) is some(nanoseconds) {
      expect (text, counts_with(words, text)) == (text, (0, 1, nanoseconds))
    } else if marks == Marks {} {
      expect refusal_with(words, text) is some((:ambiguous_comma | :missing_unit, _))
    } else {
      expect refusal_with(words, text) == (:bad_number, "1d, [{number}]ms")
    }
  }
}
