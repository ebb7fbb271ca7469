// How each style lays out a span's terms, for claims to use. None of this is compiled.

part proofs/iso

import ./grammar { Reading }
import ./parts { Numeral, is_duration, is_total_of }
import ./reader { Options }
import ./signs { Signs }
import ./span { Span, Unit }
import ./terms { Term, are_ordered, are_read_from, describe, numeral_is_exact, terms_add_up }
import ./tokens
import ./vocabulary { Vocabulary }

// Whether a text spells parts that make up this span, whatever options it's read with.
pub spec fn spells(text: [u8], span: Span, words: Vocabulary) -> Bool {
  every options: Options { spells_with(text, span, words, options) }
}

pub spec fn spells_with(text: [u8], span: Span, words: Vocabulary, options: Options) -> Bool {
  opaque

  grammar.parts_in(text, words, options) is some(found)
    and is_duration(found)
    and is_total_of(span, found)
}

spec fn minus(is_negative: Bool) -> List<u8> {
  if is_negative { ['-'] } else { [] }
}

// ## ISO 8601

pub spec fn in_iso(terms: [Term], is_negative: Bool) -> List<u8> {
  minus(is_negative) + ['P'] + iso_from(terms, 0)
}

pub spec fn iso_from(terms: [Term], at: Int) -> List<u8> {
  decreases terms.size - at

  if not 0 <= at < terms.size { return [] }
  mark: List<u8> = if is_time(terms, at) and not is_time(terms, at - 1) { ['T'] } else { [] }
  mark + terms[at].numeral(1).written() + [iso_letter(terms[at].unit)] + iso_from(terms, at + 1)
}

spec fn is_time(terms: [Term], at: Int) -> Bool {
  0 <= at < terms.size and terms[at].unit.count == :nanoseconds
}

spec fn iso_letter(unit: Unit) -> u8 {
  match unit {
    :year => 'Y'
    :month | :minute => 'M'
    :day => 'D'
    :hour => 'H'
    else => 'S'
  }
}

pub spec fn has_iso_units(terms: [Term]) -> Bool {
  every term in terms {
    term.unit is :year | :month | :day | :hour | :minute | :second
  }
}
