// What's printed in ISO 8601 reads back.

part of layout

pub proof fn iso_spells(terms: [Term], span: Span, words: Vocabulary) {
  require terms.size > 0, describe(terms, span), has_iso_units(terms)

  spec is_negative = span.is_negative()
  spec text = in_iso(terms, is_negative)

  claim spells(text, span, words)

  spec start = Reading {
    rest: iso_from(terms, 0),
    parts: [],
    signs: if is_negative { :minus_for_all } else { :no_parts },
    has_doubtful_word: false,
  }

  prove tokens.after_spaces(text) == text
  numeral_is_exact(terms[0], 1)
  prove tokens.after_sign(text) == ['P'] + start.rest
  prove every options: Options { spells_with(text, span, words, options) } by {
    iso_is_not_one(text, start.rest, words, options)
    iso_is_read_from(start, terms, 0, is_negative, options)
    if grammar.iso_parts(start, false, options) is some(end) {
      terms_add_up(end.parts, terms, span)
    }
  }
}

// A table may have P or PT as a word for one, but a digit follows them here.
proof fn iso_is_not_one(text: [u8], rest: [u8], words: Vocabulary, options: Options) {
  require tokens.after_sign(text) == ['P'] + rest
  require rest is ['0'..='9', ..] or rest is ['T', '0'..='9', ..]

  claim not grammar.starts_with_one(text, words, options)

  spec size = if rest[0] == 'T' { 1 } else { 0 }
  tokens.word_is_read(['P'] + rest[..size], rest[size..])
}

proof fn iso_is_read_from(
  before: Reading,
  terms: [Term],
  at: Int,
  is_negative: Bool,
  options: Options,
) {
  require 0 <= at < terms.size, are_ordered(terms), has_iso_units(terms)
  require before.rest == iso_from(terms, at), are_read_from(before.parts, terms[..at], is_negative)
  require if is_negative {
    before.signs == :minus_for_all
  } else {
    before.signs is :no_parts | :positive
  }

  decreases terms.size - at

  claim grammar.iso_parts(before, is_time(terms, at - 1), options) is some(end)
    and are_read_from(end.parts, terms, is_negative)

  spec term = terms[at]
  spec later = iso_from(terms, at + 1)
  spec marked = before.at(term.numeral(1).written(:point) + [iso_letter(term.unit)] + later)
  spec signed = Reading {
    ..before,
    rest: later,
    signs: if is_negative { :minus_for_all } else { :positive },
  }

  spec next = signed.with_part(term.numeral(1), term.unit, options)

  iso_part_is_read(marked, term.numeral(1), term.unit, later, options)
  prove before.rest
    == if is_time(terms, at) and not is_time(terms, at - 1) {
      ['T'] + marked.rest
    } else {
      marked.rest
    }

  prove '0' <= marked.rest[0] <= '9'

  if at + 1 < terms.size {
    numeral_is_exact(terms[at + 1], 1)
    prove later.size > 0 and (later[0] == 'T' or '0' <= later[0] <= '9')
    prove not tokens.is_blank(later)
    iso_is_read_from(next, terms, at + 1, is_negative, options)
  }
}

proof fn iso_part_is_read(
  before: Reading,
  numeral: Numeral,
  unit: Unit,
  later: [u8],
  options: Options,
) {
  require numeral.is_plain(), unit is :year | :month | :day | :hour | :minute | :second
  require before.rest == numeral.written(:point) + [iso_letter(unit)] + later
  require if before.parts.last() is some(last) { Int(last.unit) < Int(unit) }
  require before.signs is :no_parts | :positive | :minus_for_all

  spec signs = if before.signs.is_negative { Signs.minus_for_all } else { Signs.positive }

  claim grammar.iso_part(before, unit.count == :nanoseconds, options)
    == Reading { ..before, rest: later, signs }.with_part(numeral, unit, options)

  tokens.numeral_is_read(numeral, :point, [iso_letter(unit)] + later, ascii_set(".,"))
}
