// Numbers that are printed with words read back.

part of layout

pub proof fn listing_spells(listing: Listing, time: [Term], span: Span) {
  require listing.terms.size + time.size > 0, describe(listing.terms + time, span)
  require listing.is_clear(), listing.can_end_with(time), listing.is_negative == span.is_negative()

  spec text = listing.from(0) + listing.ending(time)
  spec words = listing.words

  claim spells(text, span, words)

  spec start = grammar.first_reading(text)
  if listing.terms.size > 0 {
    item_starts_with_number(listing, 0, listing.from(1) + listing.ending(time))
  }

  number_is_not_iso(text)
  prove every options: Options { spells_with(text, span, words, options) } by {
    if listing.terms.size > 0 {
      listing_is_read_from(start, true, listing, 0, time, options)
    } else {
      clock_ends_listing(start, true, listing, time, options)
    }

    if grammar.worded(start, true, words, options) is some(end) {
      terms_add_up(end.parts, listing.terms + time, span)
    }
  }
}

// The signs that the reader has seen before an item.
spec fn Listing.signs_before(self, at: Int) -> Signs {
  if at == 0 { return :no_parts }
  if not @is_negative { return :positive }
  if at == 1 { :minus_on_first } else if @style == :clock { :minus_on_each } else { :minus_for_all }
}

// Whether a reading has got through the items before this one.
spec fn Listing.is_read_to(self, reading: Reading, at: Int) -> Bool {
  0 <= at <= @terms.size
    and are_read_from(reading.parts, @terms[..at], @is_negative)
    and reading.signs == @signs_before(at)
    and if reading.has_doubtful_word { not has_misleading_place(@terms) }
}

spec fn has_misleading_place(terms: [Term]) -> Bool {
  any at in 0..terms.size { is_misleading_place(terms, at) }
}

proof fn listing_is_read_from(
  before: Reading,
  allows_one: Bool,
  listing: Listing,
  at: Int,
  time: [Term],
  options: Options,
) {
  require 0 <= at < listing.terms.size, are_ordered(listing.terms), listing.is_clear()
  require are_ordered(listing.terms + time)
  require listing.can_end_with(time), listing.is_read_to(before, at)
  require before.rest == listing.item(at) + (listing.from(at + 1) + listing.ending(time))
  decreases listing.terms.size - at

  spec words = listing.words

  claim grammar.worded(before, allows_one, words, options) is some(end)
    and are_read_from(end.parts, listing.terms + time, listing.is_negative)

  spec later = listing.from(at + 1) + listing.ending(time)
  spec is_last = at + 1 == listing.terms.size
  spec rest = if is_last {
    in_clock(time, listing.is_negative, listing.mark())
  } else {
    listing.item(at + 1) + (listing.from(at + 2) + listing.ending(time))
  }

  if not is_last {
    prove later == listing.gap(at + 1) + rest
    next_item_is_found(listing, at + 1, listing.from(at + 2) + listing.ending(time), options)
  } else if time.size > 0 {
    prove later == " " + rest
    clock_starts_with_number(time, listing.is_negative, listing.mark())
    gap_is_skipped(" ", rest, words, options)
  }

  item_is_read(before, allows_one, listing, at, later, options)
  if grammar.worded_part(before, allows_one, words, options) is some(next) {
    if is_last and time.size == 0 {
      prove listing.terms[..at + 1] == listing.terms + time
      doubt_is_harmless(next, listing.terms, listing.is_negative)
    } else {
      spec is_separated = grammar.has_separator(next.rest, words, options)
      prove grammar.after_separator(next.rest, words, options) == rest
        and not tokens.is_blank(next.rest)
      prove grammar.worded(before, allows_one, words, options)
        == grammar.worded(next.at(rest), is_separated, words, options)
      if is_last {
        clock_ends_listing(next.at(rest), is_separated, listing, time, options)
      } else {
        listing_is_read_from(next.at(rest), is_separated, listing, at + 1, time, options)
      }
    }
  }
}

// ## Between items

spec fn starts_with_number(text: [u8]) -> Bool {
  text.size > 0
    and (text[0] is '0'..='9' or (text[0] == '-' and text.size > 1 and text[1] is '0'..='9'))
}

spec fn can_follow_word(text: [u8]) -> Bool { text.size == 0 or text[0] is '0'..='9' | ' ' | ',' }

proof fn item_starts_with_number(listing: Listing, at: Int, later: [u8]) {
  require 0 <= at < listing.terms.size

  claim starts_with_number(listing.item(at) + later)
  claim listing.has_minus(at) or (listing.item(at) + later)[0] is '0'..='9'
}

proof fn number_is_not_iso(text: [u8]) {
  require starts_with_number(text)

  claim tokens.after_spaces(text) == text and not grammar.is_iso(text)
}

proof fn next_item_is_found(listing: Listing, at: Int, later: [u8], options: Options) {
  require 0 < at < listing.terms.size

  spec rest = listing.item(at) + later
  spec text = listing.gap(at) + rest

  claim grammar.after_separator(text, listing.words, options) == rest
  claim can_follow_word(text) and not tokens.is_blank(text)

  if listing.style == :worded
      and at == listing.terms.size - 1
      and listing.words.joiner is some(joiner) {
    joiner_is_skipped(joiner, rest, listing.words, options)
  } else {
    gap_is_skipped(listing.gap(at), rest, listing.words, options)
  }
}

proof fn gap_is_skipped(gap: [u8], rest: [u8], words: Vocabulary, options: Options) {
  require gap == "" or gap == " " or gap == ", ", starts_with_number(rest)

  claim grammar.after_separator(gap + rest, words, options) == rest
    and not tokens.is_blank(gap + rest)
}

proof fn joiner_is_skipped(joiner: Str, rest: [u8], words: Vocabulary, options: Options) {
  require words.reads(joiner, :joiner), starts_with_number(rest)

  spec text = [' '] + joiner + [' '] + rest

  claim grammar.after_separator(text, words, options) == rest and not tokens.is_blank(text)

  spec later = [' '] + rest

  // The joiner isn't taken for a space or a comma, and it ends at the space after it.
  tokens.word_stands_apart(joiner, later)
  tokens.word_is_read(joiner, later)
  space_is_skipped(rest)
}

proof fn space_is_skipped(text: [u8]) {
  claim tokens.after_spaces([' '] + text) == tokens.after_spaces(text)
}

// ## One item

proof fn item_is_read(
  before: Reading,
  allows_one: Bool,
  listing: Listing,
  at: Int,
  later: [u8],
  options: Options,
) {
  require 0 <= at < listing.terms.size, are_ordered(listing.terms), listing.is_clear()
  require before.rest == listing.item(at) + later,
    can_follow_word(later),
    listing.is_read_to(before, at)

  claim grammar.worded_part(before, allows_one, listing.words, options) is some(next)
    and next.rest == later
    and listing.is_read_to(next, at + 1)

  spec term = listing.terms[at]
  spec word = listing.word(at)
  spec named = space(listing.style == :worded) + word + later
  word_has_its_meaning(listing, at, options)
  numeral_is_exact(term, 1)
  unit_word_is_read(before.at(named), listing.style == :worded, word, later, listing.words)
  prove before.rest
    == minus(listing.has_minus(at)) + term.numeral(1).written(listing.mark()) + named
  number_is_read(listing.has_minus(at), term.numeral(1), named, listing.words.marks)
  prove after_part(before.signs, tokens.first_sign(before.rest)) == listing.signs_before(at + 1)
  prove if grammar.is_doubtful(word, term.unit, listing.words) {
    not has_misleading_place(listing.terms)
  }

  if grammar.unit_word(before.at(named), listing.words, options) is some((_, after)) {
    spec next = Reading { ..after, signs: listing.signs_before(at + 1) }.with_part(
      term.numeral(1),
      term.unit,
      options,
    )
    prove grammar.worded_part(before, allows_one, listing.words, options) == next
    prove are_read_from(next.parts, listing.terms[..at + 1], listing.is_negative)
  }
}

proof fn word_has_its_meaning(listing: Listing, at: Int, options: Options) {
  require 0 <= at < listing.terms.size, listing.words.has(listing.terms[at].unit)

  claim tokens.is_word(listing.word(at))
  claim grammar.meaning(listing.word(at), listing.words, options) == :unit(listing.terms[at].unit)
  claim if grammar.is_doubtful(listing.word(at), listing.terms[at].unit, listing.words) {
    listing.terms[at].unit is :month | :minute
  }
}

proof fn number_is_read(has_minus: Bool, numeral: Numeral, later: [u8], marks: Marks) {
  require numeral.is_plain(), later.size > 0, later[0] is not '0'..='9' | '.' | ','

  spec text = minus(has_minus) + numeral.written(marks.decimal) + later
  spec unsigned = tokens.after_spaces(tokens.after_sign(text))

  claim tokens.first_sign(text) == if has_minus { :minus } else { :bare }
  claim grammar.plain_numeral(unsigned, marks) == (numeral, later)

  prove unsigned == numeral.written(marks.decimal) + later
  tokens.numeral_is_read(numeral, marks.decimal, later, grammar.points(marks))
}

proof fn unit_word_is_read(
  before: Reading,
  has_space: Bool,
  word: [u8],
  later: [u8],
  words: Vocabulary,
) {
  require before.rest == space(has_space) + word + later,
    tokens.is_word(word),
    can_follow_word(later)

  claim before.rest.size > 0 and before.rest[0] is not '0'..='9' | '.' | ',' | ':'
  claim tokens.after_spaces(before.rest) == word + later
  claim tokens.first_word(word + later) == word and tokens.after_word(word + later) == later

  tokens.word_is_read(word, later)
}

// When the longest units come first, minutes only stand where months would if they follow years,
// and months only stand where minutes would if seconds or less follow them.
proof fn doubt_is_harmless(reading: Reading, terms: [Term], is_negative: Bool) {
  require are_ordered(terms), are_read_from(reading.parts, terms, is_negative)
  require if reading.has_doubtful_word { not has_misleading_place(terms) }

  claim not grammar.has_misleading_word(reading)
}
