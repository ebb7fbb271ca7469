// How each style lays out a span's terms, for claims to use. None of this is compiled.

part proofs/clock, proofs/iso, proofs/worded

import ./grammar { Reading }
import ./marks { DecimalMark, Marks }
import ./parts { Numeral, Part, has_unit, is_duration, is_total_of }
import ./plurals { form_for }
import ./printer { Style }
import ./reader { Options }
import ./signs { Signs, after_part }
import ./span { Span, Unit }
import ./terms {
  Term, are_ordered, are_read_from, describe, numeral_is_exact, terms_add_up, two_digits,
}
import ./tokens
import ./vocabulary { Vocabulary }

// Whether a text spells parts that make up this span, whatever options it's read with.
pub spec fn spells(text: [u8], span: Span, words: Vocabulary) -> Bool {
  every options: Options { spells_with(text, span, words, options) }
}

pub spec fn spells_with(text: [u8], span: Span, words: Vocabulary, options: Options) -> Bool {
  opaque

  grammar.parts_in(text, words, options) is some(found)
    and is_duration(found)
    and is_total_of(span, found)
}

spec fn minus(is_negative: Bool) -> List<u8> {
  if is_negative { ['-'] } else { [] }
}

// ## Numbers with words

pub spec data Listing { terms: List<Term>, is_negative: Bool, style: Style, words: Vocabulary }

pub spec fn Listing.from(self, at: Int) -> List<u8> {
  decreases @terms.size - at

  if 0 <= at < @terms.size { @gap(at) + @item(at) + @from(at + 1) } else { [] }
}

pub spec fn Listing.gap(self, at: Int) -> List<u8> {
  if at == 0 { return [] }
  match @style {
    :worded if at == @terms.size - 1 and @words.joiner is some(joiner) => " " + joiner + " "
    :worded => ", "
    :clock => " "
    else => ""
  }
}

pub spec fn Listing.item(self, at: Int) -> List<u8> {
  require 0 <= at < @terms.size

  minus(@has_minus(at))
    + @terms[at].numeral(1).written(@mark())
    + space(@style == :worded)
    + @word(at)
}

spec fn Listing.mark(self) -> DecimalMark { @words.marks.decimal }

spec fn Listing.has_minus(self, at: Int) -> Bool { @is_negative and (at == 0 or @style == :clock) }

spec fn space(is_wanted: Bool) -> List<u8> {
  if is_wanted { [' '] } else { [] }
}

pub spec fn Listing.word(self, at: Int) -> List<u8> {
  require 0 <= at < @terms.size

  term = @terms[at]
  if not @words.has(term.unit) { return [] }
  row = @words.row(term.unit)
  if @style == :worded { row.in_form(form_for(term, @words.plural_rule)) } else { row.short }
}

// Whether the table has every unit, and no doubtful word stands where it would be refused.
pub spec fn Listing.is_clear(self) -> Bool {
  (every term in @terms { @words.has(term.unit) }) and every at in 0..@terms.size {
    not (is_misleading_place(@terms, at)
      and grammar.is_doubtful(@word(at), @terms[at].unit, @words))
  }
}

// Whether this term is minutes right after years, or months right before seconds or less.
spec fn is_misleading_place(terms: [Term], at: Int) -> Bool {
  0 <= at < terms.size and match terms[at].unit {
    :minute => at > 0 and terms[at - 1].unit == :year
    :month => at + 1 < terms.size and Int(terms[at + 1].unit) > Int(Unit.minute)
    else => false
  }
}

// ## A clock

// What follows the months and days. There's no clock if there are no terms for the time.
pub spec fn Listing.ending(self, time: [Term]) -> List<u8> {
  if time.size == 0 {
    []
  } else {
    space(@terms.size > 0) + in_clock(time, @is_negative, @mark())
  }
}

spec fn in_clock(time: [Term], is_negative: Bool, mark: DecimalMark) -> List<u8> {
  [hours, minutes, seconds] = time else return []
  minus(is_negative) + hours.numeral(1).written(mark) + field(minutes, mark) + field(seconds, mark)
}

spec fn field(term: Term, mark: DecimalMark) -> List<u8> { [':'] + term.numeral(2).written(mark) }

spec fn Listing.can_end_with(self, time: [Term]) -> Bool {
  time.size == 0 or (@style == :clock and is_clock(time))
}

spec fn is_clock(time: [Term]) -> Bool {
  time is [hours, minutes, seconds]
    and hours.unit == :hour
    and minutes.unit == :minute
    and seconds.unit == :second
    and hours.billionths == 0
    and minutes.billionths == 0
    and minutes.whole < 60
    and seconds.whole < 60
}

// ## ISO 8601

pub spec fn in_iso(terms: [Term], is_negative: Bool) -> List<u8> {
  minus(is_negative) + ['P'] + iso_from(terms, 0)
}

pub spec fn iso_from(terms: [Term], at: Int) -> List<u8> {
  decreases terms.size - at

  if not 0 <= at < terms.size { return [] }
  mark: List<u8> = if is_time(terms, at) and not is_time(terms, at - 1) { ['T'] } else { [] }
  mark
    + terms[at].numeral(1).written(:point)
    + [iso_letter(terms[at].unit)]
    + iso_from(terms, at + 1)
}

spec fn is_time(terms: [Term], at: Int) -> Bool {
  0 <= at < terms.size and terms[at].unit.count == :nanoseconds
}

spec fn iso_letter(unit: Unit) -> u8 {
  match unit {
    :year => 'Y'
    :month | :minute => 'M'
    :day => 'D'
    :hour => 'H'
    else => 'S'
  }
}

pub spec fn has_iso_units(terms: [Term]) -> Bool {
  every term in terms {
    term.unit is :year | :month | :day | :hour | :minute | :second
  }
}
