// Prints a span in each style. The reader has to take all of these without any options.

import ./layout { Listing }
import ./plurals { form_for }
import ./span { Span, Unit }
import ./terms { Term, describe, split, split_without_zeros, splits_describe }
import ./vocabulary { Vocabulary }

pub type Style = compact | worded | clock | iso

pub fn print(span: Span, style: Style, words: Vocabulary) -> Text {
  claim layout.spells(result, span, words)

  match style {
    :compact | :worded => in_words(span, style, words)
    :clock => clock(span, words)
    :iso => iso(span)
  }
}

fn in_words(span: Span, style: Style, words: Vocabulary) -> Text {
  proved require style is :compact | :worded

  claim layout.spells(result, span, words)

  terms = terms_in(span, style, words)
  spec listing = Listing { terms, is_negative: span.is_negative(), style, words }
  proof layout.listing_spells(listing, [], span)
  listed(terms, span, style, words)
}

// Writes each term with its word. A clock needs a sign of its own, so in that style every part gets
// one.
fn listed(terms: [Term], span: Span, style: Style, words: Vocabulary) -> Text {
  proved require every term in terms { words.has(term.unit) }

  spec listing = Listing { terms, is_negative: span.is_negative(), style, words }

  claim result == listing.from(0)

  var text = ""
  for at, term in terms {
    invariant text + listing.from(at) == listing.from(0)

    spec before = text
    if at > 0 { text += gap(style, at == terms.size - 1, words) }
    prove text == before + listing.gap(at)
    if at == 0 or style == :clock { text += sign(span) }
    text += with_word(term, style, words)
    prove text == before + listing.gap(at) + listing.item(at)
  }

  text
}

fn gap(style: Style, is_last: Bool, words: Vocabulary) -> Text {
  match style {
    :worded if is_last and words.joiner is some(joiner) => " {joiner} "
    :worded => ", "
    :clock => " "
    :compact | :iso => ""
  }
}

// The clock always has three fields.
fn clock(span: Span, words: Vocabulary) -> Text {
  claim layout.spells(result, span, words)

  months = split_without_zeros(span, :months, words.units_of(:months))
  days = split_without_zeros(span, :days, words.units_of(:days))
  spec calendar = (months, days)
  terms = months + days
  spec listing = Listing { terms, is_negative: span.is_negative(), style: :clock, words }
  var text = listed(terms, span, :clock, words)
  if span.nanoseconds == 0 and not terms.is_empty() {
    proof splits_describe(calendar.0, calendar.1, [], span)
    proof layout.listing_spells(listing, [], span)
    return text
  }

  time = split(span, :nanoseconds, [:hour, :minute, :second])
  [hours, minutes, seconds] = time else never
  if not terms.is_empty() { text += " " }
  mark = words.marks.decimal
  text += "{sign(span)}{hours.number(mark)}:{minutes.number(mark, 2)}:{seconds.number(mark, 2)}"

  // The months, the days and the clock's fields make up the span, so the text spells it.
  proof splits_describe(calendar.0, calendar.1, time, span)
  proof layout.listing_spells(listing, time, span)
  text
}

fn iso(span: Span) -> Text {
  claim every words: Vocabulary { layout.spells(result, span, words) }

  terms = iso_terms(span)
  var text = "{sign(span)}P", has_t = false
  for at, term in terms {
    invariant text + layout.iso_from(terms, at) == layout.in_iso(terms, span.is_negative())
    invariant has_t == (at > 0 and terms[at - 1].unit.count == :nanoseconds)

    if term.unit.count == :nanoseconds and not has_t {
      text += "T"
      has_t = true
    }

    text += term.number(:point) + iso_letter(term.unit)
  }

  prove every words: Vocabulary { layout.spells(text, span, words) } by {
    layout.iso_spells(terms, span, words)
  }

  text
}

// Weeks are left out, since ISO 8601-1 doesn't let them stand beside other units.
fn iso_terms(span: Span) -> List<Term> {
  claim result.size > 0 and describe(result, span) and layout.has_iso_units(result)

  if span == Span.zero() { return [Term.zero(:second)] }
  months = split_without_zeros(span, :months, [:year, :month])
  days = split_without_zeros(span, :days, [:day])
  time = split_without_zeros(span, :nanoseconds, [:hour, :minute, :second])
  proof splits_describe(months, days, time, span)
  months + days + time
}

table iso_letter(unit: Unit) -> Str {
  :year             => "Y"
  :month or :minute => "M"
  :day              => "D"
  :hour             => "H"
  else              => "S"
}

fn sign(span: Span) -> Str {
  if span.is_negative() { "-" } else { "" }
}

fn with_word(term: Term, style: Style, words: Vocabulary) -> Text {
  proved require words.has(term.unit)

  number = term.number(words.marks.decimal)
  "{number}{if style == :worded { " " } else { "" }}{word_for(term, style, words)}"
}

fn word_for(term: Term, style: Style, words: Vocabulary) -> Str {
  proved require words.has(term.unit)

  claim words.reads(result, :unit(term.unit))

  row = words.row(term.unit)
  if style == :worded { row.in_form(form_for(term, words.plural_rule)) } else { row.short }
}

// Splits a span among the table's units, and leaves out those that it has none of, unless zero days
// are needed.
fn terms_in(span: Span, style: Style, words: Vocabulary) -> List<Term> {
  claim every term in result { words.has(term.unit) }
  claim result.size > 0 and describe(result, span)
  claim Listing { terms: result, is_negative: span.is_negative(), style, words }.is_clear()

  if span == Span.zero() { return [Term.zero(:second)] }
  months = split_without_zeros(span, :months, words.units_of(:months))
  days = split_without_zeros(span, :days, words.units_of(:days))
  time = split_without_zeros(span, :nanoseconds, words.units_of(:nanoseconds))
  proof splits_describe(months, days, time, span)
  var terms = months + days + time
  if days.is_empty()
      and months.last() is some(before)
      and time.first() is some(after)
      and needs_zero_days(before, after, style, words) {
    terms.insert(months.size, Term.zero(:day))
  }

  terms
}

// Whether the reader would doubt one of two terms if nothing stood between them. It refuses 1y6m,
// and 5m30s if m is months, so those are printed as 1y0d6m and 5m0d30s.
fn needs_zero_days(before: Term, after: Term, style: Style, words: Vocabulary) -> Bool {
  proved require words.has(before.unit) and words.has(after.unit)

  suspect = match before.unit {
    :year if after.unit == :minute => after
    :month if after.unit.is_seconds_or_shorter() => before
    else => return false
  }

  words.is_doubtful(word_for(suspect, style, words), suspect.unit)
}
