part of terms

// The digits that are printed spell exactly the term's number.
pub proof fn numeral_is_exact(term: Term, width: Int) {
  spec numeral = term.numeral(width)

  claim numeral.is_plain() and (term.billionths != 0 or numeral.fraction.size == 0)
  claim numeral.without_point() * billion
    == (term.whole * billion + term.billionths) * numeral.scale()

  padded_reads_back(term.whole, width)
  padded_reads_back(term.billionths, 9)
  if term.billionths != 0 {
    spec padded = zero_padded(term.billionths, 9)
    spec kept = numeral.fraction.size
    prove padded.size == 9
    trailing_zeros(padded, kept)
    prove ten_to(kept) * ten_to(9 - kept) == billion
  }
}

proof fn padded_reads_back(number: Int, width: Int) {
  require number >= 0

  spec padded = zero_padded(number, width)

  claim value_of_digits(padded, 10) == number
  claim padded.size > 0 and every digit in padded { '0' <= digit <= '9' }
}

proof fn trailing_zeros(digits: [u8], kept: Int) {
  require 0 <= kept <= digits.size, every at in kept..digits.size { digits[at] == '0' }

  claim value_of_digits(digits, 10)
    == value_of_digits(digits[..kept], 10) * ten_to(digits.size - kept)

  if kept < digits.size { trailing_zeros(digits[..digits.size - 1], kept) }
}

pub proof fn splits_describe(months: [Term], days: [Term], time: [Term], span: Span) {
  require is_split_of(months, span, :months), is_split_of(days, span, :days)
  require is_split_of(time, span, :nanoseconds)

  claim describe(months + days + time, span)

  prove every count: Count {
    billionths_of(months + days + time, count) == max(span.get(count), -span.get(count)) * billion
  } by {
    // Each of the three lists adds only to its own count.
    adds_to_one_count(months, :months, count)
    adds_to_one_count(days, :days, count)
    adds_to_one_count(time, :nanoseconds, count)
  }
}

proof fn adds_to_one_count(terms: [Term], own: Count, count: Count) {
  require every term in terms { term.unit.count == own }

  claim billionths_of(terms, count) == if count == own { total_billionths(terms) } else { 0 }
}

// Whether each part was read from the digits of the term in its place.
pub spec fn are_read_from(parts: [Part], terms: [Term], is_negative: Bool) -> Bool {
  parts.size == terms.size
    and every at in 0..terms.size { is_read_from(parts[at], terms[at], is_negative) }
}

pub spec fn is_read_from(part: Part, term: Term, is_negative: Bool) -> Bool {
  part.unit == term.unit
    and part.is_negative == is_negative
    and (part.numeral == term.numeral(1) or part.numeral == term.numeral(2))
    and (not part.is_split or term.unit.count == :days)
}

// The parts that are read from a span's terms add up to that span.
pub proof fn terms_add_up(parts: [Part], terms: [Term], span: Span) {
  require describe(terms, span), are_read_from(parts, terms, span.is_negative())

  claim is_duration(parts) and is_total_of(span, parts)

  prove every at in 0..parts.size { parts[at].is_exact() } by {
    term_adds_up(parts[at], terms[at], span.is_negative(), :months)
  }

  prove every count: Count { total(parts, count) == span.get(count) } by {
    count_adds_up(parts, terms, span.is_negative(), count)
  }
}

proof fn count_adds_up(parts: [Part], terms: [Term], is_negative: Bool, count: Count) {
  require are_read_from(parts, terms, is_negative), every term in terms { term.is_exact() }
  decreases parts.size

  claim total(parts, count) * billion
    == if is_negative { -billionths_of(terms, count) } else { billionths_of(terms, count) }

  if parts.size > 0 {
    spec last = parts.size - 1
    term_adds_up(parts[last], terms[last], is_negative, count)
    count_adds_up(parts[..last], terms[..last], is_negative, count)
  }
}

proof fn term_adds_up(part: Part, term: Term, is_negative: Bool, count: Count) {
  require is_read_from(part, term, is_negative), term.is_exact()

  spec billionths = (term.whole * billion + term.billionths) * term.unit.size

  claim part.is_exact()
  claim part.amount(count) * billion
    == if term.unit.count != count { 0 } else if is_negative { -billionths } else { billionths }

  numeral_is_exact(term, 1)
  numeral_is_exact(term, 2)
  prove billionths % billion == 0
  spec amount = billionths / billion
  prove part.numeral.without_point() * term.unit.size == amount * part.numeral.scale()
  spec magnitude = if part.is_split { amount * 86_400_000_000_000 } else { amount }
  prove part.scaled() == magnitude * part.numeral.scale()
  prove part.magnitude() == magnitude
}

pub proof fn two_digits(term: Term) {
  require term.whole < 60

  claim term.numeral(2).whole.size == 2 and term.numeral(2).whole[0] <= '5'
}
