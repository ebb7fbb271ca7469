// Splits a span into the amounts that are printed, such as 1 hour and 30.5 seconds.

part proofs/terms

import ./marks { DecimalMark }
import ./number { ten_to }
import ./parts { Numeral, Part, is_duration, is_total_of, total }
import ./span { Count, Span, Unit }

const billion = 1_000_000_000

// A number of one unit, without its sign.
pub data Term { unit: Unit, whole: u64, billionths: Int } where 0 <= billionths < billion

pub fn Term.zero(unit: Unit) -> Term { Term { unit, whole: 0, billionths: 0 } }

pub fn Term.is_zero(self) -> Bool { @whole == 0 and @billionths == 0 }

pub fn Term.is_one(self) -> Bool { @whole == 1 and @billionths == 0 }

// Splits one of a span's counts into a term for each of the units, which come longest first. What's
// too small for the last unit becomes its fraction.
pub fn split(span: Span, count: Count, units: [Unit]) -> List<Term> {
  proved require units.size > 0 and billion % units[units.size - 1].size == 0
  proved require every unit in units { unit.count == count }
  proved require every at in 1..units.size { Int(units[at - 1]) < Int(units[at]) }

  claim result.size == units.size and every at, term in result { term.unit == units[at] }

  // Nothing is lost or made up.
  claim total_billionths(result) == max(span.get(count), -span.get(count)) * billion
  claim is_split_of(result, span, count)
  claim every at, term in result { term.billionths == 0 or at == units.size - 1 }
  claim every at in 1..units.size { result[at].whole * units[at].size < units[at - 1].size }

  spec magnitude = max(span.get(count), -span.get(count))
  var left = u64(i128(span.get(count)).abs()), terms = List<Term>()
  for at, unit in units {
    invariant terms.size == at and every i, term in terms { term.unit == units[i] }
    invariant total_billionths(terms) + (if at < units.size { left * billion } else { 0 })
      == magnitude * billion
    invariant every i, term in terms {
      term.is_exact() and (term.billionths == 0 or i == units.size - 1)
    }

    invariant every i in 1..at { terms[i].whole * units[i].size < units[i - 1].size }
    invariant at == 0 or left < units[at - 1].size

    size = u64(unit.size)
    whole = left / size
    left %= size
    billionths = if at == units.size - 1 { Int(left) * (billion / unit.size) } else { 0 }
    terms.push(Term { unit, whole, billionths })
  }

  terms
}

// Splits a count as `split` does, and leaves out the units that it has none of.
pub fn split_without_zeros(span: Span, count: Count, units: [Unit]) -> List<Term> {
  proved require units.size > 0 and billion % units[units.size - 1].size == 0
  proved require every unit in units { unit.count == count }
  proved require every at in 1..units.size { Int(units[at - 1]) < Int(units[at]) }

  claim is_split_of(result, span, count) and every term in result { units.has(term.unit) }

  var terms = split(span, count, units)
  terms.retain(term => not term.is_zero())
  terms
}

// Whether the term is a whole number of its count. Only exact time is printed with a fraction.
pub spec fn Term.is_exact(self) -> Bool {
  @billionths == 0 or (@unit.count == :nanoseconds and @billionths * @unit.size % billion == 0)
}

// Whether the longest unit comes first, and none is repeated.
pub spec fn are_ordered(terms: [Term]) -> Bool {
  every j in 0..terms.size {
    every i in 0..j { Int(terms[i].unit) < Int(terms[j].unit) }
  }
}

// Whether some terms give one of a span's counts exactly, without its sign.
pub spec fn is_split_of(terms: [Term], span: Span, count: Count) -> Bool {
  are_ordered(terms)
    and (every term in terms { term.unit.count == count and term.is_exact() })
    and total_billionths(terms) == max(span.get(count), -span.get(count)) * billion
}

// Whether some terms give all three of a span's counts exactly, without their sign.
pub spec fn describe(terms: [Term], span: Span) -> Bool {
  are_ordered(terms) and (every term in terms { term.is_exact() }) and every count: Count {
    billionths_of(terms, count) == max(span.get(count), -span.get(count)) * billion
  }
}

pub spec fn billionths_of(terms: [Term], count: Count) -> Int {
  terms.sum(term => if term.unit.count == count {
    (term.whole * billion + term.billionths) * term.unit.size
  } else {
    0
  })
}

// What some terms add up to, in billionths of their count.
pub spec fn total_billionths(terms: [Term]) -> Int {
  terms.sum(term => (term.whole * billion + term.billionths) * term.unit.size)
}

// Returns the term's number, as in 90 or 1.25, with at least `width` digits before the point.
pub fn Term.number(self, mark: DecimalMark, width: u8 = 1) -> Text {
  claim result == @numeral(width).written(mark)

  whole = @whole.zero_pad(width)
  if @billionths == 0 { return whole }
  "{whole}{Char(mark.byte)}{@billionths.zero_pad(9).trim_end_chars("0")}"
}

pub spec fn Term.numeral(self, width: Int) -> Numeral {
  opaque

  fraction = if @billionths == 0 { [] } else { zero_padded(@billionths, 9).trim_end_chars("0") }
  Numeral { whole: zero_padded(@whole, width), fraction }
}
