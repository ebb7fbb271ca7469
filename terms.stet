// Splits a span into the amounts that are printed, such as 1 hour and 30.5 seconds.

part proofs/terms

import ./number { ten_to }
import ./parts { Numeral }
import ./span { Count, Span, Unit }

const billion = 1_000_000_000

// A number of one unit, without its sign.
pub data Term { unit: Unit, whole: u64, billionths: Int } where 0 <= billionths < billion

pub fn Term.zero(unit: Unit) -> Term { Term { unit, whole: 0, billionths: 0 } }

pub fn Term.is_zero(self) -> Bool { @whole == 0 and @billionths == 0 }

pub fn Term.is_one(self) -> Bool { @whole == 1 and @billionths == 0 }

// Splits one of a span's counts into a term for each of the units, which come longest first. What's
// too small for the last unit becomes its fraction.
pub fn split(span: Span, count: Count, units: [Unit]) -> List<Term> {
  proved require units.size > 0 and billion % units[units.size - 1].size == 0
  proved require every unit in units { unit.count == count }

  claim result.size == units.size and every at, term in result { term.unit == units[at] }

  // Nothing is lost or made up.
  claim total_billionths(result) == max(span.get(count), -span.get(count)) * billion

  spec magnitude = max(span.get(count), -span.get(count))
  var left = u64(i128(span.get(count)).abs()), terms = List<Term>()
  for at, unit in units {
    invariant terms.size == at and every i, term in terms { term.unit == units[i] }
    invariant total_billionths(terms) + (if at < units.size { left * billion } else { 0 })
      == magnitude * billion

    size = u64(unit.size)
    whole = left / size
    left %= size
    billionths = if at == units.size - 1 { Int(left) * (billion / unit.size) } else { 0 }
    terms.push(Term { unit, whole, billionths })
  }

  terms
}

// What some terms add up to, in billionths of their count.
pub spec fn total_billionths(terms: [Term]) -> Int {
  terms.sum(term => (term.whole * billion + term.billionths) * term.unit.size)
}

// Returns the term's number, as in 90 or 1.25, with at least `width` digits before the point.
pub fn Term.number(self, width: u8 = 1) -> Text {
  claim result == @numeral(width).written()

  whole = @whole.zero_pad(width)
  if @billionths == 0 { return whole }
  "{whole}.{@billionths.zero_pad(9).trim_end_chars("0")}"
}

pub spec fn Term.numeral(self, width: Int) -> Numeral {
  opaque

  fraction = if @billionths == 0 { [] } else { zero_padded(@billionths, 9).trim_end_chars("0") }
  Numeral { whole: zero_padded(@whole, width), fraction }
}
