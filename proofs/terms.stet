part of terms

// The digits that are printed spell exactly the term's number.
pub proof fn numeral_is_exact(term: Term, width: Int) {
  spec numeral = term.numeral(width)

  claim numeral.is_plain()
  claim numeral.without_point() * billion
    == (term.whole * billion + term.billionths) * numeral.scale()

  padded_reads_back(term.whole, width)
  padded_reads_back(term.billionths, 9)
  if term.billionths != 0 {
    spec padded = zero_padded(term.billionths, 9)
    spec kept = numeral.fraction.size
    prove padded.size == 9
    prove numeral.fraction == padded[..kept]
    trailing_zeros(padded, kept)
    prove ten_to(kept) * ten_to(9 - kept) == billion by { cases kept }
  }
}

proof fn padded_reads_back(number: Int, width: Int) {
  require number >= 0

  spec padded = zero_padded(number, width)

  claim value_of_digits(padded, 10) == number
  claim padded.size > 0 and every digit in padded { '0' <= digit <= '9' }
}

proof fn trailing_zeros(digits: [u8], kept: Int) {
  require 0 <= kept <= digits.size, every at in kept..digits.size { digits[at] == '0' }

  claim value_of_digits(digits, 10)
    == value_of_digits(digits[..kept], 10) * ten_to(digits.size - kept)

  if kept < digits.size { trailing_zeros(digits[..digits.size - 1], kept) }
}
