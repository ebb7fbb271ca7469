// Reads what stands between a part's sign and its unit: a number, or a word for one.

part of reader

// Only a plain number can start a clock, or be a zero with no unit.
type Amount = plain(Number) | grouped(Grouped) | word_for_one

// A number's digits without the marks between its groups, which is why it has its own copy of them.
data Grouped { whole: List<u8>, fraction: [u8] } where is_digits(whole), is_digits(fraction)

fn Amount.number(self) -> Number {
  match self {
    :plain(number) => number
    :grouped(grouped) => Number { whole: grouped.whole, fraction: grouped.fraction }
    :word_for_one => Number { whole: "1".bytes }
  }
}

// Reads the amount of the part that began at `start`.
fn Reader.read_amount(edit self, allows_one: Bool, words: Vocabulary, start: Size) -> Amount
    fails ParseError {
  proved require @scanner.text.is_boundary(start) and start <= @scanner.offset()

  spec text = @scanner.rest.bytes
  marks = words.marks
  @refuse_leading_mark(marks)
  number = read_number(edit @scanner, marks.decimal_set()) else {
    if allows_one and @eat_word(:one, words) { return :word_for_one }
    fail @error_ahead(:expected_number)
  }

  // A word for one can't start as a number does.
  prove not grammar.starts_with(text, :one, words, @options)
  prove @is_after_first_group(number, marks)
    == (marks.groups_thousands and grammar.starts_with_group(text, marks))
  if @is_after_first_group(number, marks) { return :grouped(@read_groups(number, marks, start)) }
  @refuse_stray_mark(marks, start)
  prove grammar.plain_numeral(text, marks) == (numeral_of(number), @scanner.rest.bytes)
  :plain(number)
}
