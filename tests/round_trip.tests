import timespan { ClockStart, Options, Span, Style, Unit, UnitWords, Vocabulary, english }
import ./helpers { german, hour, japanese, minute, second }

fn expect_reads_back(span: Span, words: Vocabulary, options: Options = Options {}) {
  for style in Style.all {
    expect timespan.parse(timespan.print(span, style, words), words, options) == span
  }
}

test "any span reads back, whatever the options" (span: Span, options: Options) {
  for words in [english, german(), japanese()] { expect_reads_back(span, words, options) }
}

// Generated counts are seldom round, so this one makes spans that have only a few of the units.
test "every choice of units reads back" {
  for choice in 0..1 << Unit.all.size {
    var totals = [0; 3]
    for at, unit in Unit.all {
      if ((choice >> at) & 1) == 1 { totals[Int(unit.count)] += unit.size }
    }

    for sign in [1, -1] {
      expect_reads_back(Span(sign * totals[0], sign * totals[1], sign * totals[2]), english)
    }
  }
}

test "the largest spans read back" {
  end = each(Int.min_value(), Int.max_value())
  for words in [english, german(), japanese()] { expect_reads_back(Span(end, end, end), words) }
}

test "a span reads back with any of the units left out" (span: Span, left_out: Set<Unit>) {
  rows = timespan.english_rows().filter(row => {
    row.unit is :month | :day | :second or not left_out.has(row.unit)
  })

  expect_reads_back(span, Vocabulary(rows))
}

test "a span reads back with any word that a table accepts" (span: Span, unit: Unit, word: Text) {
  var rows = timespan.english_rows(), joiners: List<Text> = ["and"]
  if each(true, false) {
    rows[Int(unit)] = UnitWords { unit, short: word, singular: word, plural: word }
  } else {
    joiners = [word]
  }

  words = Vocabulary(rows, joiners) catch _ { return }
  expect_reads_back(span, words)
}
