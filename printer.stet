// Prints a span in each style. The reader has to take all of these without any options.

import ./span { Count, Span, Unit }
import ./terms { Term, split }
import ./vocabulary { Vocabulary }

pub type Style = compact | worded

pub fn print(span: Span, style: Style, words: Vocabulary) -> Text {
  match style {
    :compact => compact(span, words)
    :worded => worded(span, words)
  }
}

fn compact(span: Span, words: Vocabulary) -> Text {
  sign(span) + terms_in(span, words).map(term => abbreviated(term, words)).join("")
}

fn worded(span: Span, words: Vocabulary) -> Text {
  terms = terms_in(span, words)
  var text: Text = sign(span)
  for at, term in terms {
    if at > 0 {
      text += if at == terms.size - 1 and words.joiner is some(joiner) {
        " {joiner} "
      } else {
        ", "
      }
    }

    text += spelled_out(term, words)
  }

  text
}

fn sign(span: Span) -> Str {
  if span.is_negative() { "-" } else { "" }
}

fn abbreviated(term: Term, words: Vocabulary) -> Text {
  proved require words.has(term.unit)

  term.number() + words.row(term.unit).short
}

fn spelled_out(term: Term, words: Vocabulary) -> Text {
  proved require words.has(term.unit)

  number = term.number()
  row = words.row(term.unit)
  "{number} {if number == "1" { row.singular } else { row.plural }}"
}

// Splits a span among the table's units, and leaves out those that it has none of.
fn terms_in(span: Span, words: Vocabulary) -> List<Term> {
  claim every term in result { words.has(term.unit) }

  if span == Span.zero() { return [Term { unit: :second, whole: 0, billionths: 0 }] }
  var terms = List<Term>()
  for count in Count.all { terms.append(split(span, count, words.units_of(count))) }
  terms.filter(term => not term.is_zero())
}
