// The rules that users rely on, proved of the real `parse` and `print`. Nothing imports this file.

import ./grammar
import ./layout
import ./parts { is_duration, is_total_of }
import ./timespan { Options, Span, Style, Vocabulary }

// Whatever is printed reads back, in any style, with any table and with any options.
pub fn read_back(span: Span, style: Style, words: Vocabulary, options: Options) -> Span {
  claim succeeds and result == span

  text = timespan.print(span, style, words)
  prove layout.spells_with(text, span, words, options)
  prove grammar.parts_in(text, words, options) is some(parts)
    and is_duration(parts)
    and is_total_of(span, parts)
  timespan.parse(text, words, options)
}
