// Jumbled and very long texts, and what has to hold of them whatever they mean.

import timespan { Marks, Options, Style, english }
import unicode
import ./helpers { ignoring_capitals, outcome, refused }

// Random text seldom gets past its first character, so this is made from pieces of real durations.
const pieces: List<Text> = "0|1|05|30|9223372036854775808|.|.5|,|:|-|−|+| |\u{a0}|P|T|Y|M|D|H|S|y|mo|w|d|h|m|s|µs|and|an|000|日".split(
  '|'
).map(piece => copy piece)

test "a jumble is refused at a real place, or is read as a span that prints" (
  picks: List<u8>,
  marks: Marks,
  options: Options,
) {
  words = english.with_marks(marks)
  text = picks.map(pick => pieces[Int(pick) % pieces.size]).join("")
  span = timespan.parse(text, words, options) catch e {
    place = text.slice(e.start, e.end) else panic("the place isn't in the text")
    expect not place.is_empty() or e.start == text.size
    return
  }

  expect timespan.parse(timespan.print(span, each(Style.all), words), words) == span
}

test "every text of up to three pieces keeps its counts apart" {
  options = Options { clock_start: :hours, splits_days: true }
  for a in pieces {
    for b in pieces {
      for c in pieces {
        used = [a, b, c]
        span = timespan.parse(used.join(""), english, options) catch _ { continue }
        if span.months != 0 {
          expect used.any(piece => ["y", "Y", "mo", "m", "M"].has(piece))
        }

        if span.days != 0 { expect used.any(piece => ["w", "d", "D"].has(piece)) }
      }
    }
  }
}

// With English words, it can't matter whether a system has put the text in upper case.
test "if capitals are ignored, a short jumble is read or refused as it is in lower case" {
  lower = Set.of(pieces.map(piece => piece.lower_ascii())).keys()
  pairs = lower.flat_map(a => lower.map(b => a + b))
  first = each("1", "an ", "P1", "1y6")
  for pair in pairs {
    for last in lower {
      text = first + pair + last
      capitals = unicode.upper(text)
      expect (text, outcome(capitals, english, ignoring_capitals)) == (text, outcome(text))
    }
  }
}

test "a number, a word or a gap may be of any length" {
  zeros = "0".repeat(1_000_000)
  expect outcome("{zeros}1.5{zeros}{" ".repeat(1_000_000)}years") == :accepted(18, 0, 0)
  expect outcome("1.5{zeros}1h") == refused(:inexact_fraction(:nanoseconds), 0, 1_000_005)
  expect outcome("1{zeros}h") == refused(:overflow, 0, 1_000_002)
  expect outcome("1{"é".repeat(100_000)}") == refused(:unknown_unit, 1, 200_001)
  expect outcome("1{"É".repeat(100_000)}", english, ignoring_capitals)
    == refused(:unknown_unit, 1, 200_001)
}
