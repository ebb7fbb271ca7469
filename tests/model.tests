// Compares the reader with a plain model, which works on the parts that a text was made from.

import big { Integer, Nat }
import timespan { Options, Style, english }

table Word     | spelling: Str | count: Int | size: Int {
  years        | "years"       | 0          | 12
  months       | "mo"          | 0          | 1
  weeks        | "w"           | 1          | 7
  days         | "Days"        | 1          | 1
  hours        | "h"           | 2          | 3_600_000_000_000
  minutes      | "min"         | 2          | 60_000_000_000
  seconds      | "s"           | 2          | 1_000_000_000
  milliseconds | "ms"          | 2          | 1_000_000
  microseconds | "µs"          | 2          | 1_000
  nanoseconds  | "ns"          | 2          | 1
}

table Gap | spelling: Str {
  nothing | ""
  space   | " "
  comma   | ", "
  joiner  | " and "
}

type Places = Int where 0 <= it <= 12

// Its number is digits / 10^places.
data Part { gap: Gap, digits: u64, places: Places, word: Word }

fn Part.written(self) -> Text {
  padded = @digits.zero_pad(@places + 1)
  point = padded.size - @places
  number = if @places == 0 { padded } else { "{padded[..point]}.{padded[point..]}" }
  number + @word.spelling
}

// Returns the part's amount, or none if that isn't a whole number.
fn Part.amount(self) -> Integer? {
  scaled = Nat.from_u64(@digits).mul(Nat.from_u64(u64(@word.size)))
  division = scaled.div_rem(Nat.from_u64(10).pow(@places)) else panic("a power of ten isn't 0")
  if division.remainder.is_zero() { division.quotient.to_integer() } else { none }
}

test "the reader agrees with the model" (first: Part, others: List<Part>, is_negative: Bool) {
  var text = "", seen = Set<Word>(), totals = List.filled(3, Integer.from_int(0))
  for at, part in [first] + others {
    if at > 0 { text += part.gap.spelling }
    start = text.size
    if at == 0 and is_negative { text += "-" }
    text += part.written()

    fault = match part.amount() {
      _ if seen.has(part.word) => "repeated"
      // A number can be both inexact and too large, and then its size is blamed.
      none => if part.digits / u64(Int(10).pow(part.places)) > 1 << 63 {
        "overflow"
      } else {
        "inexact"
      }
      some(amount) => {
        edit total = totals[part.word.count]
        total = if is_negative { total.sub(amount) } else { total.add(amount) }
        if total.to_int() is none { "overflow" } else { "" }
      }
    }

    if fault != "" {
      expect outcome(text) == "{fault} at {start}..{text.size}"
      return
    }

    seen.add(part.word)
    expect outcome(text) == "{totals[0]} {totals[1]} {totals[2]}"
  }
}

fn outcome(text: Str) -> Text {
  span = timespan.parse(text, english) catch e {
    fault = match e.problem {
      :repeated_unit(_) => "repeated"
      :inexact_fraction(_) => "inexact"
      :overflow => "overflow"
      else => "{e.problem}"
    }

    return "{fault} at {e.start}..{e.end}"
  }

  "{span.months} {span.days} {span.nanoseconds}"
}

// Random text seldom gets past its first character, so this is made from pieces of real durations.
const pieces: List<Text> = "0|1|05|30|9223372036854775808|.|.5|,|:|-|−|+| |\u{a0}|P|T|Y|M|D|H|S|y|mo|w|d|h|m|s|µs|and|日".split(
  '|'
).map(piece => copy piece)

test "a jumble is refused at a real place, or is read as a span that prints" (
  picks: List<u8>,
  options: Options,
) {
  text = picks.map(pick => pieces[Int(pick) % pieces.size]).join("")
  span = timespan.parse(text, english, options) catch e {
    place = text.slice(e.start, e.end) else panic("the place isn't in the text")
    expect not place.is_empty() or e.start == text.size
    return
  }

  expect timespan.parse(timespan.print(span, each(Style.all), english), english) == span
}

test "every text of up to three pieces keeps its counts apart" {
  options = Options { clock_start: :hours, splits_days: true }
  for a in pieces {
    for b in pieces {
      for c in pieces {
        used = [a, b, c]
        span = timespan.parse(used.join(""), english, options) catch _ { continue }
        if span.months != 0 {
          expect used.any(piece => ["y", "Y", "mo", "m", "M"].has(piece))
        }

        if span.days != 0 { expect used.any(piece => ["w", "d", "D"].has(piece)) }
      }
    }
  }
}

test "a number, a word or a gap may be of any length" {
  zeros = "0".repeat(1_000_000)
  expect outcome("{zeros}1.5{zeros}{" ".repeat(1_000_000)}years") == "18 0 0"
  expect outcome("1.5{zeros}1h") == "inexact at 0..1000005"
  expect outcome("1{zeros}h") == "overflow at 0..1000002"
  expect outcome("1{"é".repeat(100_000)}") == "this isn't a known unit at 1..200001"
}
