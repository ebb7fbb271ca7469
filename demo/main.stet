// Reads each argument as a duration, and prints its counts and each style of it. With no arguments,
// it shows some samples.

import timespan { Span, Style, english }

const samples: List<Text> = ["1h30m", "2 weeks and 3 days", "P1Y2M", "1:30", "1 year 1.5 months"]

fn show(text: Str) -> Bool {
  Console.print(text)
  span = timespan.parse(text, english) catch e {
    indent = " ".repeat(text.first_bytes(e.start).char_count())
    marks = "^".repeat(max(1, text[e.start..e.end].char_count()))
    Console.print("{indent}{marks} {e.problem}")
    return false
  }

  Console.print("  {span.months} months, {span.days} days, {span.nanoseconds} nanoseconds")
  for style in Style.all {
    Console.print("  {style.name.pad_end(8)}{timespan.print(span, style, english)}")
  }

  true
}

fn main() -> u8 {
  arguments = Env.args()
  if arguments.is_empty() {
    for sample in samples { _ = show(sample) }
    return 0
  }

  var code: u8 = 0
  for argument in arguments {
    if not show(argument) { code = 1 }
  }

  code
}
