// Reads each argument as a duration, and prints its counts and each style of it. With no arguments,
// it shows some samples.

import timespan { Span, Style, english }
import unicode

const samples: List<Text> = ["1h30m", "2 weeks and 3 days", "P1Y2M", "1:30", "1 year 1.5 months"]

// Puts a plain space for each tab or line break, so that marks can line up under the text.
fn on_one_line(text: Str) -> Text {
  var line = ""
  for char in text.replace("\r\n", " ").chars {
    is_tab_or_break = char is '\t'..='\r' | '\u{85}' | '\u{2028}' | '\u{2029}'
    line.push_char(if is_tab_or_break { ' ' } else { char })
  }

  line
}

fn columns(text: Str) -> Int { unicode.display_width(on_one_line(text)) }

fn show(text: Str) -> Bool {
  Console.print(on_one_line(text))
  span = timespan.parse(text, english) catch e {
    indent = " ".repeat(columns(text[..e.start]))
    marks = "^".repeat(max(1, columns(text[e.start..e.end])))
    Console.print("{indent}{marks} {e.problem}")
    return false
  }

  Console.print("  {span.months} months, {span.days} days, {span.nanoseconds} nanoseconds")
  for style in Style.all {
    Console.print("  {style.name.pad_end(8)}{timespan.print(span, style, english)}")
  }

  true
}

fn main() -> u8 {
  arguments = Env.args()
  if arguments.is_empty() {
    for sample in samples { _ = show(sample) }
    return 0
  }

  var code: u8 = 0
  for argument in arguments {
    if not show(argument) { code = 1 }
  }

  code
}
