import system { FakeStdout }

fn shown(text: Str) -> Text {
  var stdout = FakeStdout.new()
  _ = with Console = edit stdout { show(text) }
  stdout.out.utf8_lossy()
}

test "a duration is shown in every style" {
  expect shown("1.5h") == """
    1.5h
      0 months, 0 days, 5400000000000 nanoseconds
      compact 1h30m
      worded  1 hour and 30 minutes
      clock   1:30:00
      iso     PT1H30M

    """
}

test "a fault is underlined" {
  expect shown("5µs 2us") == "5µs 2us\n    ^^^ microseconds are given twice\n"
}

test shown {
  "1h\u{3000}30m\u{3000}2h" => "1h\u{3000}30m\u{3000}2h\n         ^^ hours are given twice\n"
  "1h 2時間"                => "1h 2時間\n    ^^^^ this isn't a known unit\n"
  "1h\t2h"                  => "1h 2h\n   ^^ hours are given twice\n"
  "1h\r\n2\nh"              => "1h 2 h\n   ^^^ hours are given twice\n"
  "2e\u{301}s"              => "2e\u{301}s\n ^^ this isn't a known unit\n"
  "2\u{301}"                => "2\u{301}\n ^ this isn't a known unit\n"
  "1h,\u{3000}"             => "1h,\u{3000}\n     ^ expected a number\n"
  "P\r\n1D"                 => "P 1D\n ^ expected a number\n"
}

test "a text that's read is shown on one line too" { expect shown("1h\t30m\n") == shown("1h 30m ") }

// What's typed, how it's shown, and the columns that a terminal gives it.
table Gap   | typed: Str | seen: Str  | columns: Int {
  plain     | " "        | " "        | 1
  no_break  | "\u{a0}"   | "\u{a0}"   | 1
  wide      | "\u{3000}" | "\u{3000}" | 2
  tab       | "\t"       | " "        | 1
  line_feed | "\n"       | " "        | 1
  cr_lf     | "\r\n"     | " "        | 1
  cr        | "\r"       | " "        | 1
  vertical  | "\u{b}"    | " "        | 1
  form_feed | "\u{c}"    | " "        | 1
  next_line | "\u{85}"   | " "        | 1
  line      | "\u{2028}" | " "        | 1
  paragraph | "\u{2029}" | " "        | 1
}

table Letter | typed: Str  | columns: Int {
  ascii      | "x"         | 1
  composed   | "\u{e9}"    | 1
  accented   | "e\u{301}"  | 1
  wide       | "時"        | 2
  emoji      | "\u{1f600}" | 2
}

// Each gap ends in a plain space, so that a CR and an LF from two of them don't make one line
// break.
fn spacing(gaps: [Gap]) -> (Text, Text, Int) {
  (
    gaps.map(gap => "{gap.typed} ").join(""),
    gaps.map(gap => "{gap.seen} ").join(""),
    gaps.sum(gap => gap.columns + 1),
  )
}

test "the marks cover the fault's columns, whatever spaces come before it or in it" (
  before: List<Gap>,
  inside: List<Gap>,
) {
  (typed, seen, columns) = spacing(before)
  (inner_typed, inner_seen, inner_columns) = spacing(inside)
  marks = " ".repeat(2 + columns) + "^".repeat(2 + inner_columns)
  expect shown("1h{typed}2{inner_typed}h")
    == "1h{seen}2{inner_seen}h\n{marks} hours are given twice\n"
}

test "the marks are as wide as a word, whatever its letters" (first: Letter, others: List<Letter>) {
  letters = [first] + others
  word = letters.map(letter => letter.typed).join("")
  marks = "^".repeat(letters.sum(letter => letter.columns))
  expect shown("2{word}") == "2{word}\n {marks} this isn't a known unit\n"
}
