import system { FakeStdout }

fn shown(text: Str) -> Text {
  var stdout = FakeStdout.new()
  _ = with Console = edit stdout { show(text) }
  stdout.out.utf8_lossy()
}

test "a duration is shown in every style" {
  expect shown("1.5h") == """
    1.5h
      0 months, 0 days, 5400000000000 nanoseconds
      compact 1h30m
      worded  1 hour and 30 minutes
      clock   1:30:00
      iso     PT1H30M

    """
}

test "a fault is underlined" {
  expect shown("5µs 2us") == "5µs 2us\n    ^^^ microseconds are given twice\n"
}

test shown {
  "1h\u{3000}30m\u{3000}2h" => "1h\u{3000}30m\u{3000}2h\n         ^^ hours are given twice\n"
  "1h 2時間"                => "1h 2時間\n    ^^^^ this isn't a known unit\n"
  "1h\t2h"                  => "1h 2h\n   ^^ hours are given twice\n"
  "1h\r\n2\nh"              => "1h 2 h\n   ^^^ hours are given twice\n"
  "2e\u{301}s"              => "2e\u{301}s\n ^^ this isn't a known unit\n"
  "2\u{301}"                => "2\u{301}\n ^ this isn't a known unit\n"
  "1h,\u{3000}"             => "1h,\u{3000}\n     ^ expected a number\n"
  "P\r\n1D"                 => "P 1D\n ^ expected a number\n"
}

test "a text that's read is shown on one line too" { expect shown("1h\t30m\n") == shown("1h 30m ") }
