import system { FakeStdout }

fn shown(text: Str) -> Text {
  var stdout = FakeStdout.new()
  _ = with Console = edit stdout { show(text) }
  stdout.out.utf8_lossy()
}

test "a duration is shown in every style" {
  expect shown("1.5h") == """
    1.5h
      0 months, 0 days, 5400000000000 nanoseconds
      compact 1h30m
      worded  1 hour and 30 minutes
      clock   1:30:00
      iso     PT1H30M

    """
}

test "a fault is underlined" {
  expect shown("5µs 2us") == "5µs 2us\n    ^^^ microseconds are given twice\n"
}
