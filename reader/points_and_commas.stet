// Decides what becomes of each point and comma outside ISO 8601, apart from a decimal mark that
// `read_number` takes. The sections follow a part from left to right.

part of reader

const marks_and_colon = ascii_set(".,:")

// ## Before a number

// Only the first number may start with its point, or "1 hr.30 min" would have 0.3 minutes. None may
// start with a comma.
fn Reader.refuse_leading_mark(self, marks: Marks) fails ParseError {
  claim fails
    == (tokens.starts_with_mark(@scanner.rest, either_mark)
      and (@signs != :no_parts or marks.decimal == :comma))
  claim if fails error { error.points_into(@scanner.text) }

  allows_point = @signs == :no_parts and marks.decimal == :point
  if not allows_point and is_before_digit(@scanner, either_mark) {
    fail @error_ahead(:expected_number)
  }
}

// ## Between groups of thousands

// Whether the number that was just read is the first group of a longer one.
fn Reader.is_after_first_group(self, number: Number, marks: Marks) -> Bool {
  marks.groups_thousands
    and number.whole is ['1'..='9', ..]
    and number.whole.size <= 3
    and number.fraction.is_empty()
    and is_before_digit(@scanner, either_mark)
}

// Reads the later groups of the number that began at `start`, and returns all of its digits.
fn Reader.read_groups(edit self, first: Number, marks: Marks, start: Size) -> Grouped
    fails ParseError {
  proved require @is_past(start)
    and tokens.starts_with_mark(@scanner.rest, grammar.separators(marks))

  spec found = grammar.later_groups(first.whole, old @scanner.rest, marks)

  claim succeeds == (found is not none)
  claim if succeeds {
    found == (Numeral { whole: result.whole, fraction: result.fraction }, @scanner.rest.bytes)
  }

  claim @reading() == (old self).reading().at(@scanner.rest)
  claim if fails error { error.points_into(@scanner.text) }

  var whole = copy first.whole
  loop {
    invariant @continues(old self) and @reading() == (old self).reading().at(@scanner.rest)
    invariant tokens.starts_with_mark(@scanner.rest, grammar.separators(marks)) and is_digits(whole)
    invariant grammar.later_groups(whole, @scanner.rest, marks) == found
    decreases @scanner.remaining()

    // A decimal mark would have been read with the group before it, so this is the other one.
    _ = @scanner.next()
    group = read_number(edit @scanner, marks.decimal_set()) else never
    if group.whole.size != 3 { fail @bad_number(start) }
    whole.extend(group.whole)
    if not is_before_digit(@scanner, marks_and_colon) {
      return Grouped { whole, fraction: group.fraction }
    }

    // Fractions and clocks have no groups.
    if not group.fraction.is_empty() or @scanner.rest.starts_with(":") { fail @bad_number(start) }
  }
}

// ## After a number

// Checks that the number or the clock that began at `start` doesn't go on with another mark.
fn Reader.refuse_stray_mark(self, marks: Marks, start: Size) fails ParseError {
  proved require @is_past(start)

  claim fails == (@is_in_bad_number(marks) or tokens.starts_with_mark(@scanner.rest, ","))
  claim if fails error { error.points_into(@scanner.text) }

  if @is_in_bad_number(marks) { fail @bad_number(start) }

  // Only the default marks get this far. Some people write 1,500 for 1500, and others for 1.5.
  if is_before_digit(@scanner, ",") { fail @error_ahead(:ambiguous_comma) }
}

// Whether the number that was just read goes on with a mark that the table rules out.
fn Reader.is_in_bad_number(self, marks: Marks) -> Bool {
  claim result == (marks.are_strict() and tokens.starts_with_mark(@scanner.rest, either_mark))

  marks.are_strict() and is_before_digit(@scanner, either_mark)
}

// Blames all of the number or the clock that began at `start`, including what's still to be read.
fn Reader.bad_number(self, start: Size) -> ParseError {
  proved require @is_past(start)

  claim result.points_into(@scanner.text)

  var ahead = copy @scanner
  while is_before_digit(ahead, marks_and_colon) {
    invariant has_advanced(ahead, @scanner)
    decreases ahead.remaining()

    _ = ahead.next()
    ahead.skip_while(digits)
  }

  ParseError { problem: :bad_number, start, end: ahead.offset() }
}

// ## Between parts

// An abbreviation may end with a period.
fn Reader.skip_period(edit self) {
  if not is_before_digit(@scanner, ".") { _ = @scanner.eat(".") }
}

// Consumes any spaces and one comma among them, and returns whether there was a comma.
fn Reader.eat_comma(edit self, marks: Marks) -> Bool fails ParseError {
  spec text = (old @scanner.rest).bytes
  spec spaced = tokens.after_spaces(text)

  claim fails == (tokens.starts_with_byte(spaced, ',') and not grammar.has_comma(text, marks))
  claim if succeeds {
    result == grammar.has_comma(text, marks)
      and @reading()
        == (old self).reading().at(if result { tokens.after_spaces(spaced[1..]) } else { spaced })
  }

  claim if fails error { error.points_into(@scanner.text) }

  start = @scanner.offset()
  @skip_spaces()

  // "1 Std ,5 Min" could have five minutes or half of one.
  is_after_space = @scanner.offset() > start
  if marks.decimal == :comma and is_after_space and is_before_digit(@scanner, ",") {
    fail @error_ahead(:expected_number)
  }

  has_comma = @scanner.eat(",")
  if has_comma { @skip_spaces() }
  has_comma
}
