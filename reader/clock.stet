// Reads a clock, such as 1:05:30 or 1:30. It's one part of a worded duration, so it can follow
// days.

part of reader

// What the first field of a clock with two fields counts.
pub type ClockStart = hours | minutes

// Returns the units of a clock's fields, or none if they could be taken in two ways.
fn clock_units(has_three_fields: Bool, start: ClockStart?) -> List<Unit>? {
  claim (result is none) == (not has_three_fields and start is none)

  if has_three_fields { return [:hour, :minute, :second] }
  match try start {
    :hours => [:hour, :minute]
    :minutes => [:minute, :second]
  }
}

// Reads the rest of a clock, whose sign and first field began at `start`.
fn Reader.read_clock(edit self, sign: Sign, first: Number, marks: Marks, start: Size)
    fails ParseError {
  proved require @is_past(start) and @scanner.rest.starts_with(":")

  spec before = (old self).reading()
  spec expected = grammar.clock(before, sign, numeral_of(first), marks, old @options)

  claim @follows(expected, succeeds)
  claim if fails error { error.points_into(@scanner.text) }

  var fields = List<Number>()
  fields.reserve(3)
  fields.push(first)
  while @scanner.rest.starts_with(":") {
    invariant @reading() == before.at(@scanner.rest)
    invariant 1 <= fields.size <= 3 and (fields.size > 1 or @scanner.rest.starts_with(":"))
    invariant not tokens.starts_with_mark(@scanner.rest, ",")
    invariant grammar.clock_fields(fields.map(numeral_of), @scanner.rest, marks)
      == grammar.clock_fields([numeral_of(first)], before.rest, marks)

    if fields.size == 3 or fields.any(field => not field.fraction.is_empty()) {
      fail @error_ahead(:bad_clock)
    }

    _ = @scanner.next()
    fields.push(@read_clock_field(marks, start))
  }

  units =
    clock_units(fields.size == 3, @options.clock_start) else fail @error(:ambiguous_clock, start)

  // Python prints minus one hour as "-1 day, 23:00:00", and SQL would read that as minus 47 hours.
  if sign == :bare and @signs.is_negative { fail @error(:ambiguous_sign, start) }
  @apply_sign(sign, start)
  spec signed = @reading()
  spec added = grammar.clock_parts(fields.map(numeral_of), units[0] == :hour, @signs.is_negative)
  prove expected == Reading { ..signed, parts: signed.parts + added }
  for at, field in fields {
    invariant @reading() == Reading { ..signed, parts: signed.parts + added[..at] }

    spec next = @reading().with_part(numeral_of(field), units[at], @options)
    prove next.parts == signed.parts + added[..at + 1]
    proof stays_sound(next, expected)
    @add(field, units[at], start)
  }
}

// A field after a colon has two digits, since 1:5 could be 1:05 or a mistyped 1:50.
fn Reader.read_clock_field(edit self, marks: Marks, clock_start: Size) -> Number fails ParseError {
  proved require @is_past(clock_start)

  spec found = grammar.clock_field(old @scanner.rest, marks)

  claim succeeds == (found is some((_, rest)) and not tokens.starts_with_mark(rest, ","))
  claim if succeeds { found == (numeral_of(result), @scanner.rest.bytes) }
  claim @reading() == (old self).reading().at(@scanner.rest)
  claim if fails error { error.points_into(@scanner.text) }

  start = @scanner.offset()
  field = read_number(edit @scanner, marks.decimal_set()) else fail @error_ahead(:expected_number)

  // A bad number covers the whole clock, so it's blamed before this field is.
  if field.whole is not ['0'..='5', _] and not @is_in_bad_number(marks) {
    fail @error(:bad_clock, start)
  }

  @refuse_stray_mark(marks, clock_start)
  field
}
