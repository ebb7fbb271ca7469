// What's printed in the clock style reads back.

part of layout

proof fn clock_starts_with_number(time: [Term], is_negative: Bool, mark: DecimalMark) {
  require is_clock(time)

  claim starts_with_number(in_clock(time, is_negative, mark))
}

proof fn clock_ends_listing(
  before: Reading,
  allows_one: Bool,
  listing: Listing,
  time: [Term],
  options: Options,
) {
  require listing.style == :clock, is_clock(time), listing.is_read_to(before, listing.terms.size)
  require before.rest == in_clock(time, listing.is_negative, listing.mark()),
    are_ordered(listing.terms + time)

  spec is_negative = listing.is_negative

  claim grammar.worded(before, allows_one, listing.words, options) is some(end)
    and are_read_from(end.parts, listing.terms + time, is_negative)

  spec fields = [time[0].numeral(1), time[1].numeral(2), time[2].numeral(2)]
  spec later = field(time[1], listing.mark()) + field(time[2], listing.mark())
  spec signs = listing.signs_before(listing.terms.size + 1)
  spec added = grammar.clock_parts(fields, true, is_negative)
  spec next = Reading { ..before, rest: [], signs, parts: before.parts + added }

  numeral_is_exact(time[0], 1)
  number_is_read(is_negative, fields[0], later, listing.words.marks)
  fields_are_read(time, listing.words.marks)
  prove are_read_from(added, time, is_negative)
  doubt_is_harmless(next, listing.terms + time, is_negative)
}

proof fn fields_are_read(time: [Term], marks: Marks) {
  require is_clock(time)

  spec hours = time[0].numeral(1)
  spec minutes = time[1].numeral(2)
  spec seconds = time[2].numeral(2)

  claim grammar.clock_fields(
    [hours],
    field(time[1], marks.decimal) + field(time[2], marks.decimal),
    marks,
  ) == ([hours, minutes, seconds], [])

  // The minutes are read, and then the seconds.
  field_is_read([hours], time[1], field(time[2], marks.decimal), marks)
  field_is_read([hours, minutes], time[2], [], marks)
}

proof fn field_is_read(fields: [Numeral], term: Term, later: [u8], marks: Marks) {
  require fields.size < 3, every each in fields { each.fraction.size == 0 }
  require term.whole < 60, later.size == 0 or later[0] == ':'

  claim grammar.clock_fields(fields, field(term, marks.decimal) + later, marks)
    == grammar.clock_fields(fields + [term.numeral(2)], later, marks)

  two_digits(term)
  tokens.numeral_is_read(term.numeral(2), marks.decimal, later, grammar.points(marks))
}
