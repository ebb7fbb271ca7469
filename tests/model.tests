// Compares the reader with a plain model, which works on the parts that a text was made from.

import big { Integer, Nat }
import random { Rng }
import timespan {
  ClockStart, Count, DecimalMark, Marks, Options, ParseError, Problem, Unit, Vocabulary, english,
}
import unicode
import ./helpers { Outcome, outcome, pick, refused, with_word }

// ## Parts

// The model has its own counts and sizes, and only takes the units' names from the package. The
// two doubtful words are m and mi.
table Word     | spelling: Str | unit: Unit   | count: Count | size: u64 {
  years        | "years"       | :year        | :months      | 12
  months       | "mo"          | :month       | :months      | 1
  mi           | "mi"          | :month       | :months      | 1
  weeks        | "w"           | :week        | :days        | 7
  days         | "Days"        | :day         | :days        | 1
  hours        | "h"           | :hour        | :nanoseconds | 3_600_000_000_000
  minutes      | "min"         | :minute      | :nanoseconds | 60_000_000_000
  seconds      | "s"           | :second      | :nanoseconds | 1_000_000_000
  milliseconds | "ms"          | :millisecond | :nanoseconds | 1_000_000
  microseconds | "µs"          | :microsecond | :nanoseconds | 1_000
  nanoseconds  | "ns"          | :nanosecond  | :nanoseconds | 1
  m            | "m"           | :minute      | :nanoseconds | 60_000_000_000
}

table Letter | spelling: Str | word: Word {
  years      | "Y"           | :years
  months     | "M"           | :months
  weeks      | "W"           | :weeks
  days       | "D"           | :days
  hours      | "H"           | :hours
  minutes    | "M"           | :minutes
  seconds    | "S"           | :seconds
}

table Gap    | spelling: Str {
  nothing    | ""
  space      | " "
  comma      | ", "
  joiner     | " and "
  late_comma | " ,"
}

table Sign   | spelling: Str | is_minus: Bool {
  bare       | ""            | false
  plus       | "+"           | false
  minus      | "-"           | true
  long_minus | "\u{2212}"    | true
}

type Places = Int where 0 <= it <= 12
type UnderSixty = u64 where it < 60

// Its value is digits / 10^places.
data Number { digits: u64, places: Places = 0 }

fn Number.written(self, width: Int = 1, point: Str = ".") -> Text {
  padded = @digits.zero_pad(@places + width)
  at = padded.size - @places
  if @places == 0 { padded } else { "{padded[..at]}{point}{padded[at..]}" }
}

// Puts a separator between each three digits of the whole part, counting from its end.
fn Number.grouped(self, point: Str, separator: Str) -> Text {
  (whole, fraction) = @written().cut('.')
  var text = ""
  for at, digit in whole.char_list() {
    if at > 0 and (whole.size - at) % 3 == 0 { text += separator }
    text += "{digit}"
  }

  if fraction is some(digits) { text + point + digits } else { text }
}

fn Number.scale(self) -> u64 { u64(Int(10).pow(@places)) }

data Clock { first: u64, middle: UnderSixty?, last: Number }

// Every field but the first is under 60.
fn Clock.fields(self) -> List<Number> {
  var fields: List<Number> = [Number { digits: @first }]
  if @middle is some(digits) { fields.push(Number { digits }) }
  fields + [Number { ..@last, digits: @last.digits % (60 * @last.scale()) }]
}

fn separator_in(marks: Marks) -> Str {
  if marks.decimal == :point { "," } else { "." }
}

type Body = amount(Number, Word) | grouped(Number, Word) | one(Word) | clock(Clock)

// What comes between the sign and the unit's word.
fn Body.number(self, marks: Marks) -> Text {
  point = if marks.decimal == :point { "." } else { "," }
  match self {
    :amount(number, _) => number.written(point: point)
    :grouped(number, _) => number.grouped(point, separator_in(marks))
    :one(_) => "one "
    :clock(clock) => {
      fields = clock.fields()
      var text = fields[0].written()
      for field in fields[1..] { text += ":" + field.written(2, point) }
      text
    }
  }
}

fn Body.word(self) -> Word? {
  match self {
    :amount(_, word) | :grouped(_, word) | :one(word) => word
    :clock(_) => none
  }
}

data Part { gap: Gap, sign: Sign, body: Body, has_capitals: Bool = false }
data IsoPart { sign: Sign, number: Number, has_comma: Bool, letter: Letter }

// ## Writing a worded text

// A part as it stands in a text. `start` is the offset of its sign, and a clock's word is empty.
data Written { part: Part, start: Size, number: Text, word: Text }

fn Written.is_first(self) -> Bool { @start == 0 }

fn Written.number_start(self) -> Size { @start + @part.sign.spelling.size }

fn Written.word_start(self) -> Size { @number_start() + @number.size }

fn Written.end(self) -> Size { @word_start() + @word.size }

fn write_worded(parts: [Part], marks: Marks) -> (Text, List<Written>) {
  var text = "", all = List<Written>()
  for at, part in parts {
    if at > 0 { text += gap_before(part, parts[at - 1]) }
    spelling = part.body.word()?.spelling else ""
    word = if part.has_capitals { unicode.upper(spelling) } else { copy spelling }
    written = Written { part, start: text.size, number: part.body.number(marks), word }
    text += part.sign.spelling + written.number + written.word
    all.push(written)
  }

  (text, all)
}

// With no gap, a number would run into a clock's last field, and "one" into the word before it.
fn gap_before(part: Part, previous: Part) -> Str {
  runs_on = part.body is :one(_) or (previous.body is :clock(_) and part.sign == :bare)
  if part.gap == :nothing and runs_on { " " } else { part.gap.spelling }
}

// ## The model of how a part is written
// Each of these fails with the error that's expected, if the part has its kind of fault.

fn check_gap(written: Written, marks: Marks) {
  if written.is_first() { return }
  part = written.part
  if part.body is :one(_) {
    if part.gap is :nothing | :space {
      start = written.number_start()
      fail ParseError { problem: :expected_number, start, end: start + "one".size }
    }
  } else if part.gap == :late_comma and part.sign == :bare and marks.decimal == :comma {
    fail ParseError { problem: :expected_number, start: written.start - 1, end: written.start }
  }
}

fn check_groups(written: Written, marks: Marks) {
  if marks.groups_thousands { return }
  at = written.number.find_bytes(separator_in(marks)) else return
  mark = written.number_start() + at
  fail match marks.decimal {
    :point => ParseError { problem: :ambiguous_comma, start: mark, end: mark + 1 }
    :comma => ParseError { problem: :bad_number, start: written.start, end: written.word_start() }
  }
}

fn check_capitals(written: Written, options: Options) {
  is_short = 1 <= written.word.char_count() <= 2
  if written.part.has_capitals and is_short and not options.ignores_capitals {
    fail ParseError { problem: :unknown_unit, start: written.word_start(), end: written.end() }
  }
}

// ## The model of what the parts add up to

type Model {
  options: Options,
  signs: List<Sign> = [],
  units: List<Unit> = [],
  totals: Map<Count, Int> = Map.of(Count.all, count => (count, 0)),
}

fn Model.is_negative(self) -> Bool { @signs.first()?.is_minus else false }

fn Model.counts(self) -> Outcome {
  :accepted(@totals[:months], @totals[:days], @totals[:nanoseconds])
}

// Returns the units that come before this one, and those that come after it.
fn Model.around(self, unit: Unit) -> ([Unit], [Unit]) {
  at = @units.find(unit) else panic("the text has this unit")
  (@units[..at], @units[at + 1..])
}

// With years, weeks or days but no months, the units have to come down to weeks, days or hours, go
// straight on to the minutes, and never go back to years.
fn Model.has_clear_minutes(self) -> Bool {
  if @units.has(:month) or not @units.any(unit => unit is :year | :week | :day) { return true }
  (before, after) = @around(:minute)
  shortest = Word.all.last_where(word => before.has(word.unit))?.unit
  shortest is some(:week | :day | :hour) and before.last() == shortest and not after.has(:year)
}

// With no minutes, nothing but years may come before the months, and no seconds or less right
// after.
fn Model.has_clear_months(self) -> Bool {
  if @units.has(:minute) { return true }
  (before, after) = @around(:month)
  before.all(unit => unit == :year)
    and after.first() is not some(:second | :millisecond | :microsecond | :nanosecond)
}

// A minus goes on no part, on every part, or where that's allowed, on the first alone.
fn Model.sign(edit self, sign: Sign, first_covers_all: Bool) {
  @signs.push(sign)
  minuses = @signs.count(each => each.is_minus)
  if minuses == 0 or minuses == @signs.size { return }
  if first_covers_all and @signs[1..].all(each => each == :bare) { return }
  fail Problem.mixed_signs
}

fn Model.add(edit self, number: Number, word: Word) {
  if @units.has(word.unit) { fail Problem.repeated_unit(word.unit) }
  @units.push(word.unit)

  // A number can be both inexact and too large, and then its size is blamed.
  if number.digits / number.scale() > 1 << 63 { fail Problem.overflow }
  scaled = Nat.from_u64(number.digits).mul(Nat.from_u64(word.size))
  scale = Nat.from_u64(number.scale())
  whole = scaled.div_rem(scale) else panic("a power of ten isn't 0")
  if word.count == :days and @options.splits_days {
    time = whole.remainder.mul(Nat.from_u64(86_400_000_000_000)).div_rem(scale)
      else panic("a power of ten isn't 0")
    if not time.remainder.is_zero() { fail Problem.inexact_fraction(:nanoseconds) }
    @add_to(:nanoseconds, time.quotient)
  } else if not whole.remainder.is_zero() {
    fail Problem.inexact_fraction(word.count)
  }

  @add_to(word.count, whole.quotient)
}

fn Model.add_to(edit self, count: Count, amount: Nat) {
  signed = Integer.from_sign_and_magnitude(@is_negative(), amount)
  @totals[count] = Integer.from_int(@totals[count]).add(signed).to_int() else fail Problem.overflow
}

fn Model.add_clock(edit self, sign: Sign, fields: [Number]) {
  words: List<Word> = match @options.clock_start {
    _ if fields.size == 3 => [:hours, :minutes, :seconds]
    some(:hours) => [:hours, :minutes]
    some(:minutes) => [:minutes, :seconds]
    none => fail Problem.ambiguous_clock
  }

  if sign == :bare and @is_negative() { fail Problem.ambiguous_sign }
  @sign(sign, first_covers_all: true)
  for at, field in fields { @add(field, words[at]) }
}

fn Model.add_part(edit self, part: Part) {
  (number, word) = match part.body {
    :amount(amount, unit) | :grouped(amount, unit) => (amount, unit)
    :one(unit) => (Number { digits: 1 }, unit)
    :clock(clock) => return @add_clock(part.sign, clock.fields())
  }

  @sign(part.sign, first_covers_all: true)
  @add(number, word)
}

// Takes the next part of a worded text, or fails with the first error that's expected of it.
fn Model.read(edit self, written: Written, marks: Marks) {
  check_gap(written, marks)
  check_groups(written, marks)
  check_capitals(written, @options)
  @add_part(written.part) catch problem {
    fail ParseError { problem, start: written.start, end: written.end() }
  }
}

// Returns the outcome of a worded text that has these parts, once the model has read them all.
fn Model.outcome_of(self, all: [Written]) -> Outcome {
  misleading = all.first_where(written => match written.part.body.word() {
    some(:m) => not @has_clear_minutes()
    some(:mi) => not @has_clear_months()
    else => false
  }) else return @counts()

  refused(:ambiguous_unit, misleading.word_start(), misleading.end())
}

// ## Comparing

// No English word for months is doubtful, so parts that use mi get a table that has it.
fn table_for(parts: [Part], marks: Marks) -> Vocabulary {
  if not parts.any(part => part.body.word() == :mi) { return english.with_marks(marks) }

  rows = with_word(timespan.english_rows(), "mi", :month)
  Vocabulary(rows, ["and"], marks, words_for_one: ["one"])
}

// This and the next compare the text after each of its parts, and return the last outcome.
fn compare_worded(parts: [Part], marks: Marks, options: Options) -> Outcome {
  words = table_for(parts, marks)
  (text, all) = write_worded(parts, marks)
  var model = Model { options }
  for at, written in all {
    so_far = text[..written.end()]
    model.read(written, marks) catch error {
      return expect_outcome(so_far, words, options, :refused(error))
    }

    _ = expect_outcome(so_far, words, options, model.outcome_of(all[..at + 1]))
  }

  model.outcome_of(all)
}

fn compare_iso(
  sign: Sign,
  parts: [IsoPart],
  is_lower_case: Bool,
  marks: Marks,
  options: Options,
) -> Outcome {
  words = english.with_marks(marks)
  var model = Model { options }, text = "{sign.spelling}P"
  if sign != :bare { model.signs.push(sign) }

  // A date's letter means something else after the T, so the time goes last.
  ordered = parts.sorted_by(part => part.letter.word.count == :nanoseconds)
  for at, part in ordered {
    if part.letter.word.count == :nanoseconds and not text.lower_ascii().contains("t") {
      text += "T"
    }

    start = text.size
    number = part.number.written(point: if part.has_comma { "," } else { "." })
    text += part.sign.spelling + number + part.letter.spelling
    if is_lower_case { text = text.lower_ascii() }
    {
      if at > 0 and Int(part.letter) < Int(ordered[at - 1].letter) { fail Problem.out_of_order }

      // In -P-1D the second minus might undo the first.
      if sign.is_minus and part.sign != :bare { fail Problem.mixed_signs }
      model.sign(part.sign, first_covers_all: sign.is_minus)
      model.add(part.number, part.letter.word)
    } catch problem {
      return expect_outcome(text, words, options, refused(problem, start, text.size))
    }

    _ = expect_outcome(text, words, options, model.counts())
  }

  model.counts()
}

fn expect_outcome(text: Str, words: Vocabulary, options: Options, expected: Outcome) -> Outcome {
  expect (text, outcome(text, words, options)) == (text, expected)
  expected
}

test "words with one leading minus agree with the model" (
  first: (Number, Word),
  others: List<(Gap, Number, Word)>,
  is_negative: Bool,
) {
  sign: Sign = if is_negative { :minus } else { :bare }
  var parts: List<Part> = [Part { gap: :nothing, sign, body: :amount(first.0, first.1) }]
  for (gap, number, word) in others {
    parts.push(Part { gap, sign: :bare, body: :amount(number, word) })
  }

  _ = compare_worded(parts, Marks {}, Options {})
}

test "words and clocks agree with the model" (
  first: Part,
  others: List<Part>,
  marks: Marks,
  options: Options,
) {
  _ = compare_worded([first] + others, marks, options)
}

test "ISO 8601 agrees with the model" (
  sign: Sign,
  first: IsoPart,
  others: List<IsoPart>,
  marks: Marks,
  options: Options,
) {
  _ = compare_iso(sign, [first] + others, each(false, true), marks, options)
}

// ## Likely durations
// Generated parts mostly have a fault by the second one. These are drawn to get further.

// Most fractions are quarters, and a few numbers nearly fill their count.
fn likely_number(edit rng: Rng, word: Word) -> Number {
  match rng.below(12) {
    0 | 1 => Number { digits: u64(rng.below(40) * 25), places: 2 }
    2 => Number { digits: u64(rng.below(1000)), places: rng.below(13) }
    3 => Number { digits: (1 << 63) / word.size + 1 - u64(rng.below(3)) }
    else => Number { digits: u64(rng.below(100)) }
  }
}

fn likely_signs(edit rng: Rng, size: Int) -> List<Sign> {
  first = pick(edit rng, Sign.all)
  later = if rng.chance(0.5) { first } else { :bare }
  List.filled_by(size, at => {
    if at == 0 { first } else if rng.chance(0.1) { pick(edit rng, Sign.all) } else { later }
  })
}

fn likely_options(edit rng: Rng) -> Options {
  clock_start: ClockStart? = if rng.chance(0.7) { pick(edit rng, ClockStart.all) } else { none }
  Options { clock_start, splits_days: rng.chance(0.5), ignores_capitals: rng.chance(0.5) }
}

fn likely_body(edit rng: Rng) -> Body {
  word = pick(edit rng, Word.all)
  if rng.chance(0.1) { return :one(word) }
  if rng.chance(0.2) { return :grouped(likely_number(edit rng, word), word) }
  if rng.chance(0.75) { return :amount(likely_number(edit rng, word), word) }
  first = if rng.chance(0.1) { 2_562_047 } else { u64(rng.below(100)) }
  middle: UnderSixty? = if rng.chance(0.5) { u64(rng.below(60)) } else { none }
  :clock(Clock { first, middle, last: likely_number(edit rng, :seconds) })
}

// Compares a worded text and one in ISO 8601, and returns their outcomes.
fn compare_likely(edit rng: Rng) -> List<Outcome> {
  options = likely_options(edit rng)
  marks = Marks { decimal: pick(edit rng, DecimalMark.all), groups_thousands: rng.chance(0.5) }
  signs = likely_signs(edit rng, 2 + rng.below(4))
  parts = signs.map(sign => {
    has_capitals = rng.chance(if options.ignores_capitals { 0.5 } else { 0.05 })
    Part { gap: pick(edit rng, Gap.all), sign, body: likely_body(edit rng), has_capitals }
  })

  var iso_parts = signs[1..].map(sign => {
    letter = pick(edit rng, Letter.all)
    IsoPart {
      sign,
      number: likely_number(edit rng, letter.word),
      has_comma: rng.chance(0.5),
      letter,
    }
  })

  if rng.chance(0.8) { iso_parts.sort_by(part => Int(part.letter)) }
  iso_sign = if rng.chance(0.5) { signs[0] } else { :bare }
  [
    compare_worded(parts, marks, options),
    compare_iso(iso_sign, iso_parts, rng.chance(0.5), marks, options),
  ]
}

test "likely durations agree with the model" (seed: u64) {
  var rng = random.new(seed)
  for _ in 0..20 { _ = compare_likely(edit rng) }
}

test "likely durations are often read, and have every fault that the model knows" {
  var rng = random.new(1), outcomes = List<Outcome>()
  for _ in 0..2000 { outcomes.append(compare_likely(edit rng)) }
  expect outcomes.count(each => each is :accepted(_, _, _)) > outcomes.size / 4
  problems = outcomes.filter_map(each => if each is :refused(error) { error.problem } else { none })
  expect problems.count(each => each is :repeated_unit(_)) >= 10
  known: List<Problem> = [
    :inexact_fraction(:months),
    :inexact_fraction(:days),
    :inexact_fraction(:nanoseconds),
    :overflow,
    :mixed_signs,
    :out_of_order,
    :ambiguous_clock,
    :ambiguous_sign,
    :ambiguous_unit,
    :ambiguous_comma,
    :bad_number,
    :expected_number,
    :unknown_unit,
  ]
  for problem in known { expect problems.count(each => each == problem) >= 10 }
}
