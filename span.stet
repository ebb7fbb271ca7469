// A duration as three counts that can't be converted into one another, and the units that add to
// each of them.

pub const nanoseconds_per_second = 1_000_000_000

// A month has 28 to 31 days and a calendar day has 23 to 25 hours, so each is counted by itself.
pub type Count = months | days | nanoseconds

// How many of its count a unit stands for. The largest is an hour's nanoseconds.
pub type UnitSize = Int where 1 <= it <= 3600 * nanoseconds_per_second

// The units are in order, from the longest to the shortest.
pub table Unit | count: Count | size: UnitSize {
  year         | :months      | 12
  month        | :months      | 1
  week         | :days        | 7
  day          | :days        | 1
  hour         | :nanoseconds | 3600 * nanoseconds_per_second
  minute       | :nanoseconds | 60 * nanoseconds_per_second
  second       | :nanoseconds | nanoseconds_per_second
  millisecond  | :nanoseconds | 1_000_000
  microsecond  | :nanoseconds | 1_000
  nanosecond   | :nanoseconds | 1
}

internal fn Unit.is_seconds_or_shorter(self) -> Bool { Int(self) >= Int(Unit.second) }

// The counts never have opposite signs, since no text could be read as such a span.
pub type Span { pub readonly months: Int, pub readonly days: Int, pub readonly nanoseconds: Int }
  where signs_agree(months, days, nanoseconds)

pub Span is Equal

pub data MixedSigns {}

MixedSigns is Shown {
  fn text(self) -> Text { "a duration can't have both a positive and a negative count" }
}

fn signs_agree(months: Int, days: Int, nanoseconds: Int) -> Bool {
  (months >= 0 and days >= 0 and nanoseconds >= 0)
    or (months <= 0 and days <= 0 and nanoseconds <= 0)
}

pub fn Span.new(months: Int = 0, days: Int = 0, nanoseconds: Int = 0) -> Span fails MixedSigns {
  claim fails == (min(months, min(days, nanoseconds)) < 0 < max(months, max(days, nanoseconds)))
  claim if succeeds {
    result.months == months and result.days == days and result.nanoseconds == nanoseconds
  }

  if not signs_agree(months, days, nanoseconds) { fail MixedSigns {} }
  Span { months, days, nanoseconds }
}

pub fn Span.zero() -> Span { Span { months: 0, days: 0, nanoseconds: 0 } }

pub fn Span.get(self, count: Count) -> Int {
  match count {
    :months => @months
    :days => @days
    :nanoseconds => @nanoseconds
  }
}

pub fn Span.is_negative(self) -> Bool { @months < 0 or @days < 0 or @nanoseconds < 0 }
