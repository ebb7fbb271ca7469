// A word such as m can be short for months or for minutes. The table gives it one of those
// meanings, and the text is refused if the order of its parts suggests the other.

part of reader

// This can only be decided once the whole text is read, so any other fault is blamed first.
fn Reader.refuse_doubtful_word(self) fails ParseError {
  claim fails == grammar.has_misleading_word(@reading())
  claim if fails error { error.points_into(@scanner.text) }

  error = @doubtful_word else return

  // No unit is repeated, so a text with just one of these two has just one doubtful word.
  units = @tally.units
  is_misleading = match (units.find(:month), units.find(:minute)) {
    (some(months), none) => is_place_for_minutes(units, months)
    (none, some(minutes)) => is_place_for_months(units, minutes)
    else => false
  }

  if is_misleading { fail error }
}

// Whoever writes 1h30m or 5m30s probably means minutes.
fn is_place_for_minutes(units: [Unit], at: Size) -> Bool {
  proved require at < units.size

  units[..at].any(unit => unit != :year)
    or (units.get(at + 1) is some(next) and next.is_seconds_or_shorter())
}

// Whoever writes 1y6m, 6m3d or 3d6m1y probably means months.
fn is_place_for_months(units: [Unit], at: Size) -> Bool {
  proved require at < units.size

  if not units.any(unit => unit is :year | :week | :day) { return false }
  previous = units[..at].last() else return true
  previous is not :week | :day | :hour
    or units[..at].any(unit => Int(unit) > Int(previous))
    or units[at..].has(:year)
}
