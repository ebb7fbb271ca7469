// Decides whether the signs that were written all say the same thing. A minus can go on the first
// part alone, as in -1h30m, or on each part, as in -1h -30m. In -1h 30m -5s it does neither.

// What's written before a part.
pub type Sign = bare | plus | minus

// What the parts so far have had.
pub table Signs  | is_negative: Bool {
  no_parts       | false
  positive       | false
  minus_on_first | true  // There has been only one part, so either of the next two may follow.
  minus_for_all  | true
  minus_on_each  | true
}

// Returns the signs after one more part, or none if they'd be mixed.
pub table after_part(signs: Signs, sign: Sign) -> Signs? {
  :no_parts or :positive            | :bare or :plus => :positive
  :no_parts                         | :minus         => :minus_on_first
  :minus_on_first or :minus_for_all | :bare          => :minus_for_all
  :minus_on_first or :minus_on_each | :minus         => :minus_on_each
  _                                 | _              => none
}

// A written sign is never overruled, and a later part never changes the sign of the earlier ones.
claim every signs: Signs, sign: Sign {
  if after_part(signs, sign) is some(next) {
    (sign == :bare or next.is_negative == (sign == :minus))
      and (signs == :no_parts or next.is_negative == signs.is_negative)
  }
}
