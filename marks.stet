// What a point and a comma mean inside a number. ISO 8601 has its own rule.

pub table DecimalMark | byte: Ascii {
  point               | '.'
  comma               | ','
}

pub data Marks {
  decimal: DecimalMark = :point,
  // With this, the other mark may group thousands in what's read, as in 1,000.5 or 1.000,5.
  groups_thousands: Bool = false,
}

pub const either_mark = ascii_set(".,")

// A set that has only the decimal mark.
internal fn Marks.decimal_set(self) -> AsciiSet {
  if @decimal == :point { "." } else { "," }
}

// Whether a mark that's out of place between two digits makes a bad number. With the default marks,
// it's refused as an ambiguous comma, or as whatever it makes of the text.
internal fn Marks.are_strict(self) -> Bool { @decimal == :comma or @groups_thousands }
