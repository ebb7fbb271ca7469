// Why a text was refused, and where.

import ./span { Count, Unit }

pub type Problem =
  | expected_number
  | missing_unit
  | unknown_unit
  | repeated_unit(Unit)
  | mixed_signs
  | inexact_fraction(Count)
  | overflow
  | out_of_order
  | bad_clock
  | ambiguous_clock
  | ambiguous_sign
  | ambiguous_unit
  | ambiguous_comma
  | bad_number

Problem is Shown {
  fn text(self) -> Text {
    match self {
      :expected_number => "expected a number"
      :missing_unit => "this number needs a unit"
      :unknown_unit => "this isn't a known unit"
      :repeated_unit(unit) => "{unit.name}s are given twice"
      :mixed_signs => "the parts have different signs"
      :inexact_fraction(count) => "this isn't a whole number of {count.name}"
      :overflow => "the duration is too large"
      :out_of_order => "in ISO 8601 the longer units come first, and a time follows a T"
      :bad_clock => "a clock has at most three fields, and each after the first is from 00 to 59"
      :ambiguous_clock => "this could be hours and minutes, or minutes and seconds"
      :ambiguous_sign => "a clock after a negative part needs a minus of its own"
      :ambiguous_unit => "here this could mean months or minutes"
      :ambiguous_comma => "this comma could be a decimal point or a thousands separator"
      :bad_number => "a point or a comma is out of place in this number"
    }
  }
}

// `start` and `end` are byte offsets, and `text[start..end]` is what's at fault. That's empty if
// the text stops too soon.
pub data ParseError { problem: Problem, start: Size, end: Size }

// Whether the text can be sliced by the offsets, and they mark something unless the text has ended.
pub spec fn ParseError.points_into(self, text: Str) -> Bool {
  text.is_boundary(@start)
    and text.is_boundary(@end)
    and (@start < @end or @start == @end == text.size)
}

ParseError is Shown {
  fn text(self) -> Text { "at byte {@start}: {@problem}" }
}
