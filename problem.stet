// Why a text was refused, and where.

import ./span { Unit }

pub type Problem = repeated_unit(Unit) | mixed_signs | inexact_fraction(Unit) | overflow

Problem is Shown {
  fn text(self) -> Text {
    match self {
      :repeated_unit(unit) => "{unit.name}s are given twice"
      :mixed_signs => "the parts have different signs"
      :inexact_fraction(unit) => "these {unit.name}s aren't a whole number of {unit.count.name}"
      :overflow => "the duration is too large"
    }
  }
}
