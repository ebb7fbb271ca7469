// Reads and prints written durations, such as 1h30m, 2 weeks and 3 days, 1:05:30 and P1Y2M. A
// duration is a Span, which has separate counts of months, days and nanoseconds.

pub module

must not panic

import ./span

pub type UnitSize = span.UnitSize

pub type Count = span.Count

pub type Span = span.Span
pub type MixedSigns = span.MixedSigns
pub type Unit = span.Unit
