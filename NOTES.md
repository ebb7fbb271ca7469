# Notes

## Open questions about the spec
- **Is 1.5 days exact?** The spec keeps days apart from exact time, and a calendar day can last 23 or 25 hours. So a fraction of a day is refused, unless the caller sets `splits_days`.
- **Does the minus in `-1h 30m` cover both parts?** It does here, as in Go and the SQL standard. Postgres would subtract only the hour.
- **Can a duration have counts of different signs?** No. Text with mixed signs is refused, so such a duration could never be read back, and none can be made.
- **Can a table leave units out?** Any but months, days and seconds, without which some durations couldn't be printed.
- **Is `1h30m` ambiguous if the table's `m` (or `M`) means months?** It's read as the table says, as an hour and 30 months. Only a word for minutes is ever doubted. Doubting one for months too would refuse that, and a month and 30 seconds could no longer print as `1m30s`.
- **Is `1.500 Sekunden` ambiguous?** The point is decimal in every table, so it's 1.5 seconds, though a German writer may mean 1500. `1,500` is refused outside ISO 8601. A table could instead name its decimal mark.
- **With `splits_days`, is `0.5w 0.5d` four days?** Each part is split by itself, so it's 3 days and 24 hours. The fractions could instead be added up first.

## Rules that must always hold
1. Whatever I print, in any style and with any table, reads back as the same three counts.
2. My months never turn into days or time, and my whole days never turn into time.
3. I get exactly the amount that was written, or an error. Nothing is rounded, and nothing wraps around.
4. Text that could mean two things is refused. A bare 1:30 is read only if I've said what it starts with.
5. A repeated unit or mixed signs are refused, and each error points to the place in the text.
6. No text can crash or hang my program.

## Other rules
- A minus goes on the first part alone or on every part. A part's sign counts even if the part is zero, so `0h -30m` has mixed signs. In ISO 8601, only a minus before the P covers other parts, and they can't then have signs of their own.
- Spaces of any kind may surround a duration, and the Unicode minus sign is a minus. Digits are ASCII.
- Outside ISO 8601, parts may come in any order.
- In every style, only the first number may start with its point, as in `.5h` or `PT.5S`. So `1h.30m` and `PT1H,30M` are refused.
- A clock's first field may be any size. The others have two digits, from 00 to 59, and only the last may have a fraction. A clock counts as giving each of its units, so `1:05:30 2s` repeats seconds.
- A word for minutes that also begins any of the table's words for months is refused if the text has years, weeks or days but no months, unless it comes right after weeks, days or hours, with no shorter unit before those and no years after it. So `3d6m` and `1h30m 3d` are read, `6m3d` and `3d6m1y` aren't, and a year and six minutes prints as `1y0d6m`.
- ISO 8601 is read in either case, and any part may have a fraction. Its alternative form, `P0001-02-03`, isn't read.
- Printing uses the longest units that the table has, so 30 days is `4w2d` in English. What's too small for them is a fraction of the smallest. ISO 8601 is printed without weeks.
- The clock style leaves the clock out if there are months or days but no time.
- The worded style has one singular, for exactly 1, and one plural. It puts the table's first joiner before the last part, and commas elsewhere.
