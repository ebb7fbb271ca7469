# Notes

## Rules that must always hold
1. Whatever I print, in any style and with any marks, plural rule and words, reads back as the same three counts.
2. My months never turn into days or time, and my whole days never turn into time.
3. I get exactly the amount that was written, or an error. Nothing is rounded, and nothing wraps around.
4. Text that could mean two things is refused. A bare 1:30 is read only if I've said what it starts with.
5. A repeated unit or mixed signs are refused, and each error marks its place in the text just as it was typed.
6. No text can crash or hang my program.
7. Outside ISO 8601, a point or a comma between two digits means just what my table says, or the text is refused.
8. Ignoring capitals has no bearing on which tables are accepted, or on what they print.

## Other rules
- With `splits_days`, each part is split by itself, so `0.5w 0.5d` is 3 days and 24 hours.
- A minus goes on the first part alone or on every part, so the one in `-1h 30m` covers both. A part's sign counts even if the part is zero, so `0h -30m` has mixed signs. In ISO 8601, only a minus before the P covers other parts, and they can't then have signs of their own.
- Spaces of any kind may surround a duration, and the Unicode minus sign is a minus. Digits are ASCII.
- Outside ISO 8601, parts may come in any order.
- In every style, only the first number may start with its point, as in `.5h` or `PT.5S`. So `1h.30m` and `PT1H,30M` are refused. With a decimal comma, no number outside ISO 8601 may start with either mark.
- Where thousands are grouped, the first group has one to three digits and doesn't start with 0, and the others have three. Groups are never required, and fractions and clocks have none.
- A bad number's error marks the whole number or clock, with its sign. If a clock has another fault in an earlier field, that's reported instead.
- A word for one needs a space and then a unit word. One that starts with a P is read like any other, and never keeps ISO 8601 from being read.
- A clock's first field may be any size. The others have two digits, from 00 to 59, and only the last may have a fraction. A clock counts as giving each of its units, so `1:05:30 2s` repeats seconds.
- ISO 8601 is read in either case, and any part may have a fraction. Its alternative form, `P0001-02-03`, isn't read.
- Printing uses the longest units that the table has, so 30 days is `4w2d` in English. What's too small for them is a fraction of the smallest. ISO 8601 is printed without weeks.
- The clock style leaves the clock out if there are months or days but no time.
- A few word is read, matched and checked like the row's other words.
- With `ignores_capitals`, a word matches even if its capitals have another length, as `aß` and `ASS` do.
- With `ignores_capitals`, the table's own spelling wins even where only the other meaning would fit. So if `y` is a joiner and `Y` is years, `1H Y 2S` is refused.
- The demo shows each tab or line break as one plain space, and CR LF is one line break. Its marks start under the fault and are as wide as it is on a terminal, with one mark at least.
- The worded style puts the table's first joiner before the last part, and commas elsewhere.
