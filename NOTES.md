# Notes

## Open questions about the spec
- **Is 1.5 days exact?** The spec keeps days apart from exact time, and a calendar day can last 23 or 25 hours. So a fraction of a day is refused, unless the caller says that it's a fraction of 24 hours.
- **Does the minus in `-1h 30m` cover both parts?** It does here, as in Go and the SQL standard. Postgres would subtract only the hour.
- **Can a duration have counts of different signs?** No. Text with mixed signs is refused, so such a duration could never be read back, and none can be made.
- **Can a table leave units out?** Any but months, days and seconds, without which some durations couldn't be printed.

## Rules that must always hold
1. Whatever I print, in any style and with any table, reads back as the same three counts.
2. My months never turn into days or time, and my whole days never turn into time.
3. I get exactly the amount that was written, or an error. Nothing is rounded, and nothing wraps around.
4. Text that could mean two things is refused. A bare 1:30 is read only if I've said what it starts with.
5. A repeated unit or mixed signs are refused, and each error points to the place in the text.
6. No text can crash or hang my program.
