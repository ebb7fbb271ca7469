# Reviews

## 2027-01-06, at 4231510
**No new bug was found.** I tried these through a separate program that imports the package:
- 200,000 texts built from known answers, with every option and choice of marks, both minus signs, and amounts at the edge of overflow. Each was read or refused as exact fractions say, and the 120,267 that were read also read back from all four styles.
- Some 200 odd texts by hand: clocks beside words, ISO 8601, signs, stray marks, words for one, text cut short, and German, French, Greek, Turkish and Japanese tables.
- With `ignores_capitals`, words of one to three characters made from every letter that has a case, in each case and with accents typed both ways. All matched as Python's case folding says.
- The five plural rules from 0 to 1,199, with and without a fraction and a minus.
- Ten kinds of hostile text of 10 MB, such as zeros, groups and unsorted combining marks. The slowest took 1.4 s.
- The README's three programs, which print what it says.

### For the owner to decide
README.md or NOTES.md already names each of these. I saw each happen, and each could hurt a user. The worst is first.
1. **With `ignores_capitals`, minutes can be read as months.** With the README's German table, `5m30s` is 5 months and 30 seconds, and `1 Std 30 m` has 30 months. With a table that has `M` for months and `m` for minutes, `1h30m` is 90 minutes, but the same text stored in upper case, `1H30M`, is 30 months and an hour. All three are refused with the choice off. The spec refuses forms that could mean two things. Should these be refused? This is NOTES.md's first question.
2. **With `ignores_capitals`, months can be read as minutes.** In English, `6M` is six minutes, though it's a common way to write six months. With the choice off, it's refused.
3. **A space before a decimal comma changes the amount.** In German, `1 Std ,5 Min` is 65 minutes, where its writer may have meant 60.5. The same slip with a point, `1h .5m` in English, is refused.
4. **ISO 8601 ignores the table's marks.** With English and `groups_thousands`, `1,000s` is 1,000 seconds, and `PT1,000S` is one.
5. **One kind of caller no longer builds.** `Options { clock_start: _, splits_days } = Options {}` passes `stet check` at 438597b, and now fails with `fields-left`, though the ticket says that programs must still build unchanged. This is NOTES.md's second question.

### What's called proved
Each rule in the README has its claim, but one gap wasn't named: nothing claims that a table keeps what it was given. In a scratch copy, I made `Vocabulary.new` ignore the decimal comma and take words for one as joiners. All 197 claims were still proved, and the tests caught both slips. Also, the claim that a minus isn't dropped covers only the ASCII one, and leaves `−` to the grammar.
