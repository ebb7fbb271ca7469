# Reviews
The owner has since settled every question below. Minutes that were read as months, the space before a decimal comma and the demo's underline are fixed, and the rest stay as they are.

## 2027-01-06, at 4231510
**No new bug was found.** I tried these through a separate program that imports the package:
- 200,000 texts built from known answers, with every option and choice of marks, both minus signs, and amounts at the edge of overflow. Each was read or refused as exact fractions say, and the 120,267 that were read also read back from all four styles.
- Some 200 odd texts by hand: clocks beside words, ISO 8601, signs, stray marks, words for one, text cut short, and German, French, Greek, Turkish and Japanese tables.
- With `ignores_capitals`, words of one to three characters made from every letter that has a case, in each case and with accents typed both ways. All matched as Python's case folding says.
- The five plural rules from 0 to 1,199, with and without a fraction and a minus.
- Ten kinds of hostile text of 10 MB, such as zeros, groups and unsorted combining marks. The slowest took 1.4 s.
- The README's three programs, which print what it says.

### For the owner to decide
README.md or NOTES.md already names each of these. I saw each happen, and each could hurt a user. The worst is first.
1. **With `ignores_capitals`, minutes can be read as months.** With the README's German table, `5m30s` is 5 months and 30 seconds, and `1 Std 30 m` has 30 months. With a table that has `M` for months and `m` for minutes, `1h30m` is 90 minutes, but the same text stored in upper case, `1H30M`, is 30 months and an hour. All three are refused with the choice off. The spec refuses forms that could mean two things. Should these be refused? This is NOTES.md's first question.
2. **With `ignores_capitals`, months can be read as minutes.** In English, `6M` is six minutes, though it's a common way to write six months. With the choice off, it's refused.
3. **A space before a decimal comma changes the amount.** In German, `1 Std ,5 Min` is 65 minutes, where its writer may have meant 60.5. The same slip with a point, `1h .5m` in English, is refused.
4. **ISO 8601 ignores the table's marks.** With English and `groups_thousands`, `1,000s` is 1,000 seconds, and `PT1,000S` is one.
5. **One kind of caller no longer builds.** `Options { clock_start: _, splits_days } = Options {}` passes `stet check` at 438597b, and now fails with `fields-left`, though the ticket says that programs must still build unchanged. This is NOTES.md's second question.

### What's called proved
Each rule in the README has its claim, but one gap wasn't named: nothing claims that a table keeps what it was given. In a scratch copy, I made `Vocabulary.new` ignore the decimal comma and take words for one as joiners. All 197 claims were still proved, and the tests caught both slips. Also, the claim that a minus isn't dropped covers only the ASCII one, and leaves `−` to the grammar.

## 2027-01-06, at a8b3d89
**I found no bug in the package, and a small one in the demo.** I looked where the review above didn't, through separate programs that import the package:
- Older versions. With `ignores_capitals` off, 352,600 generated texts got the same counts, error and printed text as at 438597b. So did 338,000 as at f29094c, with tables that use nothing newer.
- 12,000 generated tables. Each was accepted or refused as a separate model says. In the 6,400 that were accepted, every listed word kept its meaning with `ignores_capitals` and without, and reversing the rows changed nothing.
- 80,000 durations printed by Go's `Duration`, Java's `Duration` and `Period`, and Python's `timedelta`. With `english`, each was read exactly, except Java's mixed signs and Python's negative ones, which were refused as documented.
- JavaScript and WebAssembly builds, and eight tasks that share a table. Each agreed with the plain native build on 134,642 texts, which included every unit at the edge of overflow.
- Tables of up to a million words. The time grew in step with the size, to 1 s.
- Some 150 odd texts by hand, such as ranges, times of day, lists and invisible characters, and the demo with odd arguments.

### Bug
1. **The demo underlines the wrong place after wide spaces or a tab.** Run `tmp/demo '1h　30m　2h'`, whose spaces are U+3000, as a Japanese keyboard types them. The README says that the demo underlines the fault, so `^^` should be under `2h`, nine columns in. It's seven columns in, under the space. With `$'1h\t2h'`, it's under the tab. The package's byte offsets aren't at fault.

### For the owner to decide
NOTES.md already names each of these, and I saw each happen. The worst is first. The five above are still open.
1. **Minutes can be read as months without `ignores_capitals` too.** With a French table that has `m` for months and `min` for minutes, `1h30m` is 30 months and an hour, and `5m30s` is 5 months and 30 seconds. An answer to the first question above that only covers capitals would leave these.
2. **A leading minus covers later words, though not a later clock.** `-1 day, 23:00:00` is refused, since it could be minus 1 hour or minus 47. But `-1 day, 23 hours` is read as minus a day and minus 23 hours, though a program that prints each count with its own sign would mean plus 23. The worded style prints negative durations this way, so it would have to change too.
3. **A zero can make signs mixed.** `P-1D` is minus a day. With every field written out, as `P0Y0M-1DT0H0M0S`, it's refused for mixed signs, though it has only one meaning.
