# Reviews

## 2027-01-07, after `--records` (37c8675)
**I found no bug.**

### What I tried
- About 2,400 drawn searches against a separate brute force: exponents up to 20, up to 40 terms, `--against`, `--ways`, `--records`, ranges, budgets from 7M to 256M, and one to four cores. None differed. Two small-budget searches were cut off at 30 s, and weren't compared.
- Known answers: the sixth taxicab number, the 161,436 Pythagorean triples up to 100,000, and small equalities planted under a large shared term, in sums of about 63 bits.
- Nine `--records` and `--ways` searches, stopped by signals about 370 times in all, going on as told. Each gave just the lines of an unbroken run.
- Peak memory on about 600 more searches, for their first few seconds. A third had the least budget that's accepted, or a little more. None went over, and the closest used 98%.
- Exponents up to 300,000, three terms with barely room for their table, the largest numbers that each argument takes, repeated options, and a full or closed output.
- The ticket's times. `3 2 100000 --records` took 4.0 s, against 4.6 s with `--ways 2`. `2 2 3000 --records` took 0.2 s, against 0.7 s.

### For the owner to decide
README.md or NOTES.md allows each of these, but they could hurt a user. The worst is first.
1. **A slightly higher limit can make a search 200 times slower, with no warning, in the default budget.** `5 1 9000 --against 4` prints its 13th line, for 1872^5, after 0.7 s. `5 1 10000 --against 4` prints it after 167 s, and falls further behind as it goes. The table of pairs no longer fits, so it uses 7M of its 256M. With `--memory 400M` that line takes 1.3 s, and with `--to 22989483914821632` it takes 0.1 s, but nothing tells the user so. Should it name the budget that it needs to be quick?
2. **A reader that has paused can be left with half a line, and no range.** I piped `3 2 100000` to a reader that didn't read, as a pager doesn't, and sent one Ctrl-C. After a minute the output ended with `606932928 = 544^3 + 764^3 = 671^3 + 673^`, and standard error said that the grace period ran out. NOTES.md says that the range is lost, but not that a line may be cut.
3. **Without `--ways`, going on after a stop can repeat any number of lines.** `1 6 1000 --from 200`, stopped after a second, printed 2,680,076 equalities and said to go on with `--from 200`. Joining the two outputs gives each of those twice, and the closing lines don't say so.
4. **A record outside the "Complete" range looks like any other.** `2 2 73 --records` ends with 5525 and `(5 ways)`, though 5525 has 6, one of them with the base 74. Only the last closing line shows that it's in doubt.
5. **An equality that only pads a shorter one has no mark.** 4,500 of the 22,529 lines of `3 3 100` have a term on both sides, as in `1730 = 1^3 + 1^3 + 12^3 = 1^3 + 9^3 + 10^3`.
