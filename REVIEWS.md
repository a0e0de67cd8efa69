# Reviews

## 2027-01-07, after `--records` (37c8675)
**I found no bug.**

### What I tried
- About 2,400 drawn searches against a separate brute force: exponents up to 20, up to 40 terms, `--against`, `--ways`, `--records`, ranges, budgets from 7M to 256M, and one to four cores. None differed. Two small-budget searches were cut off at 30 s, and weren't compared.
- Known answers: the sixth taxicab number, the 161,436 Pythagorean triples up to 100,000, and small equalities planted under a large shared term, in sums of about 63 bits.
- Nine `--records` and `--ways` searches, stopped by signals about 370 times in all, going on as told. Each gave just the lines of an unbroken run.
- Peak memory on about 600 more searches, for their first few seconds. A third had the least budget that's accepted, or a little more. None went over, and the closest used 98%.
- Exponents up to 300,000, three terms with barely room for their table, the largest numbers that each argument takes, repeated options, and a full or closed output.
- The ticket's times. `3 2 100000 --records` took 4.0 s, against 4.6 s with `--ways 2`. `2 2 3000 --records` took 0.2 s, against 0.7 s.

### For the owner to decide
README.md or NOTES.md allows each of these, but they could hurt a user. The worst is first.
1. **A slightly higher limit can make a search 200 times slower, with no warning, in the default budget.** `5 1 9000 --against 4` prints its 13th line, for 1872^5, after 0.7 s. `5 1 10000 --against 4` prints it after 167 s, and falls further behind as it goes. The table of pairs no longer fits, so it uses 7M of its 256M. With `--memory 400M` that line takes 1.3 s, and with `--to 22989483914821632` it takes 0.1 s, but nothing tells the user so. Should it name the budget that it needs to be quick?
2. **A reader that has paused can be left with half a line, and no range.** I piped `3 2 100000` to a reader that didn't read, as a pager doesn't, and sent one Ctrl-C. After a minute the output ended with `606932928 = 544^3 + 764^3 = 671^3 + 673^`, and standard error said that the grace period ran out. NOTES.md says that the range is lost, but not that a line may be cut.
3. **Without `--ways`, going on after a stop can repeat any number of lines.** `1 6 1000 --from 200`, stopped after a second, printed 2,680,076 equalities and said to go on with `--from 200`. Joining the two outputs gives each of those twice, and the closing lines don't say so.
4. **A record outside the "Complete" range looks like any other.** `2 2 73 --records` ends with 5525 and `(5 ways)`, though 5525 has 6, one of them with the base 74. Only the last closing line shows that it's in doubt.
5. **An equality that only pads a shorter one has no mark.** 4,500 of the 22,529 lines of `3 3 100` have a term on both sides, as in `1730 = 1^3 + 1^3 + 12^3 = 1^3 + 9^3 + 10^3`.

## 2027-01-07, a second review of the same code (f0dc606)
**I found one bug: a search can go over `--memory`.** I found no wrong or missing line.

### The bug
**With a high exponent and a small budget, the process takes up to 10% more than its budget.**
- **Input:** `60 4 700 --memory 13M`, on four cores. This measures it:

      /usr/bin/time -f %M timeout -s INT 60 tmp/main 60 4 700 --memory 13M

- **The right answer:** a peak of at most 13,312K. The spec has the search work "within a memory budget", and rule 6 in NOTES.md says that the whole process stays within it.
- **What it did:** five of seven runs on an idle machine went over, with no warning, and peaked at 13,940K to 14,624K. The three that I timed were over after 6 to 12 s. The peak varies, so one run within the budget doesn't show that it's mended.

These went over too. The last three shared the cores with other searches.

| Arguments | Budget | Highest peak | Runs that went over |
|-|-:|-:|-:|
| `60 4 500 --memory 13M`, which ends in 12 s | 13,312K | 14,556K | 1 of 3 |
| `60 4 700 --memory 10M` | 10,240K | 10,652K | 2 of 3 |
| `36 4 600 --memory 9M` | 9,216K | 9,416K | 1 of 3 |
| `30 4 800 --memory 10M` | 10,240K | 10,884K | 1 of 1 |
| `40 10 33 --memory 9M` | 9,216K | 9,488K | 1 of 1 |
| `60 4 1200 --memory 16M` | 16,384K | 17,564K | 1 of 1 |

I only saw it with exponents from 30 to 60 and budgets from 9M to 16M. On one core, `60 4 700 --memory 13M` peaked at 7,496K. In the default budget, `100 8 100` crept from 80% after 95 s to 91% after six minutes, and was still there when I stopped it at nine and a half.

### What I tried
- Peak memory over longer runs than the last review's: about 200 searches of up to 15 s to 10 minutes each, most with high exponents. That found the bug.
- About 1,200 drawn searches against a separate brute force, of which about 660 had lines. Most were narrow ranges under large limits, up to about 20 million, some around 2^62, 2^63 and 2^64, and some around a scaled known equality. The rest were wide ranges, in searches of up to 60 million sums. None differed. One was cut off at 40 s (see 2 below), and matched in the default budget.
- Speed, for exponents from 5 to 500 with up to 12 terms, and for 19 kinds of search as the limit goes from 1,000 to 3 million, in 256M and 3G. The only cliff was the last review's first gap.
- Its surroundings: `nohup`, `timeout`, suspending and continuing, a non-blocking pipe, a reader that paused for 15 minutes, a closed or full standard error, and limits on file size, stack and open files. Each gave the right lines or the right error.
- Other spellings of sizes and sums, and budgets far above the machine's memory.

### For the owner to decide
The last review's five still stand. These are new, and the worst is first.
1. **Ctrl-C loses the range if the output goes through a pipe.** With `3 2 1000000 --records | tee log`, Ctrl-C ends `tee` too. The log then has the records but no closing lines, and standard error is empty, so nothing says where to go on from. `tee -i` and `> log` keep them. Should the range go to standard error when it can't be printed, or README.md mention `tee -i`?
2. **A budget that's near a large table's size is very slow, with no warning.** `2 2 12945205 --from 144863608726127 --to 144863641822517 --records` takes 14 s in the default budget. With `--memory 146M` it had covered a tenth of that range after 60 s. README.md allows this.
3. **A budget that the machine can't supply ends in a stack trace.** `3 2 1000000000000 --memory 1000T` prints "The program ran out of memory" and exits with 102, a code that README.md doesn't list. Without `--memory`, such a search is refused with the size that it needs, however far that's beyond the machine.
