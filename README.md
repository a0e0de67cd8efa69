# equal-sums

Finds numbers that are sums of like powers in more than one way, such as 1729. Give it an exponent, the number of terms on each side, and a limit on the bases.

    $ stet build -o tmp/equal-sums
    $ tmp/equal-sums 3 2 24
    1729 = 1^3 + 12^3 = 9^3 + 10^3
    4104 = 2^3 + 16^3 = 9^3 + 15^3
    13832 = 2^3 + 24^3 = 18^3 + 20^3 (scaled by 2)
    # Equalities: 3, of which scaled copies: 1
    # Fully searched: sums from 1 to 27648, with bases up to 24
    # Complete for bases of any size: sums from 1 to 15625

Equalities are printed as they're found, by increasing sum. Bases start at 1 and may repeat. "Scaled by 2" means that dividing every base by 2 gives a smaller equality. The last line is the part of the range where a higher limit would find nothing new.

| Option | What it does |
|-|-|
| `--against N` | Gives the right side N terms |
| `--ways N` | Gives each sum with N ways or more one line, with all its ways. N is 2 or more |
| `--records` | Keeps only the lines of `--ways N` that have more ways than any before. Without `--ways`, N is 2 |
| `--from SUM`, `--to SUM` | Searches only the sums in this range, ends included. Bases whose powers are above `--to` take no time or memory, so any high limit will do |
| `--memory SIZE` | Sets the memory budget, which is 256M by default. Less gives the same output, but can be far slower |
| `--verbose` | Says on standard error how many remainder classes are searched, each time that the modulus changes |

This is Lander and Parkin's counterexample to Euler's conjecture:

    $ tmp/equal-sums 5 1 150 --against 4 | head -n 1
    61917364224 = 144^5 = 27^5 + 84^5 + 110^5 + 133^5

If one sum has more ways than the budget can hold, it's listed slowly, and more memory could turn an hour into seconds. Before the first such sum, a run says so on standard error:

    equal-sums: the sum 160 has more ways than --memory can hold, so it will be slow

Against a single power, low sums have a shortcut however high the limit is, but its table grows with the sums. If the budget can't hold it for all of the range, a run says so before it starts, and carries on:

    equal-sums: sums from 78319322445266383843 up will be slow without --memory 282M or more

No other slowness gets a warning, though a small budget can slow any search.

Ctrl-C stops a search at once, and prints the range that it finished and the `--from` that goes on from there. The exit code is 2 for a wrong argument or a budget that's too small, and 3 if the output couldn't be written.

If a signal stops a search and standard output won't take the closing lines, they go to standard error. That happens when Ctrl-C ends the reader too, as it does `tee`, or when a reader has paused and a minute has passed.

    equal-sums: the output may lack its last lines, or end partway through one
    # Records with 2 ways or more: 3, of which scaled copies: 0
    ...
    # Stopped early. To go on, run it again with --from 269358239895734 --ways 5

Their counts and range go only by lines that were written whole. But the program can't know what the reader kept, and one that's killed loses whatever was still in the pipe. So for a log that you can rely on, use `| tee -i log` or `> log`.

A budget may be more than the machine has, since a search only takes what it needs. If the tables that it has to have are beyond the machine, it prints nothing on standard output, exits with 2, and says:

    equal-sums: this machine can't supply the memory that this search needs

If the machine runs out later, the search ends with no closing lines. Either the system kills it, or it prints a stack trace and exits with 102. The whole lines that it printed are right, and none is missing below the last one's sum, so you can go on from that sum with a smaller `--memory`.

## Numbers with many ways
    $ tmp/equal-sums 3 2 450 --ways 3
    87539319 = 167^3 + 436^3 = 228^3 + 423^3 = 255^3 + 414^3 (3 ways)
    # Sums with 3 ways or more: 1, of which scaled copies: 0
    # Most ways: 3, first at 87539319
    # Fully searched: sums from 1 to 182250000, with bases up to 450
    # Complete for bases of any size: sums from 1 to 91733851

A way is a side's bases, all within the limit, whatever their order. So a sum outside the "Complete" range may have more ways with larger bases. "Most ways" gives the most on any of this run's finished lines, and the least sum with that many.

A line ends as in `(3 ways, scaled by 2)` if all the bases of all its ways have a common factor. With `--against`, a sum needs at least one way with each number of terms. Both kinds count toward N, and those with TERMS terms come first. So `--ways 2` picks just the sums that have equalities.

A line may be longer than the budget. If Ctrl-C comes partway through one, it ends after a whole way with ` ...`. That line isn't counted, its sum isn't in the searched range, and going on prints it in full. Going on never repeats a finished line.

## Records
    $ tmp/equal-sums 3 2 20000 --records
    1729 = 1^3 + 12^3 = 9^3 + 10^3 (2 ways)
    87539319 = 167^3 + 436^3 = 228^3 + 423^3 = 255^3 + 414^3 (3 ways)
    6963472309248 = 2421^3 + 19083^3 = 5436^3 + 18948^3 = 10200^3 + 18072^3 = 13322^3 + 16630^3 (4 ways)
    # Records with 2 ways or more: 3, of which scaled copies: 0
    # Most ways: 4, first at 6963472309248
    # Fully searched: sums from 1 to 16000000000000, with bases up to 20000
    # Complete for bases of any size: sums from 1 to 8001200060001

Of the lines that `--ways N` would print, this keeps the first, and then each one with more ways than every line before it. A tie isn't a record. A record may jump, as from 4 ways to 6, and then a later sum with 5 gets no line. A sum that `--ways N` wouldn't print sets no record, and nor does one below `--from`. Outside the "Complete" range, a higher limit may change the records.

So a search that's stopped after a record names a `--ways` too, which is one more than that record. Use both, and keep `--records`, to get just the rest of an unbroken run's lines:

    # Stopped early. To go on, run it again with --from 1000000001 --ways 4

## How it works
1. A table of multiword powers is built by finite differences (src/powers.stet).
2. The range is taken in increasing windows, each as wide as is quickest within the budget (src/pace.stet).
3. A window's sums are split by their remainders, with a modulus that makes most classes fit in the cache (src/split.stet). Classes that either side can't reach are discarded (src/remainders.stet), and the rest are dealt out to the cores (src/crew.stet).
4. For each class, a core lists 31-bit fingerprints of its sums (src/classes.stet), and drops those that match no other (src/sieve.stet).
5. What remains is merged in increasing order of exact value (src/merge.stet), and each equality is checked before it's printed (src/lines.stet). With `--ways`, a line is checked and written a way at a time (src/draft.stet), and goes out in pieces (src/sum_lines.stet). With `--records`, each record raises the ways that the next line needs.

If one sum has more ways than a window's lists hold, they give up most of their memory, and its ways are stored as bare bases (src/crowd.stet).

There are three shortcuts, which are taken if the budget has room for them:
- A class that holds only scaled copies is filled in from earlier equalities (src/copies.stet).
- Against a single power, and with an exponent above 1, the two smallest terms are looked up and not listed (src/pairs.stet). Such a search goes in stages, whose limits double for as long as the table fits, and a last stage does the rest without it (src/stages.stet).
- With three terms a side, sums are listed from a table of their two smallest terms (src/triples.stet).

The time grows with the number of sums, which is about LIMIT^TERMS / TERMS!. These times are for four cores with AVX-512, and the output sent to a file. With only AVX2 they're about half as long again.

| Arguments | Sums | Lines | Time | Peak memory |
|-|-:|-:|-:|-:|
| `3 2 100000` | 5 billion | 898,947 | 3.7 s | 15M |
| `3 2 100000 --ways 4` | 5 billion | 27 | 3.6 s | 15M |
| `4 2 100000` | 5 billion | 2,868 | 2.1 s | 7M |
| `6 3 3000` | 4.5 billion | 732 | 2.7 s | 44M |
| `5 1 800 --against 4` | 17 billion | 5 | 0.01 s | 6M |
| `3 2 50000 --memory 16M` | 1.3 billion | 362,724 | 1.0 s | 7M |

## What's proved, checked and tested
Each equality is checked before it's printed. That none is missed is proved only in parts, and tested as a whole.

Reading the arguments, and handing the checked lines, the counts and the finished range to the output, are only tested (src/main.stet, src/output.stet and src/summary.stet). The proofs assume the claims of Stet's libraries, and that work on several cores has a plain loop's result.

### Checked on every line, by checks that are proved
The program stops with an error rather than print an equality that fails one of these. That it never has to stop is only tested.
- Both sides add up exactly to the sum. The check multiplies the powers out, without the search's tables.
- The sides have the numbers of terms that were asked for, no base is above the limit, and one side isn't the other reordered.
- Its sum is no lower than any before it, and it hasn't come before, even with its terms reordered or its sides swapped.

With `--ways` or `--records`, these are checked in their place:
- Every way adds up exactly to the sum, has one side's number of terms and has no base above the limit. None comes twice on a line, even with its terms reordered.
- A finished line has N ways or more, and at least one for each side. With `--records`, it has more ways than every earlier line.
- A line's sum is above every earlier line's. Once the line is finished, its sum counts as searched. Until then, the searched range ends just before it.
- A long line is printed in pieces, and each begins where the last one ended.

### Proved
- A line's text shows the equality that was checked. It's marked as scaled just when its bases have a common factor, and the mark gives the greatest.
- With `--ways` or `--records`, a line's text shows the ways that were checked, their number, and the greatest common factor of all their bases if that's above 1.
- The counts at the end are those of the lines that were checked. With `--ways` or `--records`, they and "Most ways" go by just the finished lines. Counting the lines of a piece whose write was cut off is only tested.
- A piece of output only counts in full once its write has succeeded, and after lost output, finishing a window doesn't move the range. That a write which succeeds has passed on every byte is only tested.
- The range to search is the one that was asked for, up to the largest sum. No equality within the limit has a larger one.
- With `--to`, just the bases whose powers are above it are left out, and that loses no equality in the range.
- A sum is only listed the slow way after storing its ways has failed. That this fails just when they don't fit is only tested.
- In the range that's called "complete for bases of any size", no equality has a base above the limit.
- The closing lines show the range that they're given, and the `--from` to go on with is the next sum.
- After a stopped `--records`, the `--ways` to go on with is the fewest ways that the next record could have.
- Adding, subtracting, comparing and dividing wide numbers give exact answers, and so do their remainders and fingerprints. The table of powers is exact, and so are roots.

### That no equality is missed
This isn't proved from end to end. Nor is it proved that `--ways` shows every sum with enough ways, and all of its ways, or that `--records` passes over no record.

The steps under "How it works" are proved in part, as below. What joins them up is only tested, and so is trying again with a narrower window when a step runs out of room.

| Step | Proved | Only tested |
|-|-|-|
| Windows | Each window begins where the finished range ended, and the range grows by just that window | The range after a stop partway through a window's lines |
| Stages, against a single power | A stage's limit loses no equality up to its largest sum, each stage begins where the one before it ended, and the last has the full limit | That every stage is run, and takes over the records and the originals of copies |
| Listing a window's sums | The bounds on each base cut off no sum | That every base within them is tried, and its sums are kept |
| Remainder classes | Every equality's class is on the list to search, or is a class of copies, however the modulus changes | That each class on the list is searched |
| Classes of copies | They hold only scaled copies. A copy is filled in if the smaller equalities that it comes from were kept. Before a window is relied on for those, all its finds that are small enough to have copies are kept | That those were found in the first place, and that the copies are always asked for |
| Matching fingerprints | Every fingerprint that has a match is kept | Listing a class's fingerprints, and going from a match back to its bases |
| Looking up two terms, against a single power | The two smallest terms of every sum in the range are in the table of pairs, and a look-up never misses them | Which classes are searched, what is looked up, and finding the two bases |
| The table for three terms a side | Every two terms are filed under the right class and size. The sizes that are chosen for a window take in all that it needs | Listing those entries, and going from a match back to its bases |
| Merging | A way that a window found reads back unchanged, and the key that it's sorted by never falls as the sum rises | Gathering each sum's ways, and making its lines from them |

### Only tested
- The whole answer, whatever the range, the budget and the number of cores. It's compared with a plain model, brute force in Python, known results and the answers from before the program was tuned.
- A signal stops a search at once, whatever it's busy with. The search has missed nothing in its range, and going on with its `--from` makes up the whole search (test/interrupt.py).
- With `--ways` or `--records`, a stopped search ends a partly printed line after a whole way, and going on gives just the finished lines of an unbroken run (src/output.tests and test/interrupt.py).
- If the reader has gone or paused at a signal, standard error counts just the lines that were written whole, and its range has all of its lines among them (src/output.tests, test/lost_place.py and slow/paused_reader.py).
- Against a single power, a sum has the shortcut whenever the lowest limit for it would, and comes soon under any limit. The warning's sum and size are exact (src/stages.tests, src/main.tests and test/shortcut.py).
- A budget beyond the machine gives the usual answer or the refusal (test/huge_budget.py).
- A sum with more ways than a window holds loses none of them, whether the budget can store them or they're listed the slow way (src/crowd.tests).
- A sum is never taken the slow way if its ways would fit four times over, in small drawn searches on up to six cores. One with 300,000 equalities takes seconds, if the budget holds its ways and the table of pairs (test/many_ways.py).
- The warning about a sum's ways comes once, before the first slow sum's lines, and changes nothing else (test/many_ways.py).
- The whole process's peak memory is within `--memory`, on about 50 searches with budgets from 7M to about 90M. Some have ways that only just fit, and only just don't, and one has a line of 98M in a budget of 7M (test/memory.py, which needs GNU time on Linux). Others have high exponents (test/high_powers.py and slow/long_runs.py). The budget is kept by estimates of what each part takes, and of what the allocator keeps. The program only measures itself between stages.

The scripts in slow/ take over a minute each, so `stet test --scripts` leaves them out. To run one, set PROGRAM to the built program's path.
