# equal-sums

This program finds numbers that are sums of like powers in more than one way, such as 1729, which is both 1³ + 12³ and 9³ + 10³. It works with sums of any size, prints them in increasing order, and says which range it has fully searched.

## Running a search
Build it from this folder. Then give it an exponent, the number of terms on each side, and a limit on the bases. This search is for sums of two cubes, with bases up to 24:

    $ stet build -o tmp/equal-sums
    $ tmp/equal-sums 3 2 24
    1729 = 1^3 + 12^3 = 9^3 + 10^3
    4104 = 2^3 + 16^3 = 9^3 + 15^3
    13832 = 2^3 + 24^3 = 18^3 + 20^3 (scaled by 2)
    # Equalities: 3, of which scaled copies: 1
    # Fully searched: sums from 1 to 27648, with bases up to 24
    # Complete for bases of any size: sums from 1 to 15625

Bases start at 1 and may repeat. Each side is a *way* to write the sum, and reordering its terms doesn't make another. A line shows two ways, so a number with three ways gets three lines. "Scaled by 2" means that dividing every base on the line by 2 gives a smaller equality.

The *closing lines* begin with `#`. The last of them gives the part of the range where a higher limit would find nothing new. Outside that part, a higher limit may give a sum more ways, and may change the records that are described below.

| Option | What it does |
|-|-|
| `--against N` | It gives the right side N terms. Otherwise both sides have the same number. |
| `--ways N` | It gives each sum with N ways or more one line, with all its ways. N is 2 or more. |
| `--records` | It keeps only the lines of `--ways N` that have more ways than any before. Without `--ways`, N is 2. |
| `--from SUM`, `--to SUM` | They search only the sums in this range, ends included. Bases whose powers are above `--to` take no time or memory, so any high limit will do. |
| `--memory SIZE` | It sets the memory budget, which is 256M by default. Less gives the same output, but can be far slower. |
| `--verbose` | It says on standard error how many remainder classes are searched, each time that the modulus changes (see "How it works"). |

For example, this finds Lander and Parkin's counterexample to Euler's conjecture:

    $ tmp/equal-sums 5 1 150 --against 4 | head -n 1
    61917364224 = 144^5 = 27^5 + 84^5 + 110^5 + 133^5

## Numbers with many ways
    $ tmp/equal-sums 3 2 450 --ways 3
    87539319 = 167^3 + 436^3 = 228^3 + 423^3 = 255^3 + 414^3 (3 ways)
    # Sums with 3 ways or more: 1, of which scaled copies: 0
    # Most ways: 3, first at 87539319
    # Fully searched: sums from 1 to 182250000, with bases up to 450
    # Complete for bases of any size: sums from 1 to 91733851

"Most ways" gives the most on any of this run's finished lines, and the least sum with that many. A line ends as in `(3 ways, scaled by 2)` if all the bases of all its ways have a common factor. A line may be longer than the memory budget.

With `--against`, a sum needs at least one way with each number of terms. Both kinds count toward N, and the left side's come first. So `--ways 2` picks just the sums that have equalities.

## Records
    $ tmp/equal-sums 3 2 20000 --records
    1729 = 1^3 + 12^3 = 9^3 + 10^3 (2 ways)
    87539319 = 167^3 + 436^3 = 228^3 + 423^3 = 255^3 + 414^3 (3 ways)
    6963472309248 = 2421^3 + 19083^3 = 5436^3 + 18948^3 = 10200^3 + 18072^3 = 13322^3 + 16630^3 (4 ways)
    # Records with 2 ways or more: 3, of which scaled copies: 0
    # Most ways: 4, first at 6963472309248
    # Fully searched: sums from 1 to 16000000000000, with bases up to 20000
    # Complete for bases of any size: sums from 1 to 8001200060001

Of the lines that `--ways N` would print, this keeps the first, and then each one with more ways than every line before it. A tie isn't a record. A record may jump, as from 4 ways to 6, and then a later sum with 5 gets no line. A sum that `--ways N` wouldn't print sets no record, and nor does one below `--from`.

## Stopping and going on
Ctrl-C, SIGTERM or SIGHUP stops a search at once. Its closing lines then give the range that it finished, and the `--from` that goes on from there. If `--records` has finished a line, they also name a `--ways`, which is one more than that record. Use both, and keep `--records`.

    # Stopped early. To go on, run it again with --from 1000000001 --ways 4

A stop may come partway through the sum just after the finished range. With `--ways` or `--records`, that sum's line ends after a whole way with ` ...`. It isn't counted, and going on prints it in full, but never repeats a finished line. Without those options, going on prints all of that sum's lines, even those that you've seen.

If you pipe the output to another program, Ctrl-C may end that reader too, as it does `tee`. A reader that has only paused gets a minute to take the last lines, and a second Ctrl-C ends the search at once, with no range. If the reader has gone or its minute has passed, the closing lines go to standard error, after this one:

    equal-sums: the output may lack its last lines, or end partway through one

Their counts and range go only by lines that were written whole. But the program can't know what the reader kept, and one that's killed loses whatever was still in the pipe. So for a log that you can rely on, use `| tee -i log` or `> log`.

## Time and memory
The time grows with the number of sums, which is about LIMIT^TERMS / TERMS!. These times are for four cores with AVX-512, and the output sent to a file. With only AVX2 they're about half as long again.

| Arguments | Sums | Lines | Time | Peak memory |
|-|-:|-:|-:|-:|
| `3 2 100000` | 5 billion | 898,947 | 3.7 s | 15M |
| `3 2 100000 --ways 4` | 5 billion | 27 | 3.6 s | 15M |
| `4 2 100000` | 5 billion | 2,868 | 2.1 s | 7M |
| `6 3 3000` | 4.5 billion | 732 | 2.7 s | 44M |
| `3 2 50000 --memory 16M` | 1.3 billion | 362,724 | 1.0 s | 7M |
| `5 1 800 --against 4` | 17 billion | 5 | 0.01 s | 6M |

The last search is quick because it has a *shortcut*. When one side is a single power, the other has three terms or more, and the exponent is above 1, the program looks up the two smallest terms in a table, and needn't try each pair. Low sums have this shortcut however high the limit is, but its table grows with the sums. If the budget can't hold it for all of the range, the program says so on standard error before it starts:

    equal-sums: sums from 78319322445266383843 up will be slow without --memory 282M or more

Any search is slow on a sum that has more ways than the budget can hold, and more memory could turn an hour into seconds. The program says so once, before the first such sum:

    equal-sums: the sum 160 has more ways than --memory can hold, so it will be slow

After either warning the search carries on, with the same output and exit code. No other slowness gets a warning, though a small budget can slow any search.

## Refusals and failures
The exit code is 2 for a wrong argument or a refused search, and 3 if the output couldn't be written.

The budget covers the whole process, so the least is about 7M. If the tables that a search has to have don't fit, it's refused before it starts, with the size that it needs. A budget may be more than the machine has, since a search only takes what it needs. But if those tables are beyond the machine, it prints nothing on standard output, and says:

    equal-sums: this machine can't supply the memory that this search needs

If the machine runs out later, the search ends with no closing lines. Either the system kills it, or it prints a stack trace and exits with 102. The whole lines that it printed are right, and none is missing below the last one's sum, so you can go on from that sum with a smaller `--memory`.

## What's proved and what's only tested
The proofs assume that Stet's libraries do what they claim, and that work on several cores gives the same result as on one.

**Every line is checked before it's printed, and the checks are proved.** They multiply the powers out, without the search's tables. The program stops with an error rather than print a line that breaks one of these rules. That it never has to stop is only tested.
- Each way adds up exactly to the sum, has the right number of terms, and has no base above the limit.
- The sums never fall. No equality comes twice, and no way comes twice on a line, even with the terms reordered or the sides swapped.
- With `--ways` or `--records`, no sum has two lines, and a finished line has N ways or more, with at least one for each side. A record has more ways than every earlier line.

**These things are proved.**
- A line's text shows the ways that were checked, and any count of them is right. It's marked as scaled just when its bases have a common factor, and the mark gives the greatest.
- The closing counts and "Most ways" are those of the finished lines that were checked. Lines only count once their write has succeeded, and the searched range doesn't move on once output has been lost. It's only tested that such a write passes on every byte, and that the lines of one that was cut off partway are counted correctly.
- The range to search is the one that you asked for, up to the largest possible sum. Leaving out the bases whose powers are above `--to` loses no equality.
- In the range that's called "complete for bases of any size", no equality has a base above the limit.
- After a stop, the `--from` to go on with is the first sum after the finished range, and any `--ways` is the fewest that the next record could have.
- The arithmetic on large numbers is exact, and so is the table of powers.

**That none is missed isn't proved from end to end.** Nor is it proved that `--ways` shows every sum with enough ways, and all of its ways, or that `--records` passes over no record. Only parts of the search are proved.
- It's proved that each stretch of the range begins where the one before it ended. That it runs them all, and that the range is right after a stop partway through one, are only tested.
- It's proved that the rules for discarding bases, remainders and unmatched sums lose no equality, and that the shortcut's table has every pair that's needed. That the search then tries all that's left, and that the shortcut looks up the right sums, are only tested.
- Some scaled copies are made from smaller equalities, and not searched for. It's proved that they're all made, when they're asked for, if the smaller ones were found. That both of those happen is only tested.
- It's only tested that the search tries again when it runs out of room, and that it turns all that it finds into lines.

The tests compare whole answers with a plain model, brute force in Python, known results and the answers from before the program was tuned. They vary the range, the budget and the number of cores.

**These things are only tested, too.**
- The arguments are read correctly, and the checked lines, their counts and their range reach the output intact.
- A signal stops a search at once, and going on makes up the whole search. The closing lines are right even if the reader has gone or paused.
- Low sums have the shortcut, and the warnings and the refusals come as described above. In small searches on up to six cores, a sum is never slow for lack of room if its ways would fit four times over.
- The whole process stays within `--memory`. That's measured on about 50 searches, with budgets from 7M to about 90M. The program keeps to the budget by estimates of what each part takes, and of what the allocator keeps. It only measures itself between the stages of a search with the shortcut.

`stet prove` checks the proofs, and `stet test --scripts` runs the tests. Those of memory need GNU time on Linux. The scripts in slow/ take over a minute each, so they're left out. To run one, set PROGRAM to the built program's path.

## How it works
The command line becomes a request (src/main.stet and src/request.stet), and the budget is divided among the tables and the cores (src/budget.stet). One thread watches for signals (src/stopping.stet) while another runs the search (src/driver.stet and src/search.stet), which goes like this.
1. A table of multiword powers is built by finite differences (src/powers.stet).
2. The range is taken in increasing *windows*, each as wide as is quickest within the budget (src/pace.stet).
3. Equal sums leave equal remainders, so a window's sums are split into *classes* by their remainders, with a modulus that makes most classes fit in the cache (src/split.stet). Classes that either side can't reach are discarded (src/remainders.stet), and the rest are dealt out to the cores (src/crew.stet).
4. For each class, a core lists 31-bit fingerprints of its sums (src/classes.stet), and drops those that match no other (src/sieve.stet).
5. What remains is merged in increasing order of exact value (src/merge.stet). If one sum has more ways than a window's lists hold, they give up most of their memory, and its ways are stored as bare bases (src/crowd.stet).
6. Each line is checked as it's added to a *piece* of the output (src/lines.stet, or src/sum_lines.stet with `--ways`). Each piece is checked against the last and counted (src/transcript.stet), and then it's written (src/output.stet).

Three things save time, if the budget has room for them.
- A class that holds only scaled copies is filled in from earlier equalities (src/copies.stet).
- The shortcut against a single power has a table of pairs (src/pairs.stet). Such a search goes in *stages*, whose limits double for as long as the table fits, and a last stage does the rest without it (src/stages.stet).
- With three terms a side, sums are listed from a table of their two smallest terms (src/triples.stet).
