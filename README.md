# equal-sums

Finds numbers that are sums of like powers in more than one way, such as 1729. Give it an exponent, the number of terms on each side, and a limit on the bases.

    $ stet build -o tmp/equal-sums
    $ tmp/equal-sums 3 2 24
    1729 = 1^3 + 12^3 = 9^3 + 10^3
    4104 = 2^3 + 16^3 = 9^3 + 15^3
    13832 = 2^3 + 24^3 = 18^3 + 20^3 (scaled by 2)
    # Equalities: 3, of which scaled copies: 1
    # Fully searched: sums from 1 to 27648, with bases up to 24
    # Complete for bases of any size: sums from 1 to 15625

Equalities are printed as they're found, by increasing sum. Bases start at 1 and may repeat. "Scaled by 2" means that dividing every base by 2 gives a smaller equality. The last line is the part of the range where a higher limit would find nothing new.

| Option | What it does |
|-|-|
| `--against N` | Gives the right side N terms |
| `--from SUM`, `--to SUM` | Searches only the sums in this range, ends included |
| `--memory SIZE` | Sets the memory budget, which is 256M by default. Less is slower, and gives the same output |
| `--verbose` | Says on standard error how many remainder classes are searched |

This is Lander and Parkin's counterexample to Euler's conjecture:

    $ tmp/equal-sums 5 1 150 --against 4 | head -n 1
    61917364224 = 144^5 = 27^5 + 84^5 + 110^5 + 133^5

Ctrl-C stops a search, and prints the range that it finished and the `--from` that goes on from there. The exit code is 2 for a wrong argument or a budget that's too small, and 3 if the output couldn't be written.

## How it works
1. A table of multiword powers is built by finite differences (src/powers.stet).
2. The sums are split by their remainders. Classes that either side can't reach are discarded (src/remainders.stet), and the rest are dealt out to the cores (src/split.stet).
3. The range is taken in increasing windows, each as wide as the budget allows (src/pace.stet). For each class, a core lists the window's sums (src/sums.stet), drops those whose one-word fingerprint matches no other (src/sieve.stet), and sorts what remains by exact value (src/worker.stet).
4. The cores' sums are merged in increasing order (src/search.stet), and each equality is checked before it's printed (src/equality.stet).

The time grows with the number of sums, which is about LIMIT^TERMS / TERMS!. On four cores at 2.1 GHz:

| Arguments | Sums | Equalities | Time |
|-|-:|-:|-:|
| `6 3 2000` | 1.3 billion | 455 | 3 s |
| `3 2 100000` | 5 billion | 898,947 | 9 s |
| `4 2 250000` | 31 billion | 7,372 | 49 s |

## What's proved, checked and tested
**Checked on every equality, by a check that's proved:** both sides add up exactly to the sum, and one isn't the other reordered. The check multiplies the powers out without the search's tables, and the program stops with an error rather than print one that fails it.

**Proved:**
- An equality's scale is the greatest common divisor of all of its bases.
- The list of possible remainder classes has the class of every equality. Dealing them all out, and searching them, is only tested.

**Only tested,** against a plain model, brute force in Python and known results:
- Nothing is missed in the range that's reported, even after Ctrl-C.
- Each equality comes once and in order, whatever the budget and the number of cores.
- The table of powers, and the wording of each line, including its mark.

The memory budget is kept by estimates of what each part takes. Those are tested, and the whole program's peak was measured by hand, with budgets from 7M to 281M.
