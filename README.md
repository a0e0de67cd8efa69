# equal-sums

Finds numbers that are sums of like powers in more than one way, such as 1729. Give it an exponent, the number of terms on each side, and a limit on the bases.

    $ stet build -o tmp/equal-sums
    $ tmp/equal-sums 3 2 24
    1729 = 1^3 + 12^3 = 9^3 + 10^3
    4104 = 2^3 + 16^3 = 9^3 + 15^3
    13832 = 2^3 + 24^3 = 18^3 + 20^3 (scaled by 2)
    # Equalities: 3, of which scaled copies: 1
    # Fully searched: sums from 1 to 27648, with bases up to 24
    # Complete for bases of any size: sums from 1 to 15625

Equalities are printed as they're found, by increasing sum. Bases start at 1 and may repeat. "Scaled by 2" means that dividing every base by 2 gives a smaller equality. The last line is the part of the range where a higher limit would find nothing new.

| Option | What it does |
|-|-|
| `--against N` | Gives the right side N terms |
| `--from SUM`, `--to SUM` | Searches only the sums in this range, ends included |
| `--memory SIZE` | Sets the memory budget, which is 256M by default. Less can be slower, and gives the same output |
| `--verbose` | Says on standard error how many remainder classes are searched, each time that the modulus changes |

This is Lander and Parkin's counterexample to Euler's conjecture:

    $ tmp/equal-sums 5 1 150 --against 4 | head -n 1
    61917364224 = 144^5 = 27^5 + 84^5 + 110^5 + 133^5

Ctrl-C stops a search, and prints the range that it finished and the `--from` that goes on from there. The exit code is 2 for a wrong argument or a budget that's too small, and 3 if the output couldn't be written.

## How it works
1. A table of multiword powers is built by finite differences (src/powers.stet).
2. The range is taken in increasing windows, each as wide as is quickest within the budget (src/pace.stet).
3. A window's sums are split by their remainders, with a modulus that makes most classes fit in the cache (src/split.stet). Classes that either side can't reach are discarded (src/remainders.stet), and the rest are dealt out to the cores (src/crew.stet).
4. For each class, a core lists 31-bit fingerprints of its sums (src/classes.stet), and drops those that match no other (src/sieve.stet).
5. What remains is merged in increasing order of exact value (src/merge.stet), and each equality is checked before it's printed (src/equality.stet).

There are three shortcuts, which are taken if the budget has room for them:
- A class that holds only scaled copies is filled in from earlier equalities (src/copies.stet).
- Against a single power, the two smallest terms are looked up and not listed (src/pairs.stet).
- With three terms a side, sums are listed from a table of their two smallest terms (src/triples.stet).

The time grows with the number of sums, which is about LIMIT^TERMS / TERMS!. These times are for four cores with AVX-512, and the output sent to a file. With only AVX2 they're about half as long again.

| Arguments | Sums | Equalities | Time | Peak memory |
|-|-:|-:|-:|-:|
| `3 2 100000` | 5 billion | 898,947 | 3.7 s | 15M |
| `4 2 100000` | 5 billion | 2,868 | 2.1 s | 7M |
| `6 3 3000` | 4.5 billion | 732 | 2.7 s | 44M |
| `5 1 800 --against 4` | 17 billion | 5 | 0.01 s | 4M |
| `3 2 50000 --memory 16M` | 1.3 billion | 362,724 | 1.0 s | 7M |

## What's proved, checked and tested
**Checked on every equality, by a check that's proved:** both sides add up exactly to the sum, and one isn't the other reordered. The check multiplies the powers out without the search's tables, and the program stops with an error rather than print one that fails it.

**Proved:**
- An equality's scale is the greatest common divisor of all of its bases.
- For a modulus up to 256, the list of possible remainder classes has the class of every equality. Combining those lists for a larger modulus, filling in the classes of copies, and searching the rest are only tested.

**Only tested,** against a plain model, brute force in Python, known results and the answers from before the program was tuned:
- Nothing is missed in the range that's reported, even after Ctrl-C.
- Each equality comes once and in order, whatever the budget and the number of cores.
- The table of powers, and the wording of each line, including its mark.

The memory budget is kept by estimates of what each part takes. Those are tested, and the whole program's peak was measured by hand, with budgets from 7M up.
