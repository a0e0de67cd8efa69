# Notes

## Open questions about the spec
- Is "the number of terms on each side" one number, or one for each side? Both work: the sides have the same number unless `--against` gives the right side its own.
- Is an equality with a term on both sides wanted, as in 1³ + 5³ + 12³ = 5³ + 9³ + 10³? The spec says that none is missed, so it's printed, with no mark.

## Rules that must always hold
1. Every equality that I'm shown is exactly true, however large its numbers are.
2. No equality is missed in the range that I'm told was searched, even if I stop the search early.
3. I see each equality once, and never again with its terms reordered or its sides swapped.
4. An equality is marked as scaled if it's a smaller one with every base multiplied by the same number, and only then.
5. Equalities come in increasing order of their sums.
6. The search stays within my memory budget, and the budget never changes the answer.
