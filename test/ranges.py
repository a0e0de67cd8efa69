#!/usr/bin/env python3
"""Checks random questions, ranges and budgets against brute force."""
import random

from program import search, sum_of
from reference import brute_force

# A search that starts or ends partway takes other shortcuts. The ends of these ranges are at or
# beside an equality's sum, and the budgets decide which tables there's room for.
rng = random.Random(1729)
LIMITS = {2: 300, 3: 60, 4: 26, 5: 16, 6: 12}  # by the number of terms on the longer side
for _ in range(150):
    longer = rng.choice([2, 2, 3, 3, 3, 4, 5, 6])
    left, right = rng.sample([longer, rng.choice([longer, rng.randint(1, longer)])], 2)
    exponent = rng.randint(2 if longer == 2 or left != right else 3, 6)
    limit = rng.randint(LIMITS[longer] // 3, LIMITS[longer])
    whole = brute_force(exponent, left, right, limit)
    sums = [sum_of(line) for line in whole]
    if not sums:
        continue

    largest = min(left, right) * limit**exponent
    for start in [1, rng.choice(sums)]:
        first, last = sorted(
            min(max(end + rng.randint(-1, 1), 1), largest) for end in [start, rng.choice(sums)]
        )
        arguments = f"{exponent} {left} {limit} --against {right} --from {first} --to {last}"
        arguments += f" --memory {rng.choice([7, 8, 12, 256])}M"
        expected = [line for line, total in zip(whole, sums) if first <= total <= last]
        assert search(arguments) == expected, arguments

        # If the limit cuts nothing off, a far higher one has the same answer.
        if last < (limit + 1) ** exponent:
            higher = arguments.replace(f" {limit} --against", f" {10**18} --against")
            assert search(higher) == expected, higher
