#!/usr/bin/env python3
"""Checks random questions, ranges and budgets against brute force."""
import random

from drawn import draw_limit, draw_memory, draw_terms
from program import search, sum_of
from reference import brute_force

# A search that starts or ends partway takes other shortcuts. The ends of these ranges are at or
# beside an equality's sum.
rng = random.Random(1729)
for _ in range(150):
    left, right = draw_terms(rng)
    exponent = rng.randint(3 if left == right > 2 else 2, 6)
    limit = draw_limit(rng, left, right)
    whole = brute_force(exponent, left, right, limit)
    sums = [sum_of(line) for line in whole]
    if not sums:
        continue

    largest = min(left, right) * limit**exponent
    for start in [1, rng.choice(sums)]:
        first, last = sorted(
            min(max(end + rng.randint(-1, 1), 1), largest) for end in [start, rng.choice(sums)]
        )
        arguments = f"{exponent} {left} {limit} --against {right} --from {first} --to {last}"
        arguments += f" --memory {draw_memory(rng)}"
        expected = [line for line, total in zip(whole, sums) if first <= total <= last]
        assert search(arguments) == expected, arguments

        # If the limit cuts nothing off, a far higher one has the same answer.
        if last < (limit + 1) ** exponent:
            higher = arguments.replace(f" {limit} --against", f" {10**18} --against")
            assert search(higher) == expected, higher
