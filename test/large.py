#!/usr/bin/env python3
"""Checks large searches against Python's own integers."""
import itertools

from program import check_digest, search, sum_of
from reference import brute_force, line_for, ways_by_sum

for exponent, left, right, limit in [
    (3, 2, 2, 1200),
    (2, 2, 2, 400),
    (5, 4, 4, 55),
    (4, 2, 3, 150),
    (6, 3, 3, 150),
    (3, 1, 3, 150),
]:
    expected = brute_force(exponent, left, right, limit)
    assert expected
    for memory in ["7M", "10M", "256M"]:
        assert search(f"{exponent} {left} {limit} --against {right} --memory {memory}") == expected

# Four terms have enough runs to fill whole batches. They're too many for brute force, so each sum
# of two is looked up as two pairs.
pairs = ways_by_sum(4, 2, 120)
expected = []
for total in sorted(pairs):
    rights = [
        low + high
        for part in pairs
        if total - part in pairs
        for low, high in itertools.product(pairs[part], pairs[total - part])
        if low[1] <= high[0]
    ]
    rights.sort(key=lambda bases: bases[::-1], reverse=True)
    expected += [line_for(4, left, right) for left in pairs[total] for right in rights]

assert expected and search("4 2 120 --against 4") == expected

# Five billion sums of up to 68 bits are too many for brute force. But the equalities have to be
# just the unscaled ones and all of their multiples, which are found in other windows and classes.
LIMIT = 100_000
lines = search(f"4 2 {LIMIT}")
multiples = []
for line in lines:
    if "scaled" not in line:
        a, b, c, d = (int(term[:-2]) for term in line.split() if term.endswith("^4"))
        for scale in range(1, LIMIT // b + 1):
            multiples.append(line_for(4, (a * scale, b * scale), (c * scale, d * scale)))

assert lines == sorted(multiples, key=sum_of)
assert sum_of(lines[-1]) > 2**64

# These are the answers of the program before it was tuned, when it listed every sum of every
# possible class.
for arguments, count, digest in [
    ("3 2 100000", 898_947, "4b3cdc343fd4943b"),
    ("6 3 3000", 732, "12e4bb17e3b1d144"),
    ("5 1 800 --against 4", 5, "ad66338a5b69a83f"),
    ("3 2 50000 --memory 16M", 362_724, "0ba3afbedc6b59b5"),
]:
    check_digest(arguments, count, digest)
