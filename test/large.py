#!/usr/bin/env python3
"""Checks large searches against Python's own integers."""
import collections
import hashlib
import itertools
import math
import os
import subprocess


def search(arguments):
    command = [os.environ["PROGRAM"], *arguments.split()]
    output = subprocess.run(command, capture_output=True, text=True, check=True).stdout
    return [line for line in output.splitlines() if not line.startswith("#")]


def line_for(exponent, left, right):
    total = sum(base**exponent for base in left)
    assert total == sum(base**exponent for base in right)
    sides = " = ".join(" + ".join(f"{base}^{exponent}" for base in side) for side in (left, right))
    scale = math.gcd(*left, *right)
    return f"{total} = {sides}" + (f" (scaled by {scale})" if scale > 1 else "")


def ways_by_sum(exponent, terms, limit):
    ways = collections.defaultdict(list)
    powers = [base**exponent for base in range(limit + 1)]
    for bases in itertools.combinations_with_replacement(range(limit, 0, -1), terms):
        ways[sum(powers[base] for base in bases)].append(bases[::-1])
    return ways


def brute_force(exponent, left_terms, right_terms, limit):
    lefts = ways_by_sum(exponent, left_terms, limit)
    if left_terms == right_terms:
        pairs = (itertools.combinations(lefts[total], 2) for total in sorted(lefts))
    else:
        rights = ways_by_sum(exponent, right_terms, limit)
        pairs = (itertools.product(lefts[total], rights.get(total, [])) for total in sorted(lefts))
    return [line_for(exponent, *pair) for pair in itertools.chain.from_iterable(pairs)]


for exponent, left, right, limit in [
    (3, 2, 2, 1200),
    (2, 2, 2, 400),
    (5, 4, 4, 55),
    (4, 2, 3, 150),
    (6, 3, 3, 150),
    (3, 1, 3, 150),
]:
    expected = brute_force(exponent, left, right, limit)
    assert expected
    for memory in ["7M", "10M", "256M"]:
        assert search(f"{exponent} {left} {limit} --against {right} --memory {memory}") == expected

# Five billion sums of up to 68 bits are too many for brute force. But the equalities have to be
# just the unscaled ones and all of their multiples, which are found in other windows and classes.
LIMIT = 100_000
lines = search(f"4 2 {LIMIT}")
multiples = []
for line in lines:
    if "scaled" not in line:
        a, b, c, d = (int(term[:-2]) for term in line.split() if term.endswith("^4"))
        for scale in range(1, LIMIT // b + 1):
            multiples.append(line_for(4, (a * scale, b * scale), (c * scale, d * scale)))

assert lines == sorted(multiples, key=lambda line: int(line.split()[0]))
assert int(lines[-1].split()[0]) > 2**64

# These are the answers of the program before it was tuned, when it listed every sum of every
# possible class.
for arguments, count, digest in [
    ("3 2 100000", 898_947, "4b3cdc343fd4943b"),
    ("6 3 3000", 732, "12e4bb17e3b1d144"),
    ("5 1 800 --against 4", 5, "ad66338a5b69a83f"),
    ("3 2 50000 --memory 16M", 362_724, "0ba3afbedc6b59b5"),
]:
    lines = search(arguments)
    assert len(lines) == count, arguments
    assert hashlib.sha256("\n".join(lines).encode()).hexdigest().startswith(digest), arguments
