"""Runs the program, and works out its answers with Python's own integers."""
import collections
import itertools
import math
import os
import subprocess


def search(arguments, timeout=None):
    command = [os.environ["PROGRAM"], *arguments.split()]
    outcome = subprocess.run(command, capture_output=True, text=True, check=True, timeout=timeout)
    return [line for line in outcome.stdout.splitlines() if not line.startswith("#")]


def line_for(exponent, left, right):
    total = sum(base**exponent for base in left)
    assert total == sum(base**exponent for base in right)
    sides = " = ".join(" + ".join(f"{base}^{exponent}" for base in side) for side in (left, right))
    scale = math.gcd(*left, *right)
    return f"{total} = {sides}" + (f" (scaled by {scale})" if scale > 1 else "")


def ways_by_sum(exponent, terms, limit):
    ways = collections.defaultdict(list)
    powers = [base**exponent for base in range(limit + 1)]
    for bases in itertools.combinations_with_replacement(range(limit, 0, -1), terms):
        ways[sum(powers[base] for base in bases)].append(bases[::-1])
    return ways


def brute_force(exponent, left_terms, right_terms, limit):
    lefts = ways_by_sum(exponent, left_terms, limit)
    if left_terms == right_terms:
        pairs = (itertools.combinations(lefts[total], 2) for total in sorted(lefts))
    else:
        rights = ways_by_sum(exponent, right_terms, limit)
        pairs = (itertools.product(lefts[total], rights.get(total, [])) for total in sorted(lefts))
    return [line_for(exponent, *pair) for pair in itertools.chain.from_iterable(pairs)]
