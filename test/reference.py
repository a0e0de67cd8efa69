"""Works out the right answers with Python's own integers."""
import collections
import itertools
import math


def line_for(exponent, left, right):
    total = sum(base**exponent for base in left)
    assert total == sum(base**exponent for base in right)
    sides = " = ".join(" + ".join(f"{base}^{exponent}" for base in side) for side in (left, right))
    scale = math.gcd(*left, *right)
    return f"{total} = {sides}" + (f" (scaled by {scale})" if scale > 1 else "")


def ways_by_sum(exponent, terms, limit):
    ways = collections.defaultdict(list)
    powers = [base**exponent for base in range(limit + 1)]
    for bases in itertools.combinations_with_replacement(range(limit, 0, -1), terms):
        ways[sum(powers[base] for base in bases)].append(bases[::-1])
    return ways


def brute_force(exponent, left_terms, right_terms, limit):
    lefts = ways_by_sum(exponent, left_terms, limit)
    if left_terms == right_terms:
        pairs = (itertools.combinations(lefts[total], 2) for total in sorted(lefts))
    else:
        rights = ways_by_sum(exponent, right_terms, limit)
        pairs = (itertools.product(lefts[total], rights.get(total, [])) for total in sorted(lefts))
    return [line_for(exponent, *pair) for pair in itertools.chain.from_iterable(pairs)]


def sum_lines(exponent, left_terms, right_terms, limit, least_ways):
    """Returns the lines of --ways."""
    sides = [ways_by_sum(exponent, terms, limit) for terms in dict.fromkeys([left_terms, right_terms])]
    lines = []
    for total in sorted(sides[0]):
        ways = [way for side in sides for way in side.get(total, [])]
        if len(ways) >= least_ways and all(total in side for side in sides):
            text = " = ".join(" + ".join(f"{base}^{exponent}" for base in way) for way in ways)
            scale = math.gcd(*itertools.chain.from_iterable(ways))
            mark = f", scaled by {scale}" if scale > 1 else ""
            lines.append(f"{total} = {text} ({len(ways)} ways{mark})")
    return lines


def records(lines):
    """Returns the lines of --records, given those of --ways."""
    kept = []
    for line in lines:
        if not kept or line.count("=") > kept[-1].count("="):
            kept.append(line)
    return kept


def equality_counts(lines):
    """Returns the closing lines that count these equalities."""
    scaled = sum("scaled" in line for line in lines)
    return [f"# Equalities: {len(lines)}, of which scaled copies: {scaled}"]


def sum_counts(lines, least_ways, noun="Sums"):
    """Returns the closing lines that count these finished lines of --ways or --records."""
    scaled = sum("scaled" in line for line in lines)
    closing = [f"# {noun} with {least_ways} ways or more: {len(lines)}, of which scaled copies: {scaled}"]
    if lines:
        best = max(lines, key=lambda line: line.count("="))
        closing.append(f"# Most ways: {best.count('=')}, first at {best.split()[0]}")
    return closing
