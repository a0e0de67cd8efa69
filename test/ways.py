#!/usr/bin/env python3
"""Checks --ways and --records against brute force, against the plain search, and on very long lines."""
import collections
import random

from drawn import draw_limit, draw_memory, draw_terms
from program import run, search, sum_of
from reference import records, sum_counts, sum_lines


def check(arguments, least_ways, every_line):
    for option, noun, kept in [("", "Sums", every_line), ("--records", "Records", records(every_line))]:
        lines = run(f"{arguments} --ways {least_ways} {option}").stdout.splitlines()
        expected = kept + sum_counts(kept, least_ways, noun)
        assert lines[: len(expected)] == expected, (arguments, least_ways, option)
        assert lines[len(expected)].startswith("# Fully searched: "), (arguments, option)


assert run("3 2 20000 --ways 4").stdout == (
    "6963472309248 = 2421^3 + 19083^3 = 5436^3 + 18948^3 = 10200^3 + 18072^3 = 13322^3 + 16630^3 (4 ways)\n"
    "# Sums with 4 ways or more: 1, of which scaled copies: 0\n"
    "# Most ways: 4, first at 6963472309248\n"
    "# Fully searched: sums from 1 to 16000000000000, with bases up to 20000\n"
    "# Complete for bases of any size: sums from 1 to 8001200060001\n"
)

assert run("3 2 20000 --records").stdout == (
    "1729 = 1^3 + 12^3 = 9^3 + 10^3 (2 ways)\n"
    "87539319 = 167^3 + 436^3 = 228^3 + 423^3 = 255^3 + 414^3 (3 ways)\n"
    "6963472309248 = 2421^3 + 19083^3 = 5436^3 + 18948^3 = 10200^3 + 18072^3 = 13322^3 + 16630^3 (4 ways)\n"
    "# Records with 2 ways or more: 3, of which scaled copies: 0\n"
    "# Most ways: 4, first at 6963472309248\n"
    "# Fully searched: sums from 1 to 16000000000000, with bases up to 20000\n"
    "# Complete for bases of any size: sums from 1 to 8001200060001\n"
)

lines = search("2 2 3000 --ways 2")
assert len(lines) == 1_192_102 and len(records(lines)) == 12
assert search("2 2 3000 --records") == records(lines)

rng = random.Random(87539319)
for _ in range(120):
    left, right = draw_terms(rng)
    exponent, limit = rng.randint(1, 4), draw_limit(rng, left, right)
    least_ways = rng.choice([2, 2, 3, 4, 9, 40])
    whole = sum_lines(exponent, left, right, limit, least_ways)
    sums = [sum_of(line) for line in whole]
    arguments = f"{exponent} {left} {limit} --against {right} --memory {draw_memory(rng)}"
    check(arguments, least_ways, whole)
    if sums:
        first, last = sorted(rng.choices(sums, k=2))
        part = [line for line, total in zip(whole, sums) if first <= total <= last]
        check(f"{arguments} --from {first} --to {last}", least_ways, part)

# These are large enough for classes of copies, tails and pairs, if the budget has room.
for exponent, left, right, limit in [(2, 2, 2, 700), (4, 3, 3, 130), (3, 3, 1, 130)]:
    expected = sum_lines(exponent, left, right, limit, 3)
    for memory in ["7M", "256M"]:
        check(f"{exponent} {left} {limit} --against {right} --memory {memory}", 3, expected)

# A sum with n ways has n(n - 1)/2 equalities. Some of these sums are wider than a word.
for arguments in ["3 2 30000", "4 2 70000"]:
    equalities = collections.Counter(sum_of(line) for line in search(arguments))
    ways = [(sum_of(line), line.count("=")) for line in search(f"{arguments} --ways 2")]
    assert [(total, n * (n - 1) // 2) for total, n in ways] == list(equalities.items()), arguments

# Each of these has over a hundred million equalities. With the least budget, the first
# one's ways can't be stored, which still gets a warning, whether or not it has a line.
ONE_SUM = "2 5 300 --from 90000 --to 90000"
WARNING = "equal-sums: the sum 90000 has more ways than --memory can hold, so it will be slow\n"
[line] = search(f"{ONE_SUM} --ways 2", timeout=60)
assert line.endswith(" (73951 ways)") and len(set(line.split(" = ")[1:])) == 73_951
for memory in ["7M", "9M", "256M"]:
    check(f"{ONE_SUM} --memory {memory}", 73_951, [line])
    check(f"{ONE_SUM} --memory {memory}", 73_952, [])

assert run(f"{ONE_SUM} --ways 2").stderr == ""
for least_ways in [2, 73_952]:
    assert run(f"{ONE_SUM} --ways {least_ways} --memory 7M").stderr == WARNING

lines = search("2 4 100 --to 10000 --ways 2", timeout=60)
assert len(lines) == 9900
check("2 4 100 --to 10000 --memory 7M", 2, lines)

# A record counts whether its ways were in a window, a crowd or neither.
CROWDED = "2 5 300 --from 89990 --to 90000"
lines = records(search(f"{CROWDED} --ways 2", timeout=60))
assert 1 < len(lines) < 11
for memory in ["7M", "9M", "256M"]:
    assert search(f"{CROWDED} --records --memory {memory}", timeout=60) == lines, memory
