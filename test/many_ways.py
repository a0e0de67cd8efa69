#!/usr/bin/env python3
"""Checks that a sum with many equalities is quick if its ways fit in the budget, or else warns."""
import subprocess

from program import check_digest, run, start


def warning(total):
    return f"equal-sums: the sum {total} has more ways than --memory can hold, so it will be slow\n"


def first_line(arguments):
    """Returns the first line that a long search writes, on either stream."""
    process = start(arguments, stderr=subprocess.STDOUT, text=True)
    line = process.stdout.readline()
    process.kill()
    return line


# Each takes seconds, and the slow way takes minutes. The answers came from that, or from a far
# larger budget.
for arguments, count, digest in [
    ("3 1 2000 --against 5 --from 8000000000", 77_320, "45491d84149a8597"),
    ("3 1 2000 --against 5 --from 8000000000 --memory 64M", 77_320, "45491d84149a8597"),
    ("3 1 4000 --against 5 --from 64000000000", 312_062, "0b2f447429faf258"),
    ("3 1 2000 --against 5 --from 8000000000 --memory 20M", 77_320, "45491d84149a8597"),
    ("3 5 400 --from 30000000 --to 30000000", 49_770, "172c72d4b0cc550f"),
]:
    check_digest(arguments, count, digest, timeout=30)

# Each of these three sums has over 200,000 ways. The warning comes once, and changes nothing else,
# even if it can't be written.
THREE_SUMS = "1 1 162 --against 5 --from 160"
roomy = run(THREE_SUMS, timeout=None)
assert roomy.stderr == ""
for option in ["", "--verbose"]:
    tight = run(f"{THREE_SUMS} --memory 7M {option}", timeout=None)
    others = [line for line in tight.stderr.splitlines(True) if not (option and "searching" in line)]
    assert tight.stdout == roomy.stdout and others == [warning(160)], tight.stderr

process = start(f"{THREE_SUMS} --memory 7M", stderr=subprocess.PIPE, text=True)
process.stderr.close()
assert process.stdout.read() == roomy.stdout and process.wait() == 0

# It comes before the sum's first line.
assert first_line("1 1 1000 --against 9 --from 1000 --memory 7M") == warning(1000)

# This sum's ways overflow a window whatever the budget is, and this one is more than the machine has.
HUGE_BUDGET = "1 2 1500 --against 4 --from 1500 --to 1500 --memory 100000G"
assert first_line(HUGE_BUDGET) == "1500 = 1^1 + 1499^1 = 1^1 + 1^1 + 1^1 + 1497^1\n"
