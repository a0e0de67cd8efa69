#!/usr/bin/env python3
"""Checks that a sum with many equalities is quick if its ways fit in the budget, or else warns."""
import hashlib
import os
import subprocess

from reference import search


def start(arguments, **streams):
    return subprocess.Popen([os.environ["PROGRAM"], *arguments.split()], text=True, **streams)


def warning(total):
    return f"equal-sums: the sum {total} has more ways than --memory can hold, so it will be slow\n"


# Each takes seconds, and the slow way takes minutes. The answers came from that, or from a far
# larger budget.
for arguments, count, digest in [
    ("3 1 2000 --against 5 --from 8000000000", 77_320, "45491d84149a8597"),
    ("3 1 2000 --against 5 --from 8000000000 --memory 64M", 77_320, "45491d84149a8597"),
    ("3 1 4000 --against 5 --from 64000000000", 312_062, "0b2f447429faf258"),
    ("3 1 2000 --against 5 --from 8000000000 --memory 20M", 77_320, "45491d84149a8597"),
    ("3 5 400 --from 30000000 --to 30000000", 49_770, "172c72d4b0cc550f"),
]:
    lines = search(arguments, timeout=30)
    assert len(lines) == count, arguments
    assert hashlib.sha256("\n".join(lines).encode()).hexdigest().startswith(digest), arguments

# Each of these three sums has over 200,000 ways. The warning comes once, and changes nothing else,
# even if it can't be written.
THREE_SUMS = "1 1 162 --against 5 --from 160"
PIPES = {"stdout": subprocess.PIPE, "stderr": subprocess.PIPE}
output, errors = start(THREE_SUMS, **PIPES).communicate()
assert errors == ""
for option in ["", "--verbose"]:
    run = start(f"{THREE_SUMS} --memory 7M {option}", **PIPES)
    lines, errors = run.communicate()
    others = [line for line in errors.splitlines(True) if not (option and "searching" in line)]
    assert run.returncode == 0 and lines == output and others == [warning(160)], errors

run = start(f"{THREE_SUMS} --memory 7M", **PIPES)
run.stderr.close()
assert run.stdout.read() == output and run.wait() == 0

# It comes before the sum's first line.
run = start("1 1 1000 --against 9 --from 1000 --memory 7M", stdout=subprocess.PIPE, stderr=subprocess.STDOUT)
try:
    assert run.stdout.readline() == warning(1000)
finally:
    run.kill()

# This sum's ways overflow a window whatever the budget is, and this one is more than the machine has.
HUGE_BUDGET = "1 2 1500 --against 4 --from 1500 --to 1500 --memory 100000G"
run = start(HUGE_BUDGET, stdout=subprocess.PIPE, stderr=subprocess.STDOUT)
try:
    assert run.stdout.readline() == "1500 = 1^1 + 1499^1 = 1^1 + 1^1 + 1^1 + 1497^1\n"
finally:
    run.kill()
