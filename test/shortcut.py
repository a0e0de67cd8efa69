#!/usr/bin/env python3
"""Checks that a high limit doesn't cost low sums the shortcut against a single power."""
import random
import subprocess
import threading

from program import run, search, start


def expect_soon(arguments, wanted):
    """The line takes about a second with the shortcut, and minutes without."""
    process = start(arguments, stderr=subprocess.DEVNULL, text=True)
    timer = threading.Timer(30, process.kill)
    timer.start()
    try:
        assert any(wanted in line for line in process.stdout), arguments
    finally:
        timer.cancel()
        process.kill()


expect_soon("5 1 10000 --against 4", " = 1872^5")

# A limit of 1900 has the shortcut in each of these budgets. The highest limits leave it no room beside
# their own powers, and the largest budget has room for a table that would take minutes to build.
rng = random.Random(1872)
for mebibytes, most in [(20, 20_000), (32, 1_300_000), (256, 13_000_000), (100_000, 200_000)]:
    for limit in [rng.randint(10_000, most), most]:
        left, right = rng.sample([1, 4], 2)
        options = rng.choice(["", "--ways 2", f"--from {rng.randint(1000, 1872) ** 5}"])
        expect_soon(f"5 {left} {limit} --against {right} --memory {mebibytes}M {options}", " = 1872^5")

# A search that's all beyond the shortcut says so, and carries on.
SUM = 2880**5
outcome = run(f"5 1 3000 --against 4 --from {SUM} --to {SUM} --memory 7M", timeout=None)
assert outcome.stderr.startswith(f"equal-sums: sums from {SUM} up will be slow without --memory ")
assert outcome.stdout.splitlines() == [
    f"{SUM} = 2880^5 = 540^5 + 1680^5 + 2200^5 + 2660^5 (scaled by 20)",
    "# Equalities: 1, of which scaled copies: 1",
    f"# Fully searched: sums from {SUM} to {SUM}, with bases up to 3000",
    f"# Complete for bases of any size: sums from {SUM} to {SUM}",
]

# The lines are the same wherever the shortcut ends.
for arguments in ["2 1 1000 --against 3", "2 3 1500 --against 1 --records", "4 1 700 --against 4"]:
    assert search(f"{arguments} --memory 7M") == search(f"{arguments} --memory 8M") == search(arguments)
