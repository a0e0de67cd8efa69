#!/usr/bin/env python3
"""Checks that a high limit doesn't cost low sums the shortcut against a single power."""
import os
import random
import subprocess
import threading


def expect_soon(arguments, wanted):
    """The line takes about a second with the shortcut, and minutes without."""
    command = [os.environ["PROGRAM"], *arguments.split()]
    search = subprocess.Popen(command, stdout=subprocess.PIPE, stderr=subprocess.DEVNULL, text=True)
    timer = threading.Timer(30, search.kill)
    timer.start()
    try:
        assert any(wanted in line for line in search.stdout), arguments
    finally:
        timer.cancel()
        search.kill()


expect_soon("5 1 10000 --against 4", " = 1872^5")

# A limit of 1900 has the shortcut in each of these budgets. The highest limits leave it no room beside
# their own powers, and the largest budget has room for a table that would take minutes to build.
rng = random.Random(1872)
for mebibytes, most in [(20, 20_000), (32, 1_300_000), (256, 13_000_000), (100_000, 200_000)]:
    for limit in [rng.randint(10_000, most), most]:
        left, right = rng.sample([1, 4], 2)
        options = rng.choice(["", "--ways 2", f"--from {rng.randint(1000, 1872) ** 5}"])
        expect_soon(f"5 {left} {limit} --against {right} --memory {mebibytes}M {options}", " = 1872^5")
