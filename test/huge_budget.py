#!/usr/bin/env python3
"""Checks that a budget beyond the machine gives the usual answer or a plain refusal, and no crash."""
import os
import random

from program import run

REFUSAL = "equal-sums: this machine can't supply the memory that this search needs\n"

# Any one of the four numbers can make a search need terabytes.
rng = random.Random(102)
for huge in [2, 0, 1, 3] * 5:
    numbers = [rng.randint(2, 6) for _ in range(4)]
    numbers[huge] = rng.randint(10**13, 10**14)
    arguments = "{} {} {} --against {} --memory 1000000T".format(*numbers)
    refused = run(arguments, exit_code=2)
    assert (refused.stdout, refused.stderr) == ("", REFUSAL), arguments

# These need little, however much of the budget their lists are allowed. On one core, one list is
# allowed all of a share.
if hasattr(os, "sched_setaffinity"):
    os.sched_setaffinity(0, sorted(os.sched_getaffinity(0))[:1])

for terms, limit in [(2, 3000), (3, 200), (4, 60), (12, 9), (60, 4), (450, 3)]:
    arguments = f"{rng.randint(20, 40)} {terms} {limit}"
    usual, roomy = run(arguments), run(f"{arguments} --memory 1000T")
    assert (roomy.stdout, roomy.stderr) == (usual.stdout, usual.stderr), arguments
