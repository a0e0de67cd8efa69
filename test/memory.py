#!/usr/bin/env python3
"""Measures the whole process's peak memory, and checks it against --memory."""
import os
import re

from peak import run, run_for

# Each of these is refused before it takes much memory, and then fits in just what it asked for.
for arguments in [
    f"6 8 2400000 --from {8 * 2400000**6}",  # a long table of powers
    f"30 2 1000000 --against 3 --from {10**180} --to {10**180}",
    "100 1 140000",
    "20000 1 115 --against 2",  # very wide numbers
    "2000 1500 2",  # very many terms
]:
    needed = re.fullmatch(r".* needs --memory (\d+)M or more\n", run(arguments, 7, exit_code=2))
    run(arguments, int(needed[1]), exit_code=0)

# --to leaves these with a short table, or with narrow numbers.
for arguments in [
    "6 8 2400000 --to 1000000",
    "30 2 1000000 --against 3 --to 1000000",
    "3 2 20000000 --to 1000000000000",
    "50000 2 1000000000000000000 --to 1000000",
]:
    run(arguments, 7, exit_code=0)

# Each of these leans on another of the things that the budget is divided among.
for arguments, mebibytes in [
    ("12 8 30", 16),  # runs
    ("9 5 110", 12),
    ("6 2 400 --against 4", 10),  # batches of a longer side's runs
    ("1 3 116 --against 2", 12),  # lines
    ("1 6 1000 --to 34", 7),  # the lines of one sum
    ("2 2 2000", 9),  # ways, and the originals of copies
    ("3 2 20000", 8),
    ("6 3 1000", 17),  # tails, with room for them
    ("6 3 1800", 14),  # and without
    ("4 1 2400 --against 3", 34),  # pairs, likewise
    ("4 1 2400 --against 3", 26),  # with barely room for them
    ("3 1 2000 --against 5 --from 8000000000", 16),
    ("4 1 2400 --against 3", 12),
    ("2 1 2515 --against 3", 22),  # pairs that take the place of an earlier stage's lists
    ("2 1 5030 --against 3", 62),
    ("2 4 100 --to 10000 --ways 2", 8),  # the lines of --ways
    ("1 5 70 --ways 1000000000000", 12),  # windows that no text keeps narrow
    ("1 5 70 --records", 12),  # and that are merged twice
    ("1 5 300 --from 300 --to 300 --ways 2", 7),  # a line of 98M, whose ways aren't stored
    ("1 5 300 --from 300 --to 300 --ways 2", 48),  # and are
]:
    run(arguments, mebibytes, exit_code=0)

# The budget closes in on the least that holds these sums' ways, so they only just fit and only just
# don't. They take the place of lists that windows have filled. More cores would need more room.
os.sched_setaffinity(0, sorted(os.sched_getaffinity(0))[:4])
for arguments, low, high in [
    ("1 5 200 --against 1 --from 199", 7, 23),
    ("1 1 300 --against 5 --from 299", 60, 76),
    ("2 1 200 --against 6 --from 39601", 15, 31),  # with pairs
    ("1 2 30 --against 12 --from 58", 7, 15),
    ("1 5 200 --from 199 --to 200 --ways 2", 7, 23),
]:
    assert "will be slow" in run(arguments, low, exit_code=0), arguments
    assert run(arguments, high, exit_code=0) == "", arguments
    while high - low > 1:
        middle = (low + high) // 2
        low, high = (middle, high) if run(arguments, middle, exit_code=0) else (low, middle)

# This has hundreds of sums that overflow a window, which mustn't leave more and more memory behind.
run("1 1 800 --against 3", 8, exit_code=0)

# These searches' powers fill their budgets, and so have to take the place of their pairs.
run_for(3, "12 3 1000000 --against 1", 41)
run_for(3, "2 3 1650000 --against 1", 26)
