#!/usr/bin/env python3
"""Draws searches with high exponents, and checks their peak memory against --memory.

Their sums come in clumps, so their windows keep changing between empty and too full. Anything that's
freed and made again as that happens leaves memory behind.
"""
import random

from peak import run_for

rng = random.Random(60)
LIMITS = {3: 12_000, 4: 900, 5: 300, 6: 130, 8: 55, 10: 35}  # by the terms on the longer side
for longer in [3, 4, 4, 4, 4, 4, 5, 5, 6, 8, 10]:
    exponent, limit = rng.randint(25, 80), rng.randint(LIMITS[longer], LIMITS[longer] * 5 // 4)
    shorter = rng.choice([longer, longer, longer, longer - 1])
    run_for(4, f"{exponent} {longer} {limit} --against {shorter}", rng.randint(9, 11))
