#!/usr/bin/env python3
"""Checks that a sum with many equalities is quick, as long as its ways fit in the budget."""
import hashlib

from reference import search

# Each takes about a second. The answers came from listing the ways again for each left side, as is
# done when they don't fit, and that takes minutes.
for arguments, count, digest in [
    ("3 1 2000 --against 5 --from 8000000000", 77_320, "45491d84149a8597"),
    ("3 5 400 --from 30000000 --to 30000000", 49_770, "172c72d4b0cc550f"),
]:
    lines = search(arguments, timeout=30)
    assert len(lines) == count, arguments
    assert hashlib.sha256("\n".join(lines).encode()).hexdigest().startswith(digest), arguments
