#!/usr/bin/env python3
"""Checks that searches whose sums come in clumps keep to their budgets for up to half a minute each."""
import os
import sys

sys.path.insert(0, os.path.join(os.path.dirname(__file__), "..", "test"))
from peak import run_for

run_for(30, "60 4 700", 13)
run_for(30, "60 4 700", 10)
run_for(30, "60 4 1200", 16)
