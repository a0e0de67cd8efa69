#!/usr/bin/env python3
"""Checks that a stopped search says where to go on from, once a paused reader has had its minute."""
import os
import random
import signal
import sys
import time

sys.path.insert(0, os.path.join(os.path.dirname(__file__), "..", "test"))
from stopped import SIGNALS, check_rescue, draw_search, start_piped

rng = random.Random(60)
searches = [(start_piped("3 2 100000"), signal.SIGINT)]
searches += [(start_piped(draw_search(rng)), rng.choice(SIGNALS)) for _ in range(20)]

time.sleep(5)  # Every pipe is full by now.
for search, stop_signal in searches:
    search.send_signal(stop_signal)

time.sleep(58)
assert all(search.poll() is None for search, _ in searches)
for search, stop_signal in searches:
    search.wait(timeout=5)
    check_rescue(search, stop_signal, search.stdout.read())
