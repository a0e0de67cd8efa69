#!/usr/bin/env python3
"""Checks that a search says where to go on from, when the signal that stops it ends its reader too."""
import os
import random
import signal
import subprocess
import time

from stopped import SIGNALS, check_rescue, draw_search, start_piped

# This is Ctrl-C on `3 2 1000000 --records | tee log`.
search = start_piped("3 2 1000000 --records", preexec_fn=os.setpgrp)
tee = subprocess.Popen(
    ["tee", "log"], stdin=search.stdout, stdout=subprocess.PIPE, preexec_fn=lambda: os.setpgid(0, search.pid)
)
search.stdout.close()
records = b"".join(tee.stdout.readline() for _ in range(3))
os.killpg(search.pid, signal.SIGINT)
check_rescue(search, signal.SIGINT, records)

# The search is frozen while its reader goes, so that all that it has written is known. It then finds
# the signal and the closed pipe at the same time.
rng = random.Random(141)
for _ in range(40):
    search, stop_signal, written = start_piped(draw_search(rng)), rng.choice(SIGNALS), b""
    size = rng.randint(1000, 1_500_000)
    while len(written) < size and (more := search.stdout.read(size - len(written))):
        written += more

    search.send_signal(signal.SIGSTOP)
    os.waitpid(search.pid, os.WUNTRACED)
    os.set_blocking(search.stdout.fileno(), False)
    written += search.stdout.read() or b""
    search.stdout.close()
    search.send_signal(stop_signal)
    search.send_signal(signal.SIGCONT)
    check_rescue(search, stop_signal, written)

# A second Ctrl-C doesn't wait for a paused reader.
search = start_piped("3 2 100000")
search.stdout.read(1)
for _ in range(2):
    time.sleep(2)
    search.send_signal(signal.SIGINT)

assert search.wait(timeout=10) == -signal.SIGINT
