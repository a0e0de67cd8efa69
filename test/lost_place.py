#!/usr/bin/env python3
"""Checks that a search says where to go on from, when the signal that stops it ends its reader too."""
import os
import signal
import subprocess

from stopped import check_rescue, start

# This is Ctrl-C on `3 2 1000000 --records | tee log`.
search = start("3 2 1000000 --records", preexec_fn=os.setpgrp)
tee = subprocess.Popen(
    ["tee", "log"], stdin=search.stdout, stdout=subprocess.PIPE, preexec_fn=lambda: os.setpgid(0, search.pid)
)
search.stdout.close()
records = b"".join(tee.stdout.readline() for _ in range(3))
os.killpg(search.pid, signal.SIGINT)
check_rescue(search, signal.SIGINT, records)
