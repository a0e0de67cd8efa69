#!/usr/bin/env python3
"""Checks that a high limit doesn't cost low sums the shortcut against a single power."""
import os
import subprocess
import threading


def expect_soon(arguments, wanted):
    """The line takes about a second with the shortcut, and minutes without."""
    command = [os.environ["PROGRAM"], *arguments.split()]
    search = subprocess.Popen(command, stdout=subprocess.PIPE, stderr=subprocess.DEVNULL, text=True)
    timer = threading.Timer(30, search.kill)
    timer.start()
    try:
        assert any(wanted in line for line in search.stdout), arguments
    finally:
        timer.cancel()
        search.kill()


expect_soon("5 1 10000 --against 4", " = 1872^5")
