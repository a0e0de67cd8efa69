#!/usr/bin/env python3
"""Stops searches with signals, and checks what they then say that they searched."""
import os
import signal
import subprocess

PROGRAM = os.environ["PROGRAM"]


def equalities(lines):
    return [line for line in lines if not line.startswith("#")]


def check(arguments, stop_signal, lines_before_signal):
    command = [PROGRAM, *arguments.split()]
    search = subprocess.Popen(command, stdout=subprocess.PIPE, text=True)
    lines = [search.stdout.readline().rstrip("\n") for _ in range(lines_before_signal)]
    search.send_signal(stop_signal)
    lines += search.stdout.read().splitlines()
    assert search.wait() == -stop_signal, search.returncode

    assert lines[-1].startswith("# Stopped early"), lines[-1]
    last = int(lines[-1].split()[-1]) - 1
    assert any(line.startswith(f"# Fully searched: sums from 1 to {last},") for line in lines)

    # A search of just that range, which nothing stops, has to give the same equalities.
    whole = subprocess.run([*command, "--to", str(last)], capture_output=True, text=True, check=True)
    covered = [line for line in equalities(lines) if int(line.split()[0]) <= last]
    assert covered and covered == equalities(whole.stdout.splitlines())


# This one spends its time searching, and the next spends it printing.
check("4 2 1000000", signal.SIGINT, 20)
check("1 6 1000", signal.SIGTERM, 20_000)

# A reader that leaves partway ends the search, with no message.
search = subprocess.Popen([PROGRAM, "3", "2", "1000000"], stdout=subprocess.PIPE, stderr=subprocess.PIPE)
search.stdout.readline()
search.stdout.close()
assert search.stderr.read() == b"" and search.wait() in (141, -signal.SIGPIPE)
