"""Runs the program, and checks the whole process's peak memory against --memory."""
import os
import subprocess
import sys

import program

# A child of Python's would inherit Python's own peak, which is above the smallest budgets.
TIME = "/usr/bin/time"
TIMED_OUT = 124  # the exit code of `timeout`

if sys.platform != "linux" or not os.path.exists(TIME):
    with open(os.environ["SKIP_FILE"], "w") as reason:
        reason.write("it needs GNU time, on Linux")
    sys.exit(0)


def measure(arguments, mebibytes, exit_codes, wrapper=""):
    """Returns the standard error of a run that kept within its budget."""
    command = [*wrapper.split(), *program.command(f"{arguments} --memory {mebibytes}M")]
    outcome = subprocess.run(
        [TIME, "-q", "-o", "peak", "-f", "%M", *command],
        stdout=subprocess.DEVNULL,
        stderr=subprocess.PIPE,
        text=True,
    )
    assert outcome.returncode in exit_codes, (command, outcome.returncode, outcome.stderr)
    with open("peak") as peak:
        kibibytes = int(peak.read())
    os.remove("peak")
    assert 0 < kibibytes <= mebibytes * 1024, (command, kibibytes)
    return outcome.stderr


def run(arguments, mebibytes, exit_code):
    """Checks a whole run, and returns its standard error."""
    return measure(arguments, mebibytes, [exit_code])


def run_for(seconds, arguments, mebibytes):
    """Checks a long search until a signal stops it. A quick machine may finish it first."""
    measure(arguments, mebibytes, [TIMED_OUT, 0], wrapper=f"timeout {seconds}")
