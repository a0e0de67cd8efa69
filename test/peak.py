"""Runs the program, and checks the whole process's peak memory against --memory."""
import os
import subprocess
import sys

import program

# A child of Python's would inherit Python's own peak, which is above the smallest budgets.
TIME = "/usr/bin/time"

if sys.platform != "linux" or not os.path.exists(TIME):
    with open(os.environ["SKIP_FILE"], "w") as reason:
        reason.write("it needs GNU time, on Linux")
    sys.exit(0)


def run(arguments, mebibytes, exit_code, wrapper=""):
    """Returns the standard error of a run that kept within its budget."""
    command = [*wrapper.split(), *program.command(f"{arguments} --memory {mebibytes}M")]
    outcome = subprocess.run(
        [TIME, "-q", "-o", "peak", "-f", "%M", *command],
        stdout=subprocess.DEVNULL,
        stderr=subprocess.PIPE,
        text=True,
    )
    assert outcome.returncode == exit_code, (command, outcome.returncode, outcome.stderr)
    with open("peak") as peak:
        kibibytes = int(peak.read())
    os.remove("peak")
    assert 0 < kibibytes <= mebibytes * 1024, (command, kibibytes)
    return outcome.stderr


def run_for(seconds, arguments, mebibytes):
    """Checks the start of a long search, and then stops it with a signal."""
    run(arguments, mebibytes, exit_code=124, wrapper=f"timeout {seconds}")
