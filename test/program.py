"""Runs the built program. Its arguments are always given as one string."""
import atexit
import hashlib
import os
import subprocess


def command(arguments):
    return [os.environ["PROGRAM"], *arguments.split()]


def run(arguments, exit_code=0, timeout=60):
    """Runs it to its end, and returns the outcome."""
    outcome = subprocess.run(command(arguments), capture_output=True, text=True, timeout=timeout)
    assert outcome.returncode == exit_code, (arguments, outcome.returncode, outcome.stderr)
    return outcome


def start(arguments, stdout=subprocess.PIPE, **options):
    """Returns its process, which is killed if it outlasts the script."""
    process = subprocess.Popen(command(arguments), stdout=stdout, **options)
    atexit.register(process.kill)
    return process


def split_output(text):
    """Returns the lines that a search found, and its closing lines."""
    lines = text.splitlines()
    found = [line for line in lines if not line.startswith("#")]
    return found, lines[len(found) :]


def search(arguments, timeout=None):
    """Returns the lines that a whole search finds."""
    return split_output(run(arguments, timeout=timeout).stdout)[0]


def sum_of(line):
    return int(line.split()[0])


def check_digest(arguments, count, digest, timeout=None):
    """Checks an answer that's too long to write out, by the start of its SHA-256."""
    lines = search(arguments, timeout)
    assert len(lines) == count, arguments
    assert hashlib.sha256("\n".join(lines).encode()).hexdigest().startswith(digest), arguments
