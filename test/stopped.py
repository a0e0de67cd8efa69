"""Checks what a stopped search says when standard output won't take its closing lines."""
import re
import signal
import subprocess

import program
import reference

SIGNALS = [signal.SIGINT, signal.SIGTERM, signal.SIGHUP]
WARNING = "equal-sums: the output may lack its last lines, or end partway through one"

# A background job or nohup ignores some of these, and a search would inherit that.
for number in SIGNALS:
    signal.signal(number, signal.SIG_DFL)


def draw_search(rng):
    """Returns the arguments of a search that has far more to print than a pipe holds."""
    question, kinds = rng.choice(
        [
            ("3 2 20000", ["", "--ways 2"]),
            ("2 2 5000", ["", "--ways 2"]),
            ("2 1 3000 --against 3", ["", "--ways 2"]),
            ("2 5 300", ["", "--ways 2", "--records"]),
            ("1 12 1000", ["", "--ways 2", "--records"]),  # with very long lines
        ]
    )
    return f"{question} {rng.choice(kinds)} --memory {rng.choice([7, 9, 256])}M"


def start_piped(arguments, **options):
    """Starts a search for `check_rescue`. Nothing is read from it but what's asked for."""
    return program.start(arguments, bufsize=0, stderr=subprocess.PIPE, **options)


def check_rescue(search, stop_signal, written):
    """`written` is all that standard output took. The search began at 1, and any --ways was 2."""
    arguments = " ".join(search.args[1:])
    assert search.wait(timeout=30) == -stop_signal, (arguments, search.returncode)
    errors = [line for line in search.stderr.read().decode().splitlines() if "will be slow" not in line]
    assert errors[:1] == [WARNING], (arguments, errors)

    whole = written.decode().split("\n")[:-1]
    last = int(re.search(r"--from (\d+)", errors[-1])[1]) - 1
    advice = f"# Stopped early. To go on, run it again with --from {last + 1}"
    covered = [line for line in whole if program.sum_of(line) <= last]
    if "--records" in arguments or "--ways" in arguments:
        counts = reference.sum_counts(whole, 2, "Records" if "--records" in arguments else "Sums")
        assert covered == whole, arguments
        if "--records" in arguments and whole:
            advice += f" --ways {whole[-1].count('=') + 1}"
    else:
        scaled = sum("scaled" in line for line in whole)
        counts = [f"# Equalities: {len(whole)}, of which scaled copies: {scaled}"]
        assert all(line.startswith(f"{last + 1} ") for line in whole[len(covered) :]), arguments

    assert errors[1 : 1 + len(counts)] == counts and errors[-1] == advice, (arguments, errors, counts)
    assert errors[1 + len(counts)].startswith(f"# Fully searched: sums from 1 to {last},"), errors
    assert covered == program.search(f"{arguments} --to {last}"), arguments
