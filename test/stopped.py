"""Sets up the signals that stop a search, and checks the closing lines that it then gives."""
import re
import signal
import subprocess

import program
import reference

SIGNALS = [signal.SIGINT, signal.SIGTERM, signal.SIGHUP]
WARNING = "equal-sums: the output may lack its last lines, or end partway through one"

# A background job or nohup ignores some of these, and a search would inherit that.
for number in SIGNALS:
    signal.signal(number, signal.SIG_DFL)


def number_after(option, text, default=None):
    match = re.search(rf"{option} (\d+)", text)
    return int(match[1]) if match else default


def check_closing(arguments, finished, closing):
    """Checks them against the finished lines, and returns the --from and the --ways to go on with."""
    first, least_ways = number_after("--from", arguments, 1), number_after("--ways", arguments, 2)
    if "--records" in arguments:
        counts = reference.sum_counts(finished, least_ways, "Records")
    elif "--ways" in arguments:
        counts = reference.sum_counts(finished, least_ways)
    else:
        counts = reference.equality_counts(finished)
    assert closing[: len(counts)] == counts, (arguments, closing, counts)

    resume_at = number_after("--from", closing[-1])
    advice = f"# Stopped early. To go on, run it again with --from {resume_at}"
    if "--records" in arguments and finished:
        least_ways = finished[-1].count("=") + 1
        advice += f" --ways {least_ways}"
    assert closing[-1] == advice, (arguments, closing)

    # A search may be stopped among the lines of its very first sum.
    searched = "nothing" if resume_at == first else f"sums from {first} to {resume_at - 1},"
    assert closing[len(counts)].startswith(f"# Fully searched: {searched}"), (arguments, closing)
    return resume_at, least_ways


def draw_search(rng):
    """Returns the arguments of a search that has far more to print than a pipe holds."""
    question, kinds = rng.choice(
        [
            ("3 2 20000", ["", "--ways 2"]),
            ("2 2 5000", ["", "--ways 2"]),
            ("2 1 3000 --against 3", ["", "--ways 2"]),
            ("2 5 300", ["", "--ways 2", "--records"]),
            ("1 12 1000", ["", "--ways 2", "--records"]),  # with very long lines
        ]
    )
    return f"{question} {rng.choice(kinds)} --memory {rng.choice([7, 9, 256])}M"


def start_piped(arguments, **options):
    """Starts a search for `check_rescue`. Nothing is read from it but what's asked for."""
    return program.start(arguments, bufsize=0, stderr=subprocess.PIPE, **options)


def check_rescue(search, stop_signal, written):
    """Checks the closing lines on standard error. `written` is all that standard output took."""
    arguments = " ".join(search.args[1:])
    assert search.wait(timeout=30) == -stop_signal, (arguments, search.returncode)
    errors = [line for line in search.stderr.read().decode().splitlines() if "will be slow" not in line]
    assert errors[:1] == [WARNING], (arguments, errors)

    whole = written.decode().split("\n")[:-1]
    resume_at, _ = check_closing(arguments, whole, errors[1:])
    covered = [line for line in whole if program.sum_of(line) < resume_at]
    if "--records" in arguments or "--ways" in arguments:
        assert covered == whole, arguments
    else:
        assert all(program.sum_of(line) == resume_at for line in whole[len(covered) :]), arguments

    assert resume_at > 1 and covered == program.search(f"{arguments} --to {resume_at - 1}"), arguments
