#!/usr/bin/env python3
"""Stops searches with signals, checks what they then say that they searched, and goes on."""
import random
import signal
import subprocess
import time

from program import search, split_output, start, sum_of
from stopped import SIGNALS, check_closing


def stop(arguments, stop_signal, lines_before_signal):
    """Returns the equalities that a stopped search printed, and the last sum that it finished."""
    process = start(arguments, text=True)
    text = "".join(process.stdout.readline() for _ in range(lines_before_signal))
    process.send_signal(stop_signal)
    printed, closing = split_output(text + process.stdout.read())
    assert process.wait() == -stop_signal, process.returncode

    resume_at, _ = check_closing(arguments, printed, closing)
    return printed, resume_at - 1


def check(arguments, stop_signal, lines_before_signal):
    printed, last = stop(arguments, stop_signal, lines_before_signal)

    # A search of just that range, which nothing stops, has to give the same equalities.
    covered = [line for line in printed if sum_of(line) <= last]
    assert covered and covered == search(f"{arguments} --to {last}")


def check_parts(arguments, lines_before_signal):
    """Stops a search three times, and goes on each time with the --from that it printed.

    Each part has far more to print than a pipe holds, so it can't end before its signal.
    """
    rest, first = search(arguments), 1
    for stop_signal in SIGNALS:
        printed, last = stop(f"{arguments} --from {first}", stop_signal, lines_before_signal)
        assert printed == rest[: len(printed)], (arguments, first)

        # Only the next sum's lines can have been printed beyond the range, and they come again.
        assert sum_of(printed[-1]) <= last + 1 and sum_of(rest[len(printed)]) > last
        rest, first = [line for line in rest if sum_of(line) > last], last + 1

    assert search(f"{arguments} --from {first}") == rest, (arguments, first)


def check_prompt(arguments, stop_signal):
    """Stops a search that would take hours, which has to say at once how far it got."""
    with open("out", "w") as out:
        process = start(arguments, stdout=out)
    time.sleep(1)
    process.send_signal(stop_signal)
    assert process.wait(timeout=10) == -stop_signal, arguments

    with open("out") as out:
        check_closing(arguments, *split_output(out.read()))


def stop_ways(arguments, first, least_ways, stop_signal, bytes_before_signal):
    """Returns a stopped search's finished lines, any unfinished one, and the next --from and --ways."""
    arguments += f" --ways {least_ways} --from {first}"
    process = start(arguments, stderr=subprocess.DEVNULL, text=True)
    text = process.stdout.read(bytes_before_signal)
    process.send_signal(stop_signal)

    # A slow reader holds the search back until the signal is noticed, even on a busy machine.
    while more := process.stdout.read(65_536):
        text += more
        time.sleep(0.05)

    assert process.wait() == -stop_signal, arguments

    finished, closing = split_output(text)
    unfinished = finished.pop()[: -len(" ...")] if finished[-1].endswith(" ...") else None
    return finished, unfinished, *check_closing(arguments, finished, closing)


def check_ways_parts(arguments, first, bytes_before_signal):
    """Stops --ways or --records three times and goes on. Returns how many lines were left unfinished."""
    whole, joined, cuts = search(f"{arguments} --ways 2 --from {first}"), [], 0
    least_ways = 2
    for stop_signal in SIGNALS:
        finished, unfinished, first, least_ways = stop_ways(
            arguments, first, least_ways, stop_signal, bytes_before_signal
        )
        joined += finished
        if unfinished is not None:
            assert sum_of(unfinished) == first and whole[len(joined)].startswith(f"{unfinished} = ")
            cuts += 1

    assert joined + search(f"{arguments} --ways {least_ways} --from {first}") == whole, arguments
    return cuts


# Just one of this search's sums takes hours.
ONE_SLOW_SUM = f"8 1 1409 --against 8 --from {1409**8}"
check_prompt(ONE_SLOW_SUM, signal.SIGINT)

# It mustn't matter what a search is busy with: the walk of either side, looking up pairs, or a sum
# whose ways don't fit.
rng = random.Random(1409)
for left, right in [(1, 7), (9, 1), (2, 6), (7, 3), (6, 6), (200, 3), (40, 40)]:
    exponent, limit = rng.randint(5, 9), rng.randint(2000, 5000)
    first = sum(rng.randint(limit // 2, limit) ** exponent for _ in range(min(left, right)))
    arguments = f"{exponent} {left} {limit} --against {right} --from {first}"
    check_prompt(f"{arguments} --memory {rng.choice([8, 256])}M", rng.choice(SIGNALS))

# This one is counting a sum's ways, and will never have enough.
check_prompt(f"1 9 1000 --from 1000 --memory 7M --ways {10**30}", signal.SIGHUP)

# This one is still building its table.
check_prompt("5000 2 5000", signal.SIGTERM)

# This one spends its time searching, and the next spends it printing.
check("4 2 1000000", signal.SIGINT, 20)
check("1 6 1000", signal.SIGTERM, 20_000)

# Only a first part can fill in classes of copies, and each part chooses its own windows and moduli.
check_parts("2 2 1000", 20_000)
check_parts("2 1 30000 --against 2", 2000)
check_parts("4 3 500", 2000)  # with tails
check_parts("2 1 1200 --against 3", 2000)  # with pairs
check_parts("1 6 1000 --to 30 --memory 7M", 5000)  # with sums whose lines don't fit

# With --ways, no line comes twice. These lines are short, and some may be cut where a piece ends.
check_ways_parts("2 2 1500", 1, 300_000)
check_ways_parts("2 4 100 --to 8000 --memory 7M", 1, 300_000)
check_ways_parts("2 1 1200 --against 3", 1, 100_000)

# Each of these lines takes over 2M, so it's cut, whether its ways are in a window, a crowd or neither.
for memory in ["256M", "9M", "7M"]:
    assert check_ways_parts(f"2 5 300 --to 90002 --memory {memory}", 90000, 1000) == 3

# Going on with --records adds no line that only beats those since the stop.
check_ways_parts("2 5 60 --records", 1, 100_000)
check_ways_parts("2 5 60 --records --memory 7M", 1, 100_000)

# A line that's cut sets no record.
assert check_ways_parts("2 5 300 --to 90002 --records", 90000, 1000) == 3

# This line would never end.
finished, unfinished, resume_at, _ = stop_ways("1 9 1000 --memory 7M", 1000, 2, signal.SIGINT, 100_000)
assert not finished and unfinished.startswith("1000 = ") and resume_at == 1000

# A reader that leaves partway ends the search, with no message.
process = start("3 2 1000000", stderr=subprocess.PIPE)
process.stdout.readline()
process.stdout.close()
assert process.stderr.read() == b"" and process.wait() in (141, -signal.SIGPIPE)

# Ctrl-C ends a pipeline's reader too, and the search still stops at once.
process = start(ONE_SLOW_SUM)
time.sleep(1)
process.stdout.close()
process.send_signal(signal.SIGINT)
assert process.wait(timeout=10) == -signal.SIGINT
