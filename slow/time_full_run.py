#!/usr/bin/env python3
"""Times an almanac maker's full run: a thousand years at a dozen latitudes, and then `follow`.

Then it runs the whole calendar once at each of three tolerances, for README.md's figures on memory.

Usage: slow/time_full_run.py PROGRAM [REPEATS]. It needs GNU time.
"""
import os
import statistics
import subprocess
import sys
import tempfile
import time

LATITUDES = "0 12.5 -23.4 35 -45 51.5 60 65.7 -66.5 69.65 78.2 89.9".split()


def run(command, output):
    """Returns the seconds, the processor's seconds and the peak megabytes of one run."""
    with open(output, "wb") as file:
        start = time.monotonic()
        timed = ["/usr/bin/time", "-f", "%U %S %M"] + command
        usage = subprocess.run(timed, stdout=file, stderr=subprocess.PIPE, check=True).stderr
        seconds = time.monotonic() - start
    user, system, kilobytes = map(float, usage.split())
    return seconds, user + system, kilobytes / 1024


def report(name, command, output, repeats):
    runs = [run(command, output) for _ in range(repeats)]
    seconds, busy, megabytes = map(statistics.median, zip(*runs))
    print(f"{name:12} {seconds * 1000:6.0f} ms {busy * 1000:6.0f} ms of CPU {megabytes:5.1f} MB")
    return seconds


def main(program, repeats="5"):
    total = 0
    with tempfile.TemporaryDirectory() as folder:
        sheets, followed = f"{folder}/sheets", f"{folder}/followed"
        for tolerance in [1, 30]:
            table = [program, "table", f"-t{tolerance}", "--from=2000-01-01", "--to=2999-12-31"]
            total += report(f"table {tolerance} s", table + LATITUDES, sheets, int(repeats))
            total += report(f"follow {tolerance} s", [program, "follow", sheets], followed, int(repeats))
    print(f"{'all four':12} {total * 1000:6.0f} ms")

    print("all 10,000 years:")
    for tolerance in [1, 30, 9000]:
        table = [program, "table", f"-t{tolerance}", "--from=0000-01-01", "--to=9999-12-31"]
        report(f"one {tolerance} s", table + ["51.5"], os.devnull, 1)
        report(f"dozen {tolerance} s", table + LATITUDES, os.devnull, 1)


main(*sys.argv[1:])
