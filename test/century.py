#!/usr/bin/env python3
"""Prints a century at a dozen latitudes, and checks every row as an outsider would.

The operator here follows the instructions with ordinary integers, and the model is written out
again, so nothing is shared with the program.
"""
import os
import re
import subprocess
import time
from datetime import date, timedelta
from math import acos, asin, cos, degrees, radians, sin

LATITUDES = [0, 12.5, -23.4, 35, -45, 51.5, 60, 65.7, -66.5, 69.65, 78.2, 89.9]
FIRST, LAST = date(2000, 1, 1), date(2099, 12, 31)
DAYS = [FIRST + timedelta(n) for n in range((LAST - FIRST).days + 1)]
INSTRUCTION = r"^For (\d+) days? from (\S+): (.*)\n((?:  col.*\n)*)"


def sun_on(day):
    """Returns the declination in radians, and the equation of time in degrees."""
    n = (day - date(2000, 1, 1)).days - 0.25
    g = radians(357.528 + 0.9856003 * n)
    lead = 1.915 * sin(g) + 0.020 * sin(2 * g)
    longitude = radians(280.460 + 0.9856474 * n + lead)
    return (
        asin(sin(radians(23.439)) * sin(longitude)),
        2.466 * sin(2 * longitude) - 0.053 * sin(4 * longitude) - lead,
    )


def model(latitude, declination, equation_of_time):
    north = radians(latitude)
    cosine = (sin(radians(-0.833)) - sin(north) * sin(declination)) / (cos(north) * cos(declination))
    if abs(cosine) >= 1:
        return "no sunrise (polar night)" if cosine > 0 else "no sunrise (midnight sun)"
    return 43200 - 240 * (equation_of_time + degrees(acos(cosine)))


def follow(sheet):
    """Yields each day's seconds or mark, from the instructions alone."""
    done = 0
    for days, start, work, lines in re.findall(INSTRUCTION, sheet, re.M):
        assert start == str(DAYS[done])
        done += int(days)
        if work.startswith("leave"):
            yield from [work.split('"')[1]] * int(days)
            continue
        wheels = [int(line.split()[2].replace(".", "")) for line in lines.splitlines()]
        columns = [n - 10**16 if n >= 5 * 10**15 else n for n in wheels]
        for _ in range(int(days)):
            yield columns[0] // 10**11
            columns = [a + b for a, b in zip(columns, columns[1:] + [0])]


def row(day, entry):
    if isinstance(entry, str):
        return f"{day}  {entry}"
    clock = f"{entry // 3600 % 24:02}:{entry // 60 % 60:02}:{entry % 60:02}"
    return f"{day}  {clock}{' the day before' if entry < 0 else ''}"


def check(tolerance, most_resets, suns):
    command = [os.environ["PROGRAM"], "table", f"-t{tolerance}", f"--from={FIRST}", f"--to={LAST}"]
    start = time.monotonic()
    output = subprocess.check_output(command + [str(n) for n in LATITUDES], text=True)
    seconds = time.monotonic() - start
    resets = output.count("set the wheels")
    print(f"within {tolerance} s: {resets} resets, in {seconds:.2f} s")
    assert seconds < 10 and resets <= most_resets
    assert " the day before" in output, "no sunrise fell before midnight"

    sheets = output.split("Sunrise at latitude ")[1:]
    assert len(sheets) == len(LATITUDES)
    for latitude, sheet in zip(LATITUDES, sheets):
        count = sheet.count("set the wheels")
        wording = f"{latitude} from {FIRST} to {LAST} within {tolerance} s: {count} reset"
        assert sheet.split("\n")[0] == wording + ("" if count == 1 else "s")

        entries = list(follow(sheet))
        assert len(entries) == len(DAYS)
        assert re.findall(r"^\d{4}-.*", sheet, re.M) == list(map(row, DAYS, entries)), latitude
        for day, entry, sun in zip(DAYS, entries, suns):
            wanted = model(latitude, *sun)
            if isinstance(wanted, str):
                assert entry == wanted, (latitude, day, entry, wanted)
            else:
                # The microsecond is for the last bits of two libraries' sines.
                assert abs(entry - wanted) <= tolerance + 1e-6, (latitude, day, entry, wanted)


SUNS = [sun_on(day) for day in DAYS]
check(1, 4700, SUNS)
check(60, 2600, SUNS)
check(2500, 900, SUNS)
check(9000, 700, SUNS)
check(86400, 620, SUNS)
