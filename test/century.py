#!/usr/bin/env python3
"""Prints a century at a dozen latitudes, and checks every row as an outsider would.

The operator here follows the instructions with ordinary integers, and the model is written out
again, so nothing is shared with the program.
"""
import calendar
import os
import re
import subprocess
import time
from datetime import date, timedelta
from math import acos, asin, cos, degrees, radians, sin

LATITUDES = [0, 12.5, -23.4, 35, -45, 51.5, 60, 65.7, -66.5, 69.65, 78.2, 89.9]
FIRST, LAST = date(2000, 1, 1), date(2099, 12, 31)
DAYS = [FIRST + timedelta(n) for n in range((LAST - FIRST).days + 1)]
INSTRUCTION = r"^For (\d+) days? from (\S+): (.*)\n((?:  col.*\n)*)"
DIAL = r"^From (\S+): set the dial to ([+-]\d+) s\n(?=\1)"


def changeover(words, year):
    week, weekday, name = words.split("-")
    month = "jan feb mar apr may jun jul aug sep oct nov dec".split().index(name) + 1
    column = "mon tue wed thu fri sat sun".split().index(weekday)
    days = [row[column] for row in calendar.monthcalendar(year, month) if row[column]]
    return date(year, month, days["last first second third fourth".split().index(week) - 1])


def summer_days(summer):
    start, end = summer.split(",")
    for year in range(FIRST.year - 1, LAST.year + 1):
        first = changeover(start, year)
        after = min(day for day in (changeover(end, year), changeover(end, year + 1)) if day > first)
        yield from (first + timedelta(n) for n in range((after - first).days))


def clock_model(longitude=0, zone="+00:00", summer=None):
    """Returns each day's sun, and each day's seconds from mean time to clock time."""
    lead = int(zone[0] + "1") * (int(zone[1:3]) * 3600 + int(zone[4:]) * 60)
    east = min((longitude + turn for turn in (-360, 0, 360)), key=lambda e: abs(lead - 240 * e))
    ahead = set(summer_days(summer)) if summer else set()
    suns = [sun_on(day, east) for day in DAYS]
    return suns, [lead - 240 * east + 3600 * (day in ahead) for day in DAYS]


def sun_on(day, east):
    """Returns the declination in radians, and the equation of time in degrees."""
    n = (day - date(2000, 1, 1)).days - 0.25 - east / 360
    g = radians(357.528 + 0.9856003 * n)
    lead = 1.915 * sin(g) + 0.020 * sin(2 * g)
    longitude = radians(280.460 + 0.9856474 * n + lead)
    return (
        asin(sin(radians(23.439)) * sin(longitude)),
        2.466 * sin(2 * longitude) - 0.053 * sin(4 * longitude) - lead,
    )


def model(latitude, declination, equation_of_time):
    north = radians(latitude)
    cosine = (sin(radians(-0.833)) - sin(north) * sin(declination)) / (cos(north) * cos(declination))
    if abs(cosine) >= 1:
        return "no sunrise (polar night)" if cosine > 0 else "no sunrise (midnight sun)"
    return 43200 - 240 * (equation_of_time + degrees(acos(cosine)))


def follow(sheet):
    """Yields each day's seconds or mark, from the instructions alone."""
    done = 0
    for days, start, work, lines in re.findall(INSTRUCTION, sheet, re.M):
        assert start == str(DAYS[done])
        done += int(days)
        if work.startswith("leave"):
            yield from [work.split('"')[1]] * int(days)
            continue
        wheels = [int(line.split()[2].replace(".", "")) for line in lines.splitlines()]
        columns = [n - 10**16 if n >= 5 * 10**15 else n for n in wheels]
        for _ in range(int(days)):
            yield columns[0] // 10**11
            columns = [a + b for a, b in zip(columns, columns[1:] + [0])]


def add_dial(dials, entries):
    dial = 0
    for day, entry in zip(DAYS, entries):
        dial = dials.get(day, dial)
        yield entry if isinstance(entry, str) else entry + dial


def to_minute(entry):
    if isinstance(entry, str):
        return entry
    minute, second = divmod(entry, 60)
    return 60 * (minute + (second >= 30))


def row(day, entry, minutes):
    if isinstance(entry, str):
        return f"{day}  {entry}"
    clock = f"{entry // 3600 % 24:02}:{entry // 60 % 60:02}" + ("" if minutes else f":{entry % 60:02}")
    return f"{day}  {clock}{' the day before' if entry < 0 else ''}"


def cpu_seconds():
    used = os.times()
    return used.children_user + used.children_system


def check(tolerance, most_resets, minutes=False, **town):
    suns, leads = clock_model(**town)
    command = [os.environ["PROGRAM"], "table", f"-t{tolerance}", f"--from={FIRST}", f"--to={LAST}"]
    command += [f"--{option}={value}" for option, value in town.items()]
    command += ["--minutes"] if minutes else []
    promise = f"within {tolerance} s" + (", to the minute" if minutes else "")
    site = "".join(f" {option} {value}" for option, value in town.items())
    start = time.monotonic()
    output = subprocess.check_output(command + [str(n) for n in LATITUDES], text=True)
    seconds = time.monotonic() - start
    resets = output.count("set the wheels")
    print(f"{promise}{site}: {resets} resets, in {seconds:.2f} s")
    assert seconds < 10 and resets <= most_resets
    if max(leads) <= 0:
        assert " the day before" in output, "no sunrise fell before midnight"

    # This is all the cores' time together, which the other scripts' load doesn't add to.
    start = cpu_seconds()
    followed = subprocess.check_output([os.environ["PROGRAM"], "follow"], input=output.encode())
    seconds = cpu_seconds() - start
    print(f"  and followed in {seconds:.2f} s of CPU")
    assert seconds < 1 and followed.decode() == output

    sheets = output.split("Sunrise at latitude ")[1:]
    assert len(sheets) == len(LATITUDES)
    for latitude, sheet in zip(LATITUDES, sheets):
        count = sheet.count("set the wheels")
        wording = f"{latitude}{site} from {FIRST} to {LAST} {promise}: {count} reset"
        assert sheet.split("\n")[0] == wording + ("" if count == 1 else "s")

        dials = {date.fromisoformat(day): int(dial) for day, dial in re.findall(DIAL, sheet, re.M)}
        changes = zip(DAYS, leads, [None] + leads) if town else []
        assert dials == {day: round(lead) for day, lead, before in changes if lead != before}
        assert sheet.count("From ") == len(dials)

        entries = list(add_dial(dials, follow(sheet)))
        if minutes:
            entries = list(map(to_minute, entries))
        assert len(entries) == len(DAYS)
        rows = [row(day, entry, minutes) for day, entry in zip(DAYS, entries)]
        assert re.findall(r"^\d{4}-.*", sheet, re.M) == rows, latitude
        for day, entry, sun, lead in zip(DAYS, entries, suns, leads):
            wanted = model(latitude, *sun)
            if isinstance(wanted, str):
                assert entry == wanted, (latitude, day, entry, wanted)
            else:
                # The microsecond is for the last bits of two libraries' sines.
                assert abs(entry - (wanted + lead)) <= tolerance + 1e-6, (latitude, day, entry, wanted)


check(1, 4700)
check(60, 2600)
check(2500, 900)
check(9000, 700)
check(86400, 620)
check(1, 4700, longitude=-149.9, zone="-09:00", summer="second-sun-mar,first-sun-nov")
check(1, 4700, longitude=-176.56, zone="+12:45", summer="last-sun-sep,first-sun-apr")
check(60, 2600, longitude=89.99, zone="+00:00")
check(86400, 620, longitude=90.01, zone="+12:00", summer="last-thu-feb,fourth-mon-dec")
check(30, 4700, minutes=True)
check(30, 4700, minutes=True, longitude=-149.9, zone="-09:00", summer="second-sun-mar,first-sun-nov")
check(60, 3000, minutes=True, longitude=89.99, zone="+00:00")
