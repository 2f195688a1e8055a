#!/usr/bin/env python3
# Reports on a year of a small farm, and checks the periods against Python's time zones and the
# energy against the readings. It also tries the most periods allowed, and compares speeds.
import math, os, random, time
from datetime import datetime
from fractions import Fraction
from zoneinfo import ZoneInfo

from helpers import output, rows, run, seconds_of

NAMES = [f"inv-{n}" for n in range(100)]
TOLERANCE, MAX_GAP = 40, 3600
START, END = 1_704_067_200, 1_735_689_600  # 2024, in UTC

# The machine's own zone has to make no difference.
os.environ["TZ"] = "Asia/Tokyo"


def make_readings(rng):
    """Sunny days with some noise, at uneven times, so that lines cross the periods' ends."""
    at, readings = START, []
    while at < END:
        sun = max(0, -math.cos(at / 86400 * 2 * math.pi))
        readings.append((at, round(5000 * sun + rng.uniform(-50, 50))))
        at += rng.randrange(600, 3700)
    return readings


def true_energy(readings, start, end):
    total = 0
    for (t0, v0), (t1, v1) in zip(readings, readings[1:]):
        if t0 < end and start < t1 and t1 - t0 <= MAX_GAP:
            left, right = max(t0, start), min(t1, end)
            total += (v0 + Fraction((v1 - v0) * (left + right - 2 * t0), 2 * (t1 - t0))) * (right - left)
    return Fraction(total) / 3600


def check_periods(name):
    """Watches the zone's clock for the whole year, a quarter of an hour at a time."""
    clock = [datetime.fromtimestamp(at, ZoneInfo(name)) for at in range(START, END + 1, 900)]
    pairs = list(zip(clock, clock[1:-1]))
    for step, starts in [
        ("30m", [now for _, now in pairs if now.minute % 30 == 0]),
        ("hour", [now for _, now in pairs if now.minute == 0]),
        ("day", [now for before, now in pairs if now.day != before.day]),
        ("month", [now for before, now in pairs if now.month != before.month]),
    ]:
        ends = [now.isoformat().replace("+00:00", "Z") for now in [clock[0], *starts, clock[-1]]]
        found = rows("farm", "report", NAMES[0], "--by", step, "--zone", name, "--from", str(START), "--to", str(END))
        assert [(row[1], row[2]) for row in found] == list(zip(ends, ends[1:])), (name, step)


def best_time(*arguments):
    times = []
    for _ in range(3):
        start = time.monotonic()
        run("farm", *arguments)
        times.append(time.monotonic() - start)
    return min(times)


rng = random.Random(1)
readings = {name: make_readings(rng) for name in NAMES}
in_order = sorted((at, name, value) for name in NAMES for at, value in readings[name])
run("farm", "define", *NAMES, "--tolerance", str(TOLERANCE), "--max-gap", f"{MAX_GAP}s")
lines = "".join(f"{name},{at},{value}\n" for at, name, value in in_order)
run("farm", "ingest", "--log-bytes", "1000000", "--seal-lines", "50000", input=lines)
assert len(os.listdir("farm")) > 5, "too little was sealed"

for name in ["UTC", "Europe/London", "America/Santiago", "America/Havana", "Australia/Lord_Howe", "Pacific/Chatham"]:
    check_periods(name)
assert rows("farm", "report", "--by", "month") == rows("farm", "report", "--by", "month", "--zone", "UTC")

days = rows("farm", "report", NAMES[7], "--by", "day", "--zone", "Europe/Madrid")
assert len(days) == 367
for _, start, end, energy, bound, *_ in days:
    truth = true_energy(readings[NAMES[7]], seconds_of(start), seconds_of(end))
    assert abs(Fraction(energy) - truth) <= Fraction(bound) <= 25 * TOLERANCE, start

most = ["farm", "report", NAMES[0], "--by", "5m", "--zone", "Europe/Madrid", "--to", str(END), "--from"]
assert output(*most, str(END - 300_000_000)).count("\n") == 1 + 1_000_000
assert output(*most, str(END - 300_000_001), exit_code=2) == ""

# Reading the lines again for each day would take tens of times as long.
for period, options in [(["--to", "2024-02-01T00:00:00Z"], []), ([], ["--totals"])]:
    usual = best_time("energy", *period)
    seconds = best_time("report", "--by", "day", "--zone", "Europe/Madrid", *period, *options)
    assert seconds < 4 * usual + 0.2, (seconds, usual)
