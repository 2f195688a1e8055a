#!/usr/bin/env python3
# Checks what it costs to verify old readings and to send them again, in archives of awkward shapes.
import os, subprocess

from helpers import PROGRAM, run


def cost(archive, command, lines):
    """Returns the processor's seconds and the megabytes that it takes to find all of the lines held."""
    count = 0
    with open("old.csv", "w") as file:
        for count, line in enumerate(lines, 1):
            file.write(line)
    process = subprocess.Popen([PROGRAM, archive, command, "old.csv"], stdout=subprocess.PIPE, text=True)
    printed = process.stdout.read()
    _, status, usage = os.wait4(process.pid, 0)
    counts = {"verify": f"{count} within tolerance, 0 not\n", "ingest": f"0 stored, {count} already held, 0 refused\n"}
    assert (status, printed) == (0, counts[command]), (status, printed)
    return usage.ru_utime + usage.ru_stime, usage.ru_maxrss / 1024


def check_loaded_one_by_one():
    """Each inverter has a year in one sealed file. 5,000 may take 1 GB, so 250 get a twentieth."""
    names, steps = [f"inv{n}" for n in range(250)], 365 * 288
    year = [f",{1735689600 + 300 * k},{(k % 288 >= 144) * (k % 2) * 100}\n" for k in range(steps)]
    run("loaded", "define", *names, "--tolerance", "5", "--max-gap", "5m")
    with subprocess.Popen([PROGRAM, "loaded", "ingest"], stdin=subprocess.PIPE, text=True) as loading:
        for name in names:
            loading.stdin.write(name + name.join(year))
    run("loaded", "seal")

    for command in ["verify", "ingest"]:
        for period in [year[-12:-11], year[-288:]]:
            _, megabytes = cost("loaded", command, (name + rest for rest in period for name in names))
            assert megabytes < 50, (command, megabytes)


def check_flat_through_many_seals():
    """A year of hourly outputs, and of power caps that change once, is sealed each day."""

    def day(d):
        for h in range(24):
            for n in range(50):
                at = 1735689600 + (24 * d + h) * 3600
                yield f"inv{n},{at},{(6 < h < 18) * 100 * (h - 6) * (18 - h)}\n"
                yield f"cap{n},{at},{5000 if d < 360 else 4000}\n"

    names = [f"{kind}{n}" for kind in ["inv", "cap"] for n in range(50)]
    run("capped", "define", *names, "--tolerance", "5", "--max-gap", "1h")
    for d in range(365):
        run("capped", "ingest", "--seal-lines", "1", input="".join(day(d)))

    for command in ["verify", "ingest"]:
        forward, _ = cost("capped", command, (line for d in range(365) for line in day(d)))
        backward, _ = cost("capped", command, (line for d in range(365)[::-1] for line in [*day(d)][::-1]))
        assert backward < 3 * forward + 0.5, (command, backward, forward)


check_loaded_one_by_one()
check_flat_through_many_seals()
