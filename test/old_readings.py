#!/usr/bin/env python3
# Checks what it costs to verify old readings and to send them again, in archives of awkward shapes.
import os, subprocess

PROGRAM = os.environ["PROGRAM"]


def run(*arguments, **options):
    subprocess.run([PROGRAM, *arguments], check=True, stdout=subprocess.DEVNULL, text=True, **options)


def cost(archive, command, lines):
    """Returns the processor's seconds and the megabytes that it takes to find all of the lines held."""
    count = 0
    with open("old.csv", "w") as file:
        for count, line in enumerate(lines, 1):
            file.write(line)
    process = subprocess.Popen([PROGRAM, archive, command, "old.csv"], stdout=subprocess.PIPE, text=True)
    printed = process.stdout.read()
    _, status, usage = os.wait4(process.pid, 0)
    counts = {"verify": f"{count} within tolerance, 0 not\n", "ingest": f"0 stored, {count} already held, 0 refused\n"}
    assert (status, printed) == (0, counts[command]), (status, printed)
    return usage.ru_utime + usage.ru_stime, usage.ru_maxrss / 1024


def check_loaded_one_by_one():
    """Each inverter has a year in one sealed file. 5,000 may take 1 GB, so 250 get a twentieth."""
    names, steps = [f"inv{n}" for n in range(250)], 365 * 288
    year = [f",{1735689600 + 300 * k},{(k % 288 >= 144) * (k % 2) * 100}\n" for k in range(steps)]
    run("loaded", "define", *names, "--tolerance", "5", "--max-gap", "5m")
    with subprocess.Popen([PROGRAM, "loaded", "ingest"], stdin=subprocess.PIPE, text=True) as loading:
        for name in names:
            loading.stdin.write(name + name.join(year))
    run("loaded", "seal")

    for command in ["verify", "ingest"]:
        for period in [year[-12:-11], year[-288:]]:
            _, megabytes = cost("loaded", command, (name + rest for rest in period for name in names))
            assert megabytes < 50, (command, megabytes)


check_loaded_one_by_one()
