#!/usr/bin/env python3
# Sends a long run of readings that need a full-sized sealed file which is damaged, and checks that
# refusing them takes about as long as refusing any others.
import os, random, subprocess, time

from helpers import output, run

READINGS = 600_000


def ingest(lines, exit_code):
    """Returns the counts and how long it took."""
    with open("readings.csv", "w") as file:
        file.writelines(lines)
    start = time.monotonic()
    printed = output("farm", "ingest", "readings.csv", exit_code=exit_code, stderr=subprocess.DEVNULL, timeout=60)
    return printed, time.monotonic() - start


run("farm", "define", "a", "--tolerance", "0")
zigzag = [f"a,{second},{second % 2}\n" for second in range(READINGS)]
ingest(zigzag, exit_code=0)

with open("farm/000001.lines", "r+b") as file:
    file.seek(-1, os.SEEK_END)
    last = file.read(1)[0]
    file.seek(-1, os.SEEK_END)
    file.write(bytes([last ^ 1]))

old = zigzag[:400_000]
counts = f"0 stored, 0 already held, {len(old)} refused\n"
printed, usual = ingest(["undefined-" + line for line in old], exit_code=1)
assert printed == counts

for lines in [old, old[::-1], random.Random(1).sample(old, len(old))]:
    printed, seconds = ingest(lines, exit_code=3)
    assert printed == counts

    # Reading the file again for each line would take hundreds of times as long.
    assert seconds < 5 * usual + 2, (seconds, usual)
