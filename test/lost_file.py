#!/usr/bin/env python3
# Sends a long run of readings that need a full-sized sealed file which is damaged, and checks that
# refusing them takes about as long as refusing any others.
import os, random, subprocess, time

PROGRAM = os.environ["PROGRAM"]
READINGS = 600_000


def ingest(lines):
    """Returns the exit code, the counts and how long it took."""
    with open("readings.csv", "w") as file:
        file.writelines(lines)
    start = time.monotonic()
    done = subprocess.run(
        [PROGRAM, "farm", "ingest", "readings.csv"], stdout=subprocess.PIPE, stderr=subprocess.DEVNULL, timeout=60
    )
    return done.returncode, done.stdout.decode(), time.monotonic() - start


subprocess.run([PROGRAM, "farm", "define", "a", "--tolerance", "0"], check=True)
zigzag = [f"a,{second},{second % 2}\n" for second in range(READINGS)]
assert ingest(zigzag)[0] == 0

with open("farm/000001.lines", "r+b") as file:
    file.seek(-1, os.SEEK_END)
    last = file.read(1)[0]
    file.seek(-1, os.SEEK_END)
    file.write(bytes([last ^ 1]))

old = zigzag[:400_000]
counts = f"0 stored, 0 already held, {len(old)} refused\n"
code, printed, usual = ingest("undefined-" + line for line in old)
assert (code, printed) == (1, counts)

for lines in [old, old[::-1], random.Random(1).sample(old, len(old))]:
    code, printed, seconds = ingest(lines)
    assert (code, printed) == (3, counts)

    # Reading the file again for each line would take hundreds of times as long.
    assert seconds < 5 * usual + 2, (seconds, usual)
