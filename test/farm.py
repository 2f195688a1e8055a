#!/usr/bin/env python3
# Runs a farm of 2,000 inverters through the built program: calmly, with real kills, and with a log
# that's cut and recovered. It checks what it stored with arithmetic of its own.
import bisect, math, os, random, subprocess, time
from fractions import Fraction

from helpers import PROGRAM, output, rows, run, seconds_of

INVERTERS, SECONDS, START = 2000, 900, 1_750_500_000
TOLERANCE, MAX_GAP = 10, 5
NAMES = [f"inv-{n:04}" for n in range(INVERTERS)]
SAMPLE = NAMES[::101]
LIMITS = ["--log-bytes", "2000000", "--seal-lines", "10000"]


def make_readings():
    """Passing clouds, a little noise, and an outage for every seventh inverter."""
    rng, lines = random.Random(1), []
    sampled = {name: [] for name in SAMPLE}
    for second in range(SECONDS):
        for n, name in enumerate(NAMES):
            if n % 7 == 0 and n % 800 < second <= n % 800 + 30:
                continue
            watts = f"{4000 + 900 * math.sin(second / 90 + n) + rng.uniform(-4, 4):.1f}"
            lines.append(f"{name},{START + second},{watts}\n")
            if name in sampled:
                sampled[name].append((START + second, Fraction(watts)))
    return lines, sampled


def ingest_with_kills(lines):
    """Kills the program as it works, and each time carries on from its last acknowledgement."""
    rng, saved = random.Random(2), 0
    for _ in range(8):
        process = subprocess.Popen(
            [PROGRAM, "killed", "ingest", "--ack", *LIMITS], stdin=subprocess.PIPE, stdout=subprocess.PIPE
        )
        process.stdin.write("".join(lines[saved : saved + rng.randrange(50_000, 200_000)]).encode())
        time.sleep(rng.random() / 1000)
        process.kill()
        process.wait()
        saved += int(process.stdout.read().split()[-1])
        run("killed", "verify", input="".join(lines[max(saved - 5000, 0) : saved]))
    run("killed", "ingest", *LIMITS, input="".join(lines[saved:]))


def check_signal(name, readings):
    points, before_gaps = [], []
    for at, value, note in rows("calm", "points", name):
        if note == "gap":
            before_gaps.append(points[-1][0])
        else:
            points.append((seconds_of(at), Fraction(value)))
    assert len(points) * 10 < len(readings), f"{name} kept {len(points)} points"

    for at, value in readings:
        index = max(bisect.bisect_left(points, (at,)), 1)
        (t0, v0), (t1, v1) = points[index - 1], points[index]
        assert abs(v0 + (v1 - v0) * (at - t0) / (t1 - t0) - value) <= TOLERANCE, (name, at)

    pairs = list(zip(readings, readings[1:]))
    assert before_gaps == [t0 for (t0, _), (t1, _) in pairs if t1 - t0 > MAX_GAP], name

    truth = sum((v0 + v1) * (t1 - t0) / 7200 for (t0, v0), (t1, v1) in pairs if t1 - t0 <= MAX_GAP)
    [[_, energy, bound, _, _]] = rows("calm", "energy", name)
    assert abs(Fraction(energy) - truth) <= Fraction(bound) <= TOLERANCE * SECONDS / 3600, name


def ingest_with_recovery(lines):
    """Cuts a killed run's log in its batches, recovers, and sends just what that says to send."""
    run("cut", "ingest", "--seal-lines", "1", input="".join(lines[:200_000]))
    process = subprocess.Popen([PROGRAM, "cut", "ingest", "--ack"], stdin=subprocess.PIPE, stdout=subprocess.PIPE)
    for sent in range(10_000, 200_001, 10_000):
        process.stdin.write("".join(lines[190_000 + sent : 200_000 + sent]).encode())
        process.stdin.flush()
        while int(process.stdout.readline().split()[-1]) < sent:
            pass
    process.kill()
    process.wait()
    os.truncate("cut/readings.log", os.path.getsize("cut/readings.log") * 3 // 4)

    listed = [line.split(",") for line in output("cut", "recover").splitlines()[2:]]
    latest = {name: seconds_of(at) for name, _, _, at, _ in listed}
    resent = [line for line in lines if int(line.split(",")[1]) > latest[line.split(",")[0]]]
    assert 200_000 < len(lines) - len(resent) < 400_000
    assert output("cut", "ingest", input="".join(resent)) == f"{len(resent)} stored, 0 already held, 0 refused\n"


lines, sampled = make_readings()
with open("readings.csv", "w") as file:
    file.writelines(lines)
for archive in ["calm", "killed", "cut"]:
    run(archive, "define", *NAMES, "--tolerance", str(TOLERANCE), "--max-gap", f"{MAX_GAP}s")

assert output("calm", "ingest", "readings.csv") == f"{len(lines)} stored, 0 already held, 0 refused\n"
ingest_with_kills(lines)
ingest_with_recovery(lines)
assert len(os.listdir("killed")) > 2, "the run with kills sealed too little"

for archive in ["calm", "killed", "cut"]:
    assert output(archive, "verify", "readings.csv") == f"{len(lines)} within tolerance, 0 not\n"
assert output("killed", "ingest", "readings.csv") == f"0 stored, {len(lines)} already held, 0 refused\n"
assert output("calm", "energy") == output("killed", "energy") == output("cut", "energy")
for name in SAMPLE:
    assert output("calm", "points", name) == output("killed", "points", name) == output("cut", "points", name)
    check_signal(name, sampled[name])
