#!/usr/bin/env python3
# Runs a farm of 2,000 inverters through the built program, once calmly and once with real kills,
# and checks what it stored with arithmetic of its own.
import bisect, math, os, random, subprocess, time
from datetime import datetime
from fractions import Fraction

PROGRAM = os.environ["PROGRAM"]
INVERTERS, SECONDS, START = 2000, 900, 1_750_500_000
TOLERANCE, MAX_GAP = 10, 5
NAMES = [f"inv-{n:04}" for n in range(INVERTERS)]
SAMPLE = NAMES[::101]
LIMITS = ["--log-bytes", "2000000", "--seal-lines", "10000"]


def run(*arguments, **options):
    return subprocess.run([PROGRAM, *arguments], check=True, stdout=subprocess.PIPE, **options).stdout.decode()


def rows(*arguments):
    return [line.split(",") for line in run(*arguments).splitlines()[1:]]


def make_readings():
    """Passing clouds, a little noise, and an outage for every seventh inverter."""
    rng, lines = random.Random(1), []
    sampled = {name: [] for name in SAMPLE}
    for second in range(SECONDS):
        for n, name in enumerate(NAMES):
            if n % 7 == 0 and n % 800 < second <= n % 800 + 30:
                continue
            watts = f"{4000 + 900 * math.sin(second / 90 + n) + rng.uniform(-4, 4):.1f}"
            lines.append(f"{name},{START + second},{watts}\n".encode())
            if name in sampled:
                sampled[name].append((START + second, Fraction(watts)))
    return lines, sampled


def ingest_with_kills(lines):
    """Kills the program as it works, and each time carries on from its last acknowledgement."""
    rng, saved = random.Random(2), 0
    for _ in range(8):
        process = subprocess.Popen(
            [PROGRAM, "killed", "ingest", "--ack", *LIMITS], stdin=subprocess.PIPE, stdout=subprocess.PIPE
        )
        process.stdin.write(b"".join(lines[saved : saved + rng.randrange(50_000, 200_000)]))
        time.sleep(rng.random() / 1000)
        process.kill()
        process.wait()
        saved += int(process.stdout.read().split()[-1])
        run("killed", "verify", input=b"".join(lines[max(saved - 5000, 0) : saved]))
    run("killed", "ingest", *LIMITS, input=b"".join(lines[saved:]))


def check_signal(name, readings):
    points, before_gaps = [], []
    for at, value, note in rows("calm", "points", name):
        if note == "gap":
            before_gaps.append(points[-1][0])
        else:
            points.append((int(datetime.fromisoformat(at.replace("Z", "+00:00")).timestamp()), Fraction(value)))
    assert len(points) * 10 < len(readings), f"{name} kept {len(points)} points"

    for at, value in readings:
        index = max(bisect.bisect_left(points, (at,)), 1)
        (t0, v0), (t1, v1) = points[index - 1], points[index]
        assert abs(v0 + (v1 - v0) * (at - t0) / (t1 - t0) - value) <= TOLERANCE, (name, at)

    pairs = list(zip(readings, readings[1:]))
    assert before_gaps == [t0 for (t0, _), (t1, _) in pairs if t1 - t0 > MAX_GAP], name

    truth = sum((v0 + v1) * (t1 - t0) / 7200 for (t0, v0), (t1, v1) in pairs if t1 - t0 <= MAX_GAP)
    [[_, energy, bound, _, _]] = rows("calm", "energy", name)
    assert abs(Fraction(energy) - truth) <= Fraction(bound) <= TOLERANCE * SECONDS / 3600, name


lines, sampled = make_readings()
with open("readings.csv", "wb") as file:
    file.writelines(lines)
for archive in ["calm", "killed"]:
    run(archive, "define", *NAMES, "--tolerance", str(TOLERANCE), "--max-gap", f"{MAX_GAP}s")

assert run("calm", "ingest", "readings.csv") == f"{len(lines)} stored, 0 already held, 0 refused\n"
ingest_with_kills(lines)
assert len(os.listdir("killed")) > 2, "the run with kills sealed too little"

for archive in ["calm", "killed"]:
    assert run(archive, "verify", "readings.csv") == f"{len(lines)} within tolerance, 0 not\n"
assert run("killed", "ingest", "readings.csv") == f"0 stored, {len(lines)} already held, 0 refused\n"
assert run("calm", "energy") == run("killed", "energy")
for name in SAMPLE:
    assert run("calm", "points", name) == run("killed", "points", name)
    check_signal(name, sampled[name])
