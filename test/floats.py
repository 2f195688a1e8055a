#!/usr/bin/env python3
# Gives the built program values as loggers print them, and checks it with Python's exact fractions.
import bisect, math, random
from fractions import Fraction

from helpers import output, rows, run, seconds_of

MILLIONTH = Fraction(1, 10**6)
COUNT, HOUR = 3000, 3600
rng = random.Random(1)


def csv_of(readings):
    return "".join(f"{name},{at},{value}\n" for name, at, value in readings)


def nearest(value):
    return math.floor(abs(value) / MILLIONTH + Fraction(1, 2)) * (MILLIONTH if value > 0 else -MILLIONTH)


def check_signal(name, tolerance_text, floats):
    run("farm", "define", name, "--tolerance", tolerance_text, "--max-gap", "1h")
    sent = [(name, index * HOUR, repr(value)) for index, value in enumerate(floats)]
    tolerance, values = Fraction(tolerance_text), [Fraction(text) for _, _, text in sent]
    assert output("farm", "ingest", input=csv_of(sent)) == f"{COUNT} stored, 0 already held, 0 refused\n"
    assert output("farm", "ingest", input=csv_of(sent)) == f"0 stored, {COUNT} already held, 0 refused\n"

    points = [(seconds_of(at), Fraction(value)) for at, value, _ in rows("farm", "points", name)]
    assert len(points) < COUNT * 0.8, f"{name} kept {len(points)} points"
    assert all(value == nearest(values[at // HOUR]) for at, value in points), name

    probes, too_far = [], []
    printed = rows("farm", "value", name, *(str(at) for _, at, _ in sent))
    for (_, at, _), value, (_, answer) in zip(sent, values, printed, strict=True):
        index = max(bisect.bisect_left(points, (at,)), 1)
        (t0, v0), (t1, v1) = points[index - 1], points[index]
        height = v0 + (v1 - v0) * (at - t0) / (t1 - t0)
        assert abs(height - value) <= tolerance and abs(Fraction(answer) - value) <= tolerance, (name, at)

        # This is at the edge of the tolerance, to 50 places.
        probe = f"{round((height + rng.choice([-1, 1]) * tolerance) * 10**50) + rng.randint(-1, 1)}e-50"
        probes.append((name, at, probe))
        if abs(Fraction(probe) - height) > tolerance:
            too_far.append(f"historian: line {len(probes)}: the stored line is outside the tolerance")
    assert run("farm", "verify", input=csv_of(probes), exit_code=1).stderr.splitlines() == too_far, name

    [[_, energy, bound, _, _]] = rows("farm", "energy", name)
    assert abs(Fraction(energy) - sum(a + b for a, b in zip(values, values[1:])) / 2) <= Fraction(bound), name


check_signal("tenths", "0.3", [rng.randint(10030, 10036) * 0.1 for _ in range(COUNT)])
check_signal("product", "5", [rng.gauss(600, 0.2) * (8 + math.sin(n / 99)) for n in range(COUNT)])
check_signal("night", "0.000001", [rng.uniform(-2, 2) * 10.0 ** -rng.choice([6, 13, 320]) for _ in range(COUNT)])

# Nothing limits how long a value is.
LONG = 10_000_000
run("farm", "define", "long", "--tolerance", "1")
texts = ["1." + "9" * LONG, "7" + "0" * LONG + f"e-{LONG}", "-0." + "0" * LONG + f"5e{LONG}", "1e-" + "9" * LONG, "9" * LONG]
sent = [("long", 10 * index, text) for index, text in enumerate(texts)]
assert output("farm", "ingest", input=csv_of(sent), exit_code=1) == "4 stored, 0 already held, 1 refused\n"
assert output("farm", "verify", input=csv_of(sent), exit_code=1) == "4 within tolerance, 1 not\n"
assert [value for _, value in rows("farm", "value", "long", "0", "10", "20", "30")] == ["2", "7", "-0.5", "0"]
