# What the Python scripts share. It has no #! line, so it isn't run as a test.
import os, subprocess
from datetime import datetime

PROGRAM = os.environ["PROGRAM"]


def run(*arguments, input="", exit_code=0, stderr=subprocess.PIPE, timeout=None):
    """Runs the built program, which has to exit with this code. What it printed is given as text."""
    done = subprocess.run(
        [PROGRAM, *arguments], input=input.encode(), stdout=subprocess.PIPE, stderr=stderr, timeout=timeout
    )
    done.stdout, done.stderr = done.stdout.decode(), (done.stderr or b"").decode()
    assert done.returncode == exit_code, (arguments[:2], done.returncode, done.stderr[:1000])
    return done


def output(*arguments, **options):
    return run(*arguments, **options).stdout


def rows(*arguments):
    """The fields of each row below the header."""
    return [line.split(",") for line in output(*arguments).splitlines()[1:]]


def seconds_of(printed_time):
    return int(datetime.fromisoformat(printed_time.replace("Z", "+00:00")).timestamp())
