"""Runs the built program, for the scripts beside this file."""
import os
import re
import subprocess
from fractions import Fraction


def run(road, *options, seconds):
    """Plans a road. The limit is on the processor's time, so that a busy machine doesn't matter."""
    command = ["sh", "-c", f'ulimit -t {seconds}; exec "$@"', "sh", os.environ["PROGRAM"], "-", *options]
    result = subprocess.run(command, input=road, capture_output=True, encoding="utf-8")
    assert result.returncode >= 0, f"it took over {seconds} seconds"
    return result


def total(result):
    assert result.returncode == 0, result.stderr
    return Fraction(re.search(r"^Total +(\S+)$", result.stdout, re.MULTILINE)[1].replace(",", ""))
