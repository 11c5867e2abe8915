"""Runs the built program, and reads what it prints, for the scripts beside this file."""
import os
import re
import subprocess
from fractions import Fraction
from pathlib import Path


def plan(road, *options, seconds=None, file=None):
    """Returns the printed plan of a road, which has to have one.

    The road goes to standard input, unless there's a `file` to write it to.
    `seconds` limits the processor's time, so that a busy machine doesn't matter.
    """
    if file:
        Path(file).write_text(road)
    command = [os.environ["PROGRAM"], file or "-", *options]
    if seconds:
        command = ["sh", "-c", f'ulimit -t {seconds}; exec "$@"', "sh", *command]
    result = subprocess.run(command, input="" if file else road, capture_output=True, encoding="utf-8")
    assert result.returncode >= 0, f"signal {-result.returncode} ended it, with seconds={seconds}"
    assert result.returncode == 0, result.stderr
    return result.stdout


def number(text):
    return Fraction(str(text).replace(",", ""))


def total(printed):
    [cost] = re.findall(r"^Total +(\S+)$", printed, re.MULTILINE)
    return number(cost)
