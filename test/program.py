"""Runs the built program, and reads what it prints, for the scripts beside this file."""
import os
import re
import subprocess
from collections import namedtuple
from datetime import date
from fractions import Fraction
from pathlib import Path

Haul = namedtuple("Haul", "number day source sink soil dug placed meters way machine due cost")


def plan(road, *options, seconds=None, file=None):
    """Returns the printed plan of a road, which has to have one.

    The road goes to standard input, unless there's a `file` to write it to.
    `seconds` limits the processor's time, so that a busy machine doesn't matter.
    """
    if file:
        Path(file).write_text(road)
    command = [os.environ["PROGRAM"], file or "-", *options]
    if seconds:
        command = ["sh", "-c", f'ulimit -t {seconds}; exec "$@"', "sh", *command]
    result = subprocess.run(command, input="" if file else road, capture_output=True, encoding="utf-8")
    assert result.returncode >= 0, f"signal {-result.returncode} ended it, with seconds={seconds}"
    assert result.returncode == 0, result.stderr
    return result.stdout


def number(text):
    return Fraction(str(text).replace(",", ""))


def hauls_in(printed):
    """Reads the haul list. A haul to a pile has None as its placed volume."""
    hauls, day = [], None
    for line in re.split("\n(?:ORDER OF DIGGING|PILES|COSTS)\n", printed)[0].splitlines()[2:]:
        if line.startswith("From "):
            day = date.fromisoformat(line[5:15])
        elif line:
            position, source, sink, soil, dug, placed, meters, way, machine, due, cost = line.split()
            placed = None if placed == "piled" else number(placed)
            due = date.max if due == "-" else date.fromisoformat(due)
            hauls.append(Haul(position, day, source, sink, soil, number(dug), placed, number(meters), way, machine, due, number(cost)))
    return hauls


def total(printed):
    [cost] = re.findall(r"^Total +(\S+)$", printed, re.MULTILINE)
    return number(cost)
