#!/usr/bin/env python3
"""With --tries 0, a long stripped road gets a plan at once, no dearer than stripping first by dates."""
import re

from program import run, total
from stripped_road import make_road


def with_long_lists(lines):
    """Lists the strips first, and puts each hill and fill after every strip within 500 m."""
    strips = [line for line in lines if line.startswith("cut strip")]
    stations = [int(line.split()[1].removeprefix("strip")) for line in strips]

    def nearby(match):
        return "after=" + ",".join(f"strip{at}" for at in stations if abs(at - int(match[1])) <= 500)

    first = lines.index(strips[0])
    rest = [re.sub(r"after=strip(\d+)", nearby, line) for line in lines[first:] if line not in strips]
    return lines[:first] + strips + rest


def expect_quick_answer(ordered, dated):
    quick = run("\n".join(ordered), "--tries", "0", seconds=10)
    assert total(quick) <= total(run("\n".join(dated), "--tries", "0", seconds=10))
    return quick.stdout


def main():
    plan = expect_quick_answer(with_long_lists(make_road(40, 1, True)[0]), make_road(40, 1, False)[0])
    assert "Another plan might save up to" in plan


main()
