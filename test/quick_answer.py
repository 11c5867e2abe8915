#!/usr/bin/env python3
"""With --tries 0, a long stripped road gets a plan at once, no dearer than stripping first by dates."""
import random
import re
from datetime import timedelta

from made_up import START, stripped_road
from program import plan, total


def with_long_lists(lines):
    """Lists the strips first, and puts each hill and fill after every strip within 500 m."""
    strips = [line for line in lines if line.startswith("cut strip")]
    stations = [int(line.split()[1].removeprefix("strip")) for line in strips]

    def nearby(match):
        return "after=" + ",".join(f"strip{at}" for at in stations if abs(at - int(match[1])) <= 500)

    first = lines.index(strips[0])
    rest = [re.sub(r"after=strip(\d+)", nearby, line) for line in lines[first:] if line not in strips]
    return lines[:first] + strips + rest


SHAPES = [
    {},
    {"strip": "clay"},  # It could go straight into the cores.
    {"strip": "peat"},  # It can only be dumped, so the order saves nothing.
    {"has_sod": True},
    {"peat": 0.5},
    {"benches": 1},
    {"berms": 0.5},
    {"peat": 0.3, "benches": 0.5, "berms": 0.2},
]


def shaped_road(seed, uses_after, has_yards, span, strip="loam", has_sod=False, peat=0, benches=0, berms=0):
    """Returns the lines of a 20 km road. Each section is after the strips within `span` meters.

    Sod lies on the strips. The last three are the chances that a fill has peat under its strip, that
    a hill is dug in two benches, and that a fill is one layer that takes any soil.
    """
    rng = random.Random(seed)
    lines = [line for line in stripped_road(20, seed, uses_after=True).lines if not line.startswith(("cut", "fill", "layer"))]
    lines = [line for line in lines if has_yards or not line.startswith("yard")]
    stations = range(0, 20_000, 100)

    def add(kind, name, at, words, after, days, ready=0, by=None):
        """`days` are the first and the last that stand for its place in the order, if it has none."""
        if not uses_after:
            after, ready, by = [], max(ready, days[0]), days[1] or by
        line = f"{kind} {name}{at} from={at} to={at + 100} {words} ready={START + timedelta(ready)}"
        lines.append(line + (f" by={START + timedelta(by)}" if by else "") + (f" after={','.join(after)}" if after else ""))
        return [f"{name}{at}"]

    for at in stations:
        sod = add("cut", "sod", at, "soil=loam volume=50", [], (0, 6)) if has_sod else []
        add("cut", "strip", at, f"soil={strip} volume={rng.randint(100, 300)}", sod, (7, 14))

    is_hill = True
    for at in stations:
        is_hill ^= rng.random() < 0.2
        after, first = [f"strip{other}" for other in stations if abs(other - at) <= span], 15
        ready, by = rng.randint(0, 60), rng.choice([None, rng.randint(70, 220)])
        if is_hill:
            if rng.random() < benches:
                after, first = add("cut", "top", at, "soil=clay volume=800", after, (15, 65), ready, by), 66
            soil = rng.choice(["clay", "clay", "sand", "rock"])
            add("cut", "cut", at, f"soil={soil} volume={rng.randint(500, 3000)}", after, (first, None), ready, by)
            continue

        if rng.random() < peat:
            after, first = add("cut", "peat", at, "soil=peat volume=300", after, (15, 21)), 22
        add("fill", "fill", at, "", after, (first, None), ready)
        if rng.random() < berms:
            lines.append("layer berm volume=600 carries_road=no")
        else:
            lines.append(f"layer core volume={rng.randint(300, 2200)} carries_road=yes")
            lines.append("layer cap volume=200 carries_road=yes only=sand,rock")
            lines.append("layer cover volume=250 carries_road=no only=loam" + (",peat" if peat else ""))
    return lines


def expect_quick_answer(ordered, dated):
    quick = plan("\n".join(ordered), "--tries", "0", seconds=10)
    assert total(quick) <= total(plan("\n".join(dated), "--tries", "0", seconds=10))
    return quick


def main():
    ordered, dated = (stripped_road(40, 1, uses_after).lines for uses_after in (True, False))
    printed = expect_quick_answer(with_long_lists(ordered), dated)
    assert "Another plan might save up to" in printed

    for seed, shape in enumerate(SHAPES):
        for has_yards, span in [(True, 500), (False, 0)]:
            print(shape, has_yards, span, flush=True)
            expect_quick_answer(*(shaped_road(seed, uses_after, has_yards, span, **shape) for uses_after in (True, False)))


if __name__ == "__main__":
    main()
