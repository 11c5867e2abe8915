#!/usr/bin/env python3
"""Roads with no yard, whose dates and limits were drawn closely around a plan, have to get one."""
from collections import Counter
from concurrent.futures import ThreadPoolExecutor
from datetime import timedelta
from pathlib import Path

from made_up import stripped_road
from program import hauls_in, plan, total


def tight_road(km, seed, spare_days, spare_share, spare_volume):
    """Plans a stripped road with no yard, and then gives it dates and limits that the plan just fits."""
    lines = [line for line in stripped_road(km, seed, uses_after=True).lines if not line.startswith("yard")]
    printed = plan("\n".join(lines), "--tries", "1000", seconds=30)
    last_days, handled = {}, Counter()
    for haul in hauls_in(printed):
        last_days[haul.source] = last_days[haul.sink.split("/")[0]] = haul.day
        handled[haul.source] += haul.dug
        handled[haul.sink] += haul.placed

    def tightened(line):
        kind, name, *_ = line.split()
        if kind in ("cut", "fill") and " by=" not in line:
            return f"{line} by={last_days[name] + timedelta(spare_days)}"
        if kind in ("pit", "dump"):
            return f"{line} limit={int(handled[name] * (1 + spare_share)) + spare_volume}"
        return line

    return "\n".join(map(tightened, lines))


def expect_plan_for_drawn_road(seed):
    spare = (14, 0.1, 100) if seed % 4 < 2 else (0, 0, 3)
    road = tight_road(8 if seed % 3 == 0 else 4, seed, *spare)
    total(plan(road, "--tries", "2000", seconds=30))


def main():
    roads = sorted((Path(__file__).parent / "roads").glob("tight-*.road"))
    assert len(roads) == 9
    with ThreadPoolExecutor(3) as pool:
        list(pool.map(lambda road: total(plan(road.read_text(), seconds=30)), roads))
        list(pool.map(expect_plan_for_drawn_road, range(24)))


if __name__ == "__main__":
    main()
