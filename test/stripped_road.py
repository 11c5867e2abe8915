#!/usr/bin/env python3
"""Plans made-up roads whose every section is stripped first, and audits them as long_road.py does.

Each plan has to cost no more than using dates to strip the whole road first. An argument sets the
length in km.
"""
import random
import sys
import time
from datetime import timedelta

from long_road import MACHINES, SOILS, START, UNSUITABLE, audit
from program import plan

STRIPPED_BY = START + timedelta(14)


def make_road(km, seed, uses_after):
    """Returns the project's lines, its bridges and its sites. It has a section every 100 m.

    With an odd seed, its fills and hills have dates of their own too.
    """
    rng = random.Random(seed)
    lines, bridges, sites = [f"start {START}"], [], {}

    def some_day(first, last):
        return START + timedelta(rng.randint(first, last))

    def written(facts):
        return "".join(f" {key}={value}" for key, value in facts.items())

    def add(name, kind, low, high, words, **facts):
        sites[name] = {"kind": kind, "low": low, "high": high, "off": 0, "price": 0, **facts}
        lines.append(f"{kind} {name.split('/')[-1]} {words}{written(facts)}")

    for name, factor in SOILS.items():
        lines.append(f"soil {name} factor={factor} suitable={'no' if name in UNSUITABLE else 'yes'}")
    for name, (load, per_km, reach) in MACHINES.items():
        lines.append(f"machine {name} load={load} per_km={per_km} reach={reach}")
    for at in range(2000, km * 1000, 2000):
        bridges.append((at, some_day(30, 200)))
        lines.append(f"bridge b{at} at={at} opens={bridges[-1][1]}")
    for at in range(1000, km * 1000, 2000):
        add(f"yard{at}", "yard", at, at, f"at={at}", off=40, price="0.6")
        add(f"dump{at}", "dump", at, at, f"at={at}", off=600, price=3)
        add(f"pit{at}", "pit", at, at, f"at={at}", off=1500, price=9, soil="sand")
        add(f"farm{at}", "pit", at, at, f"at={at}", off=3000, price=25, soil="loam")

    is_hill = True
    for low in range(0, km * 1000, 100):
        is_hill ^= rng.random() < 0.2
        high, stretch = low + 100, f"from={low} to={low + 100}"
        ready = some_day(0, 60 * (seed % 2))
        if uses_after:
            strip_dates, waits = {}, {"ready": ready, "after": f"strip{low}"}
        else:
            strip_dates, waits = {"by": STRIPPED_BY}, {"ready": max(ready, STRIPPED_BY + timedelta(1))}

        add(f"strip{low}", "cut", low, high, stretch, soil="loam", volume=rng.randint(100, 300), **strip_dates)
        if is_hill:
            dates = {"by": some_day(70, 220)} if seed % 2 and rng.random() < 0.5 else {}
            soil = rng.choice(["clay", "clay", "sand", "rock"])
            add(f"cut{low}", "cut", low, high, stretch, soil=soil, volume=rng.randint(500, 3000), **waits, **dates)
        else:
            lines.append(f"fill fill{low} {stretch}{written(waits)}")
            add(f"fill{low}/core", "layer", low, high, "", volume=rng.randint(300, 2200), carries_road="yes")
            add(f"fill{low}/cap", "layer", low, high, "", volume=200, carries_road="yes", only="sand,rock")
            add(f"fill{low}/cover", "layer", low, high, "", volume=250, carries_road="no", only="loam")
            for layer in ("core", "cap", "cover"):
                sites[f"fill{low}/{layer}"].update(waits)
    return lines, bridges, sites


def audited_cost(km, seed, uses_after, options=()):
    lines, bridges, sites = make_road(km, seed, uses_after)
    began = time.monotonic()
    printed = plan("\n".join(lines), *options)
    if options or not uses_after:  # A full search may find an order that needs none.
        assert "\nPILES\n" in printed, "this road is meant to need piles"
    print(f"{time.monotonic() - began:.1f} s, ", end="")
    return audit(printed, bridges, sites)


def main():
    km = int(sys.argv[1]) if len(sys.argv) > 1 else 8
    for seed in range(4):
        quick = audited_cost(km, seed, uses_after=True, options=["--tries", "0"])
        assert audited_cost(km, seed, uses_after=True) <= quick <= audited_cost(km, seed, uses_after=False), seed


if __name__ == "__main__":
    main()
