#!/usr/bin/env python3
"""Plans a long, made-up road with the built program, and audits the haul list as it's printed.

The audit knows only the rules in NOTES.md. An argument sets the length in km.
"""
import random
import re
import sys
from collections import Counter, defaultdict
from datetime import date, timedelta
from fractions import Fraction

from program import number, plan

START = date(2027, 3, 1)
SOILS = {"clay": "0.9", "sand": "0.937", "rock": "1.25", "loam": "0.85", "peat": "0.6"}
UNSUITABLE = {"loam", "peat"}
MACHINES = {"dozer": ("0.9", "7", 150), "scraper": ("1.8", "2.4", 1500), "truck": ("3.4", "0.85", 10**6)}


def make_road(km, rng):
    """Returns the project's lines, its bridges and its sites. It has a section every 50 m."""
    lines, bridges, sites = [f"start {START}"], [], {}

    def some_day(days=200):
        return START + timedelta(rng.randrange(days))

    def add(name, kind, low, high, words, **facts):
        sites[name] = {"kind": kind, "low": low, "high": high, "off": 0, "price": 0, **facts}
        fields = "".join(f" {key}={value}" for key, value in facts.items())
        lines.append(f"{kind} {name.split('/')[-1]} {words}{fields}")

    for name, factor in SOILS.items():
        lines.append(f"soil {name} factor={factor} suitable={'no' if name in UNSUITABLE else 'yes'}")
    for name, (load, per_km, reach) in MACHINES.items():
        lines.append(f"machine {name} load={load} per_km={per_km} reach={reach}")
    for at in range(4000, km * 1000, 4000):
        bridges.append((at, some_day()))
        lines.append(f"bridge b{at} at={at} opens={bridges[-1][1]}")
    for at in range(2000, km * 1000, 4000):
        add(f"yard{at}", "yard", at, at, f"at={at}", off=40, price="0.6")
        add(f"dump{at}", "dump", at, at, f"at={at}", off=900, price=4, limit=60000)
        add(f"pit{at}", "pit", at, at, f"at={at}", off=1500, price=9, limit=60000, soil="sand")
        add(f"farm{at}", "pit", at, at, f"at={at}", off=3000, price=25, soil="loam")

    is_hill = True
    for low in range(0, km * 1000, 50):
        is_hill ^= rng.random() < 0.12
        high, stretch = low + 50, f"from={low} to={low + 50}"
        if is_hill:
            add(f"strip{low}", "cut", low, high, stretch, soil="loam", volume=rng.randint(40, 100), by=some_day(60))
            dates = {"by": some_day()} if rng.random() < 0.5 else {}
            soil = rng.choice(["clay", "clay", "sand", "rock", "peat"])
            add(f"cut{low}", "cut", low, high, stretch, soil=soil, volume=rng.randint(1000, 30000) / 10, **dates)
        else:
            ready = some_day(40)
            lines.append(f"fill fill{low} {stretch} ready={ready}")
            add(f"fill{low}/core", "layer", low, high, "", volume=rng.randint(100, 2000), carries_road="yes")
            add(f"fill{low}/cap", "layer", low, high, "", volume=150, carries_road="yes", only="sand,rock")
            add(f"fill{low}/cover", "layer", low, high, "", volume=60, carries_road="no", only="loam")
            sites[f"fill{low}/core"]["ready"] = ready
    return lines, bridges, sites


def claim(pile, dug, due):
    """Sets soil aside for a haul, from those that it waits for, and says whether there's enough.

    It takes the least urgent first, which leaves the most for other hauls.
    """
    for day in sorted((day for day in pile if day <= due), reverse=True):
        taken = min(dug, pile[day])
        pile[day] -= taken
        dug -= taken
    return dug == 0


def audit(output, bridges, sites):
    dug_from, placed_in, piles = Counter(), Counter(), Counter()
    last_due = {}  # for each layer or cut, the latest "Finish by" of its hauls so far
    numbers = defaultdict(list)  # of the hauls out of each cut
    unclaimed = defaultdict(Counter)  # what's been listed into each pile and not out, by when it's due
    hurried, due_out = Counter(), Counter()  # by pile and date
    early = []  # the hauls to piles that are due before their sites close
    needed = set()  # each cut with the "Finish by" of each haul that waits for it
    feeders = defaultdict(set)  # the cuts and pits that have added to each pile so far
    ways_out = set()  # each yard, soil and layer or dump that has had its one haul
    today, total, count = START, 0, 0
    for line in re.split("\n(?:ORDER OF DIGGING|PILES|COSTS)\n", output)[0].splitlines()[2:]:
        if line.startswith("From "):
            day = date.fromisoformat(line[5:15])
            assert day >= today, line
            today = day
        if not line.strip()[:1].isdigit():
            continue

        position, source, sink, soil, dug, placed, meters, way, machine, due, cost = line.split()
        origin, target, dug = sites[source], sites[sink], number(dug)
        due = date.max if due == "-" else date.fromisoformat(due)
        assert target.get("ready", START) <= today <= due <= origin.get("by", date.max), line
        here, there = ((site["low"] + site["high"]) // 2 for site in (origin, target))
        assert all(today >= opens for at, opens in bridges if (here < at) != (there < at)), line
        assert way == ("ahead" if there > here else "back" if there < here else "across"), line

        for cut in (site["after"] for site in (origin, target) if "after" in site):
            assert dug_from[cut] == number(sites[cut]["volume"]) and last_due[cut] <= due, line
            needed.add((cut, due))

        shares = 1  # the most that it can have, each of which is rounded by itself
        if origin["kind"] == "yard":
            shares = len(feeders[source, soil])
            assert (source, soil, sink) not in ways_out, line
            ways_out.add((source, soil, sink))
            piles[source, soil] -= dug
            assert piles[source, soil] >= 0 and claim(unclaimed[source, soil], dug, due), line
            due_out[source, soil, due] += dug
        else:
            assert origin["soil"] == soil, line
            dug_from[source] += dug
            last_due[source] = max(due, last_due.get(source, due))
            numbers[source].append(position)

        if target["kind"] == "yard":
            piles[sink, soil] += dug
            feeders[sink, soil].add(source)
            unclaimed[sink, soil][due] += dug
            if due < min(origin.get("by", date.max), target.get("by", date.max)):
                early.append((source, sink, soil, due, dug))
        else:
            assert abs(number(placed) - dug * number(SOILS[soil])) < shares, line
            placed_in[sink] += number(placed)

        if target["kind"] == "layer":
            assert soil not in UNSUITABLE or target["carries_road"] == "no", line
            assert soil in target.get("only", soil).split(","), line
            fill, layer = sink.split("/")
            below = {"cap": f"{fill}/core", "cover": f"{fill}/cap"}.get(layer)
            assert below is None or placed_in[below] == sites[below]["volume"], line
            assert below is None or last_due[below] <= due, line
            last_due[sink] = max(due, last_due.get(sink, due))

        load, per_km, reach = MACHINES[machine]
        length = origin["off"] + abs(here - there) + target["off"]
        assert length == number(meters) <= reach, line
        rate = number(load) + number(per_km) * length / 1000 + number(target["price"])
        rate += origin["price"] if origin["kind"] == "pit" else 0
        assert abs(number(cost) - dug * rate) <= shares * Fraction(3, 200), line  # three roundings
        total += number(cost)
        count += 1

    assert not any(piles.values())
    for source, yard, soil, due, dug in early:
        if (source, due) not in needed:
            hurried[yard, soil, due] += dug
    assert not hurried - due_out, hurried - due_out
    for name, site in sites.items():
        moved = dug_from[name] + placed_in[name]
        assert moved == number(site.get("volume", moved)) <= site.get("limit", moved), name
    [total_line] = [line for line in output.splitlines() if line.startswith("Total ")]
    assert number(total_line.split()[1]) == total
    rows = {name.split("/")[0]: site["after"] for name, site in sites.items() if "after" in site}
    table = output.partition("\nORDER OF DIGGING\n")[2].partition("\n\n")[0].splitlines()[1:]
    assert [row.split(None, 2) for row in table] == [[name, cut, ", ".join(numbers[cut])] for name, cut in rows.items()]
    print(f"{len(sites)} sites, {count} hauls: {total_line.split()[1]}")
    return total


def main():
    km = int(sys.argv[1]) if len(sys.argv) > 1 else 20
    lines, bridges, sites = make_road(km, random.Random(km))
    printed = plan("\n".join(lines), file="long.road")
    assert "\nPILES\n" in printed, "this road is meant to need piles"
    audit(printed, bridges, sites)
    if len(sites) >= 1000 and "raise --tries" in printed:
        assert "(this run allowed 2000)" in printed


if __name__ == "__main__":
    main()
