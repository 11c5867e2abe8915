#!/usr/bin/env python3
"""Plans a long, made-up road with the built program, and audits the haul list as it's printed.

The audit knows only the rules in NOTES.md. An argument sets the length in km.
"""
import re
import sys
from collections import Counter, defaultdict
from datetime import date
from fractions import Fraction

from made_up import MACHINES, SOILS, START, UNSUITABLE, dated_road
from program import number, plan


def claim(pile, dug, due):
    """Sets soil aside for a haul, from those that it waits for, and says whether there's enough.

    It takes the least urgent first, which leaves the most for other hauls.
    """
    for day in sorted((day for day in pile if day <= due), reverse=True):
        taken = min(dug, pile[day])
        pile[day] -= taken
        dug -= taken
    return dug == 0


def audit(output, bridges, sites):
    dug_from, placed_in, piles = Counter(), Counter(), Counter()
    last_due = {}  # for each layer or cut, the latest "Finish by" of its hauls so far
    numbers = defaultdict(list)  # of the hauls out of each cut
    unclaimed = defaultdict(Counter)  # what's been listed into each pile and not out, by when it's due
    hurried, due_out = Counter(), Counter()  # by pile and date
    early = []  # the hauls to piles that are due before their sites close
    needed = set()  # each cut with the "Finish by" of each haul that waits for it
    feeders = defaultdict(set)  # the cuts and pits that have added to each pile so far
    ways_out = set()  # each yard, soil and layer or dump that has had its one haul
    today, total, count = START, 0, 0
    for line in re.split("\n(?:ORDER OF DIGGING|PILES|COSTS)\n", output)[0].splitlines()[2:]:
        if line.startswith("From "):
            day = date.fromisoformat(line[5:15])
            assert day >= today, line
            today = day
        if not line.strip()[:1].isdigit():
            continue

        position, source, sink, soil, dug, placed, meters, way, machine, due, cost = line.split()
        origin, target, dug = sites[source], sites[sink], number(dug)
        due = date.max if due == "-" else date.fromisoformat(due)
        assert target.get("ready", START) <= today <= due <= origin.get("by", date.max), line
        here, there = ((site["low"] + site["high"]) // 2 for site in (origin, target))
        assert all(today >= opens for at, opens in bridges if (here < at) != (there < at)), line
        assert way == ("ahead" if there > here else "back" if there < here else "across"), line

        for cut in (site["after"] for site in (origin, target) if "after" in site):
            assert dug_from[cut] == number(sites[cut]["volume"]) and last_due[cut] <= due, line
            needed.add((cut, due))

        shares = 1  # the most that it can have, each of which is rounded by itself
        if origin["kind"] == "yard":
            shares = len(feeders[source, soil])
            assert (source, soil, sink) not in ways_out, line
            ways_out.add((source, soil, sink))
            piles[source, soil] -= dug
            assert piles[source, soil] >= 0 and claim(unclaimed[source, soil], dug, due), line
            due_out[source, soil, due] += dug
        else:
            assert origin["soil"] == soil, line
            dug_from[source] += dug
            last_due[source] = max(due, last_due.get(source, due))
            numbers[source].append(position)

        if target["kind"] == "yard":
            piles[sink, soil] += dug
            feeders[sink, soil].add(source)
            unclaimed[sink, soil][due] += dug
            if due < min(origin.get("by", date.max), target.get("by", date.max)):
                early.append((source, sink, soil, due, dug))
        else:
            assert abs(number(placed) - dug * number(SOILS[soil])) < shares, line
            placed_in[sink] += number(placed)

        if target["kind"] == "layer":
            assert soil not in UNSUITABLE or target["carries_road"] == "no", line
            assert soil in target.get("only", soil).split(","), line
            fill, layer = sink.split("/")
            below = {"cap": f"{fill}/core", "cover": f"{fill}/cap"}.get(layer)
            assert below is None or placed_in[below] == sites[below]["volume"], line
            assert below is None or last_due[below] <= due, line
            last_due[sink] = max(due, last_due.get(sink, due))

        load, per_km, reach = MACHINES[machine]
        length = origin["off"] + abs(here - there) + target["off"]
        assert length == number(meters) <= reach, line
        rate = number(load) + number(per_km) * length / 1000 + number(target["price"])
        rate += origin["price"] if origin["kind"] == "pit" else 0
        assert abs(number(cost) - dug * rate) <= shares * Fraction(3, 200), line  # three roundings
        total += number(cost)
        count += 1

    assert not any(piles.values())
    for source, yard, soil, due, dug in early:
        if (source, due) not in needed:
            hurried[yard, soil, due] += dug
    assert not hurried - due_out, hurried - due_out
    for name, site in sites.items():
        moved = dug_from[name] + placed_in[name]
        assert moved == number(site.get("volume", moved)) <= site.get("limit", moved), name
    [total_line] = [line for line in output.splitlines() if line.startswith("Total ")]
    assert number(total_line.split()[1]) == total
    rows = {name.split("/")[0]: site["after"] for name, site in sites.items() if "after" in site}
    table = output.partition("\nORDER OF DIGGING\n")[2].partition("\n\n")[0].splitlines()[1:]
    assert [row.split(None, 2) for row in table] == [[name, cut, ", ".join(numbers[cut])] for name, cut in rows.items()]
    print(f"{len(sites)} sites, {count} hauls: {total_line.split()[1]}")
    return total


def main():
    km = int(sys.argv[1]) if len(sys.argv) > 1 else 20
    road = dated_road(km)
    printed = plan(road.text(), file="long.road")
    assert "\nPILES\n" in printed, "this road is meant to need piles"
    audit(printed, road.bridges, road.sites)
    if len(road.sites) >= 1000 and "raise --tries" in printed:
        assert "(this run allowed 2000)" in printed


if __name__ == "__main__":
    main()
