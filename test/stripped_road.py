#!/usr/bin/env python3
"""Plans made-up roads whose every section is stripped first, and audits their haul lists.

Each plan has to cost no more than using dates to strip the whole road first. An argument sets the
length in km.
"""
import sys
import time

from audit import audit
from made_up import stripped_road
from program import plan

USUAL_KM = 8


def audited_cost(km, seed, uses_after, options=()):
    road = stripped_road(km, seed, uses_after)
    began = time.monotonic()
    printed = plan(road.text(), *options)
    if km == USUAL_KM and (options or not uses_after):  # A full search may find an order that needs none.
        assert "\nPILES\n" in printed, "this road is meant to need piles"
    print(f"{time.monotonic() - began:.1f} s, ", end="")
    return audit(road, printed)


def main():
    km = int(sys.argv[1]) if len(sys.argv) > 1 else USUAL_KM
    for seed in range(4):
        quick = audited_cost(km, seed, uses_after=True, options=["--tries", "0"])
        assert audited_cost(km, seed, uses_after=True) <= quick <= audited_cost(km, seed, uses_after=False), seed


if __name__ == "__main__":
    main()
