#!/usr/bin/env python3
"""Plans a long, made-up road with the built program, and audits the haul list as it's printed.

An argument sets the length in km. The dumps have limits, so a road that's nearly all hills has no
plan. Of the lengths up to 30, that's only so of 3.
"""
import sys

from audit import audit
from made_up import dated_road
from program import plan

USUAL_KM = 20


def main():
    km = int(sys.argv[1]) if len(sys.argv) > 1 else USUAL_KM
    road = dated_road(km)
    printed = plan(road.text(), file="long.road")
    if km == USUAL_KM:
        assert "\nPILES\n" in printed, "this road is meant to need piles"
    audit(road, printed)
    if len(road.sites) >= 1000 and "raise --tries" in printed:
        assert "(this run allowed 2000)" in printed


if __name__ == "__main__":
    main()
