#!/usr/bin/env python3
"""Plans a long, made-up road with the built program, and audits the haul list as it's printed.

An argument sets the length in km.
"""
import sys

from audit import audit
from made_up import dated_road
from program import plan


def main():
    road = dated_road(int(sys.argv[1]) if len(sys.argv) > 1 else 20)
    printed = plan(road.text(), file="long.road")
    assert "\nPILES\n" in printed, "this road is meant to need piles"
    audit(road, printed)
    if len(road.sites) >= 1000 and "raise --tries" in printed:
        assert "(this run allowed 2000)" in printed


if __name__ == "__main__":
    main()
