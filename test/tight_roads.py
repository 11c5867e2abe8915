#!/usr/bin/env python3
"""Roads with no yard, whose dates and limits were drawn closely around a plan, have to get one."""
from concurrent.futures import ThreadPoolExecutor
from pathlib import Path

from program import run, total


def main():
    roads = sorted((Path(__file__).parent / "roads").glob("tight-*.road"))
    assert len(roads) == 9
    with ThreadPoolExecutor(3) as pool:
        list(pool.map(lambda road: total(run(road.read_text(), seconds=30)), roads))


if __name__ == "__main__":
    main()
