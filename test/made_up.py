"""Makes up the long roads that the scripts beside this file plan."""
import random
from datetime import date, timedelta

START = date(2027, 3, 1)
STRIPPED_BY = START + timedelta(14)
SOILS = {"clay": "0.9", "sand": "0.937", "rock": "1.25", "loam": "0.85", "peat": "0.6"}
UNSUITABLE = {"loam", "peat"}
MACHINES = {"dozer": ("0.9", "7", 150), "scraper": ("1.8", "2.4", 1500), "truck": ("3.4", "0.85", 10**6)}


class Road:
    """A project's lines, and the same facts about its bridges and sites, for the audit."""

    def __init__(self):
        self.lines, self.bridges, self.sites = [f"start {START}"], [], {}
        for name, factor in SOILS.items():
            self.write("soil", name, factor=factor, suitable="no" if name in UNSUITABLE else "yes")
        for name, (load, per_km, reach) in MACHINES.items():
            self.write("machine", name, load=load, per_km=per_km, reach=reach)

    def text(self):
        return "\n".join(self.lines)

    def write(self, *words, **fields):
        self.lines.append(" ".join([*words, *(f"{key}={value}" for key, value in fields.items())]))

    def note(self, kind, name, low, high, **facts):
        self.sites[name] = {"kind": kind, "low": low, "high": high, "off": 0, "price": 0, **facts}

    def add_roadside(self, kind, name, at, **facts):
        self.write(kind, name, at=at, **facts)
        self.note(kind, name, at, at, **facts)

    def add_rivers(self, km, spacing, opening_day, dump_off, dump_price, **limit):
        """Adds a bridge every `spacing` meters, and a yard, a dump and two pits in the middle of each bank."""
        for at in range(spacing, km * 1000, spacing):
            opens = opening_day()
            self.write("bridge", f"b{at}", at=at, opens=opens)
            self.bridges.append((at, opens))
        for low in range(0, km * 1000, spacing):
            at = (low + min(low + spacing, km * 1000)) // 2
            self.add_roadside("yard", f"yard{at}", at, off=40, price="0.6")
            self.add_roadside("dump", f"dump{at}", at, off=dump_off, price=dump_price, **limit)
            self.add_roadside("pit", f"pit{at}", at, off=1500, price=9, **limit, soil="sand")
            self.add_roadside("pit", f"farm{at}", at, off=3000, price=25, soil="loam")

    def add_cut(self, name, low, high, **facts):
        self.write("cut", name, f"from={low} to={high}", **facts)
        self.note("cut", name, low, high, **facts)

    def add_fill(self, name, low, high, core, cap, cover, **waits):
        """`core`, `cap` and `cover` are the volumes of its three layers."""
        self.write("fill", name, f"from={low} to={high}", **waits)
        for layer, facts in [
            ("core", {"volume": core, "carries_road": "yes"}),
            ("cap", {"volume": cap, "carries_road": "yes", "only": "sand,rock"}),
            ("cover", {"volume": cover, "carries_road": "no", "only": "loam"}),
        ]:
            self.write("layer", layer, **facts)
            self.note("layer", f"{name}/{layer}", low, high, **facts, **waits)


def dated_road(km):
    """Has a section every 50 m, with dates but no order of digging."""
    rng, road = random.Random(km), Road()

    def some_day(days=200):
        return START + timedelta(rng.randrange(days))

    road.add_rivers(km, 4000, some_day, dump_off=900, dump_price=4, limit=60000)
    is_hill = True
    for low in range(0, km * 1000, 50):
        is_hill ^= rng.random() < 0.12
        high = low + 50
        if is_hill:
            road.add_cut(f"strip{low}", low, high, soil="loam", volume=rng.randint(40, 100), by=some_day(60))
            dates = {"by": some_day()} if rng.random() < 0.5 else {}
            soil = rng.choice(["clay", "clay", "sand", "rock", "peat"])
            road.add_cut(f"cut{low}", low, high, soil=soil, volume=rng.randint(1000, 30000) / 10, **dates)
        else:
            ready = some_day(40)
            road.add_fill(f"fill{low}", low, high, core=rng.randint(100, 2000), cap=150, cover=60, ready=ready)
    return road


def stripped_road(km, seed, uses_after):
    """Has a section every 100 m, each of which is stripped first, by after= or else by dates.

    With an odd seed, its fills and hills have dates of their own too.
    """
    rng, road = random.Random(seed), Road()

    def some_day(first, last):
        return START + timedelta(rng.randint(first, last))

    road.add_rivers(km, 2000, lambda: some_day(30, 200), dump_off=600, dump_price=3)
    is_hill = True
    for low in range(0, km * 1000, 100):
        is_hill ^= rng.random() < 0.2
        high = low + 100
        ready = some_day(0, 60 * (seed % 2))
        if uses_after:
            strip_dates, waits = {}, {"ready": ready, "after": f"strip{low}"}
        else:
            strip_dates, waits = {"by": STRIPPED_BY}, {"ready": max(ready, STRIPPED_BY + timedelta(1))}

        road.add_cut(f"strip{low}", low, high, soil="loam", volume=rng.randint(100, 300), **strip_dates)
        if is_hill:
            dates = {"by": some_day(70, 220)} if seed % 2 and rng.random() < 0.5 else {}
            soil = rng.choice(["clay", "clay", "sand", "rock"])
            road.add_cut(f"cut{low}", low, high, soil=soil, volume=rng.randint(500, 3000), **waits, **dates)
        else:
            road.add_fill(f"fill{low}", low, high, core=rng.randint(300, 2200), cap=200, cover=250, **waits)
    return road
