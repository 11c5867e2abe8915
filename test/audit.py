"""Audits the printed plan of a made-up road. It knows only the rules in README.md and NOTES.md."""
from collections import Counter, defaultdict
from datetime import date
from fractions import Fraction

from made_up import MACHINES, SOILS, START, UNSUITABLE
from program import hauls_in, number, total


def audit(road, printed):
    """Fails at the first rule that the plan breaks, and otherwise returns its cost."""
    hauls = hauls_in(printed)
    for check in (
        check_dates,
        check_routes,
        check_volumes,
        check_soils,
        check_layers_are_in_order,
        check_digging_is_in_order,
        check_piles_last,
        check_piles_are_not_hurried,
        check_piled_soil_leaves_together,
        check_compaction,
        check_costs,
    ):
        check(road, hauls)
    check_table_of_digging(road, hauls, printed)
    assert total(printed) == sum(haul.cost for haul in hauls)
    print(f"{len(road.sites)} sites, {len(hauls)} hauls: {float(total(printed)):,.2f}")
    return total(printed)


def ends(road, haul):
    return road.sites[haul.source], road.sites[haul.sink]


def middle(site):
    return (site["low"] + site["high"]) // 2


def is_yard(road, name):
    return road.sites[name]["kind"] == "yard"


def awaited_cuts(road, haul):
    return [site["after"] for site in ends(road, haul) if "after" in site]


def with_most_shares(road, hauls):
    """Yields each haul with the most shares that it can have, each of which is rounded by itself."""
    feeders = defaultdict(set)  # the cuts and pits that have added to each pile so far
    for haul in hauls:
        yield haul, len(feeders[haul.source, haul.soil]) if is_yard(road, haul.source) else 1
        if is_yard(road, haul.sink):
            feeders[haul.sink, haul.soil].add(haul.source)


def check_dates(road, hauls):
    today = START
    for haul in hauls:
        origin, target = ends(road, haul)
        assert max(today, target.get("ready", START)) <= haul.day <= haul.due <= origin.get("by", date.max), haul
        today = haul.day


def check_routes(road, hauls):
    for haul in hauls:
        origin, target = ends(road, haul)
        here, there = middle(origin), middle(target)
        assert all(haul.day >= opens for at, opens in road.bridges if (here < at) != (there < at)), haul
        assert haul.way == ("ahead" if there > here else "back" if there < here else "across"), haul
        _, _, reach = MACHINES[haul.machine]
        assert origin["off"] + abs(here - there) + target["off"] == haul.meters <= reach, haul


def check_volumes(road, hauls):
    moved = Counter()
    for haul in hauls:
        if not is_yard(road, haul.source):
            moved[haul.source] += haul.dug
        if not is_yard(road, haul.sink):
            moved[haul.sink] += haul.placed
    for name, site in road.sites.items():
        assert moved[name] == number(site.get("volume", moved[name])) <= site.get("limit", moved[name]), name


def check_soils(road, hauls):
    for haul in hauls:
        origin, target = ends(road, haul)
        assert origin["kind"] == "yard" or origin["soil"] == haul.soil, haul
        if target["kind"] == "layer":
            assert haul.soil not in UNSUITABLE or target["carries_road"] == "no", haul
            assert haul.soil in target.get("only", haul.soil).split(","), haul


def check_layers_are_in_order(road, hauls):
    placed, last_due = Counter(), {}  # for each layer, so far
    for haul in hauls:
        if road.sites[haul.sink]["kind"] != "layer":
            continue
        fill, layer = haul.sink.split("/")
        if below := {"cap": f"{fill}/core", "cover": f"{fill}/cap"}.get(layer):
            assert placed[below] == road.sites[below]["volume"] and last_due[below] <= haul.due, haul
        placed[haul.sink] += haul.placed
        last_due[haul.sink] = max(haul.due, last_due.get(haul.sink, haul.due))


def check_digging_is_in_order(road, hauls):
    dug, last_due = Counter(), {}  # for each source, so far
    for haul in hauls:
        for cut in awaited_cuts(road, haul):
            assert dug[cut] == number(road.sites[cut]["volume"]) and last_due[cut] <= haul.due, haul
        dug[haul.source] += haul.dug
        last_due[haul.source] = max(haul.due, last_due.get(haul.source, haul.due))


def check_piles_last(road, hauls):
    """Each haul out of a pile finds enough from those that it waits for, and no pile is left."""
    piles = defaultdict(Counter)  # what's been listed into each and not out, by when it's due in
    for haul in hauls:
        if is_yard(road, haul.source):
            pile, wanted = piles[haul.source, haul.soil], haul.dug
            # Taking the least urgent first leaves the most for other hauls.
            for day in sorted((day for day in pile if day <= haul.due), reverse=True):
                taken = min(wanted, pile[day])
                pile[day] -= taken
                wanted -= taken
            assert wanted == 0, haul
        if is_yard(road, haul.sink):
            piles[haul.sink, haul.soil][haul.due] += haul.dug
    assert not any(left for pile in piles.values() for left in pile.values())


def check_piles_are_not_hurried(road, hauls):
    """Soil that's due in a pile before its sites or its cut demand has to be due out on that date."""
    demanded = {(cut, haul.due) for haul in hauls for cut in awaited_cuts(road, haul)}
    hurried, due_out = Counter(), Counter()
    for haul in hauls:
        if is_yard(road, haul.source):
            due_out[haul.source, haul.soil, haul.due] += haul.dug
        closes = min(site.get("by", date.max) for site in ends(road, haul))
        if is_yard(road, haul.sink) and haul.due < closes and (haul.source, haul.due) not in demanded:
            hurried[haul.sink, haul.soil, haul.due] += haul.dug
    assert not hurried - due_out, hurried - due_out


def check_piled_soil_leaves_together(road, hauls):
    ways_out = Counter((haul.source, haul.soil, haul.sink) for haul in hauls if is_yard(road, haul.source))
    for way, count in ways_out.items():
        assert count == 1, way


def check_compaction(road, hauls):
    for haul, shares in with_most_shares(road, hauls):
        if not is_yard(road, haul.sink):
            assert abs(haul.placed - haul.dug * number(SOILS[haul.soil])) < shares, haul


def check_costs(road, hauls):
    for haul, shares in with_most_shares(road, hauls):
        origin, target = ends(road, haul)
        load, per_km, _ = MACHINES[haul.machine]
        rate = number(load) + number(per_km) * haul.meters / 1000 + number(target["price"])
        rate += origin["price"] if origin["kind"] == "pit" else 0
        assert abs(haul.cost - haul.dug * rate) <= shares * Fraction(3, 200), haul  # three roundings


def check_table_of_digging(road, hauls, printed):
    numbers = defaultdict(list)  # of the hauls out of each site
    for haul in hauls:
        numbers[haul.source].append(haul.number)
    after = {name.split("/")[0]: site["after"] for name, site in road.sites.items() if "after" in site}
    rows = printed.partition("\nORDER OF DIGGING\n")[2].partition("\n\n")[0].splitlines()[1:]
    assert [row.split(None, 2) for row in rows] == [[name, cut, ", ".join(numbers[cut])] for name, cut in after.items()]
