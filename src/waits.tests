// Works out a plan's waits and dates again from README.md, and compares them with the planner's.
import ./planner
import ./project { Project, SiteId, Window }
import ./rules { Haul }
import ./worlds { ordered_world_with_a_clash, road_of }

// Whether one haul waits for another, as README.md says, apart from piles.
pub fn waits_in_order(road: Project, haul: Haul, other: Haul) -> Bool {
  is_above = road.sites[haul.to].role is :layer(upper)
    and road.sites[other.to].role is :layer(lower)
    and upper.fill == lower.fill
    and upper.level > lower.level
  is_above or (road.sites[haul.from].after + road.sites[haul.to].after).has(other.from)
}

pub fn has_soil_of(haul: Haul, source: SiteId) -> Bool {
  haul.shares.any(share => share.source == source)
}

// The days on which a haul's own sites and bridges are open.
pub fn own_days(road: Project, haul: Haul) -> Window {
  (origin, target) = (road.sites[haul.from], road.sites[haul.to])
  var first = max(origin.window.first, target.window.first)
  for bridge in road.bridges {
    if (origin.stretch.from < bridge.station) != (target.stretch.from < bridge.station) {
      first = max(first, bridge.opens)
    }
  }

  Window { first, last: min(origin.window.last, target.window.last) }
}

test "each haul has the earliest day and the latest deadline that its waits allow" (seed: u64) {
  road = road_of(ordered_world_with_a_clash(seed))
  outcome = planner.plan(road, each(0, 1000)) catch _ { return }
  list = outcome.plan.hauls
  var expected = list.map(haul => own_days(road, haul))
  for at, haul in list {
    for other_at, other in list {
      stocks = other.to == haul.from
        and other.soil == haul.soil
        and other_at < at
        and other.due <= haul.due
      if not stocks and not waits_in_order(road, haul, other) { continue }

      expect other_at < at

      // Another cut's soil is only waited for because it's listed first, so it excuses no delay.
      if waits_in_order(road, haul, other) or has_soil_of(haul, other.from) {
        expected[at].first = max(expected[at].first, other.day)
      }

      expected[other_at].last = min(expected[other_at].last, haul.due)
    }
  }

  expect list.map(haul => Window { first: haul.day, last: haul.due }) == expected
  expect list.map(haul => (haul.day, haul.due)).is_sorted()
}
