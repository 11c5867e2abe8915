import random
import ./project { MachineId, SoilId, site_named }
import ./reader
import ./rules { Share }

const layered_text = """
  start 2027-03-01
  soil clay factor=1 suitable=yes
  soil loam factor=1 suitable=no
  machine truck load=3 per_km=1
  cut Hill from=0 to=100 soil=clay volume=100
  yard North at=0 price=1
  yard South at=0 price=1
  fill A from=100 to=200
    layer 1 volume=1 carries_road=no
    layer 2 volume=1 carries_road=no
    layer 3 volume=1 carries_road=no
  fill B from=200 to=300
    layer 1 volume=1 carries_road=no
    layer 2 volume=1 carries_road=no
  """

// Each trip is where it's from, where it's to, its soil, and the day of March on which it's due.
// Returns those days once they've been passed back.
fn passed_back(trips: [(Str, Str, Int, Int)]) -> List<Int> {
  road = reader.read(layered_text)
  var list = trips.map(((from, to, soil, day)) => Haul {
    from: site_named(road, from),
    to: site_named(road, to),
    soil: SoilId.at(road.soils, soil),
    machine: MachineId.at(road.machines, 0),
    day: road.start,
    due: road.start.with_day(day),
    shares: [Share { source: site_named(road, "Hill"), dug: 1, placed: 1 }],
  })

  pass_back(road, edit list)
  list.map(haul => haul.due.day)
}

test "a deadline is passed to every lower layer, and not just the next" {
  expect passed_back([("Hill", "A/1", 0, 30), ("Hill", "A/3", 0, 10)]) == [10, 10]
}

// The proof says that no haul is due too late. This also finds one that's hurried for no reason.
test "a delivery is due as late as the layers above it allow" (seed: u64) {
  var rng = random.new(seed)
  origins: [Str] = ["Hill", "North", "South"]
  targets: [Str] = ["A/1", "A/2", "A/3", "B/1", "B/2"]
  trips = List.filled_by(rng.below(12), _ => {
    (origins[rng.below(3)], targets[rng.below(5)], rng.below(2), rng.between(1, 31))
  })

  var expected = trips.map(trip => trip.3)
  for at, (_, to, _, _) in reverse trips {
    for later in at + 1..trips.size {
      later_to = trips[later].1
      is_above = to.cut('/').0 == later_to.cut('/').0 and to < later_to
      if is_above { expected[at] = min(expected[at], expected[later]) }
    }
  }

  expect passed_back(trips) == expected
}
