import ./project { site_named }
import ./reader

// Each load is the names of its source and its sink, and its compacted volume.
pub fn moves_of(road: Project, loads: [(Text, Text, Int)]) -> List<Move> {
  loads.map(((from, to, placed)) => {
    (source, sink) = (site_named(road, from), site_named(road, to))
    route = routes.cheapest(
      road,
      routes.yards(road),
      road.sites[source],
      road.sites[sink],
      routes.Allowed {},
    ) else panic("there's a route")
    Move { source, sink, placed, route }
  })
}

test "soil that can't wait for the layer below is a conflict" {
  road = reader.read("""
    start 2027-03-01
    soil clay factor=0.9 suitable=yes
    soil loam factor=0.8 suitable=no
    machine truck load=3 per_km=1
    bridge Mill at=1000 opens=2027-06-01
    cut Hill from=0 to=100 soil=clay volume=100
    cut Strip from=1100 to=1200 soil=loam volume=100 by=2027-05-31
    fill Flat from=1000 to=1100
      layer core volume=90 carries_road=yes
      layer cover volume=50 carries_road=no
    dump Tip at=0 price=1
    yard Depot at=1300 price=1
    """)
  moves =
    moves_of(road, [("Strip", "Flat/cover", 50), ("Strip", "Tip", 30), ("Hill", "Flat/core", 90)])
  expect first_days(road, moves) fails Conflict.late(_, _)
}

pub const crossed_text = """
  start 2027-03-01
  soil clay factor=1 suitable=yes
  machine truck load=3 per_km=1
  cut West from=0 to=100 soil=clay volume=5
  cut East from=100 to=200 soil=clay volume=5
  fill A from=0 to=100 after=West
    layer core volume=5 carries_road=yes
  fill B from=100 to=200 after=East
    layer core volume=5 carries_road=yes
  """

pub const crossed_loads: List<(Text, Text, Int)> = [("East", "A/core", 5), ("West", "B/core", 5)]

test "moves that wait for each other are a conflict, though neither waits for itself" {
  road = reader.read(crossed_text)
  expect first_days(road, moves_of(road, crossed_loads)) fails Conflict.circle(_)
}
