import ./project { MachineId, Window, first_day }
import ./reader
import ./rules { Plan }

const road_text = """
  start 2027-03-01
  soil clay factor=0.9 suitable=yes
  soil loam factor=0.8 suitable=no
  machine truck load=3 per_km=1
  bridge Mill at=1000 opens=2027-06-01
  cut Hill from=0 to=100 soil=clay volume=100
  cut Strip from=1100 to=1200 soil=loam volume=100
  fill Flat from=1000 to=1100
    layer core volume=90 carries_road=yes
    layer cover volume=50 carries_road=no
  dump Tip at=0 price=1
  yard Depot at=1300 price=1
  """

// Sends the hill to the core, and the strip to the cover and the dump.
fn describe(text: Str) -> List<Text> {
  road = reader.read(text)
  moves = [(1, 3, 50), (1, 4, 30), (0, 2, 90)].map(((from, to, placed)) => {
    always = Window { first: first_day, last: last_day }
    route = routes.cheapest(
      road,
      routes.yards(road),
      road.sites[SiteId.at(road.sites, from)],
      road.sites[SiteId.at(road.sites, to)],
      always,
    ) else panic("there's a route")
    Move { source: SiteId.at(road.sites, from), sink: SiteId.at(road.sites, to), placed, route }
  })

  plan = Plan.checked(road, hauls(road, moves, delivery_days(road, moves)))
  plan.hauls.map(haul => {
    due = if haul.due == last_day { "" } else { " by {haul.due}" }
    "{haul.day}{due} {road.sites[haul.from].name} {road.sites[haul.to].name} {haul.dug} {haul.placed}"
  })
}

test "an upper layer waits for the bridge that the layer below needs" {
  expect describe(road_text) == [
    "2027-06-01 Strip Tip 37.5 30",
    "2027-06-01 Hill Flat/core 100.0 90",
    "2027-06-01 Strip Flat/cover 62.5 50",
  ]
}

test "soil that can't wait for the layer below is a clash" {
  expect describe(road_text.replace("soil=loam", "soil=loam by=2027-05-31")) fails Clash { .. }
}

test "soil for two places goes to its pile in one haul" {
  text = road_text
    .replace("soil=loam", "soil=loam by=2027-05-31")
    .replace("to=1100\n", "to=1100 ready=2027-07-01\n")
  expect describe(text) == [
    "2027-03-01 by 2027-05-31 Strip Depot 100.0 0",
    "2027-06-01 Depot Tip 37.5 30",
    "2027-07-01 Hill Flat/core 100.0 90",
    "2027-07-01 Depot Flat/cover 62.5 50",
  ]
}

test "a haul is due as soon as one that waits for it, and urgent hauls come first" {
  expect describe(road_text.replace("soil=loam", "soil=loam by=2027-08-01"))[1]
    == "2027-06-01 by 2027-08-01 Hill Flat/core 100.0 90"

  text = road_text.replace("to=1100\n", "to=1100 by=2027-08-01\n")
  expect describe(text)[2] == "2027-06-01 Strip Tip 37.5 30"
}

test "a pile is due as soon as the soil that's taken from it" {
  road = reader.read(road_text.replace("to=1100\n", "to=1100 by=2027-08-01\n"))
  [strip, cover, depot] = [1, 3, 5].map(at => SiteId.at(road.sites, at)) else panic("three ids")
  inward = Haul {
    from: strip,
    to: depot,
    soil: SoilId.at(road.soils, 1),
    machine: MachineId.at(road.machines, 0),
    day: road.start,
    due: last_day,
    dug: 10,
    placed: 0,
  }

  due = road.sites[cover].window.last
  var list: List<Haul> = [inward, Haul { ..inward, from: depot, to: cover, due, placed: 8 }]
  pass_deadlines_back(road, edit list)
  expect list[0].due == due
}

test share_out {
  10, [3, 3, 3], 0.9       => [3.3, 3.4, 3.3]
  4, [1, 1, 1, 1, 1], 1.25 => [0.8, 0.8, 0.8, 0.8, 0.8]
  1111, [1000], 0.9        => [1111]
}
