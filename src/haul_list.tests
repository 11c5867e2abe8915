import random
import ./project { last_day, site_named }
import ./reader
import ./rules { Plan }
import ./schedule { crossed_loads, crossed_text, moves_of }

const road_text = """
  start 2027-03-01
  soil clay factor=0.9 suitable=yes
  soil loam factor=0.8 suitable=no
  machine truck load=3 per_km=1
  bridge Mill at=1000 opens=2027-06-01
  cut Hill from=0 to=100 soil=clay volume=100
  cut Strip from=1100 to=1200 soil=loam volume=100
  fill Flat from=1000 to=1100
    layer core volume=90 carries_road=yes
    layer cover volume=50 carries_road=no
  dump Tip at=0 price=1
  yard Depot at=1300 price=1
  """

fn scheduled(road: Project, loads: [(Text, Text, Int)]) -> Plan {
  moves = moves_of(road, loads)
  Plan.checked(road, of_moves(road, moves, schedule.first_days(road, moves)))
}

fn describe(text: Str) -> List<Text> {
  describe_loads(text, [
    ("Strip", "Flat/cover", 50),
    ("Strip", "Tip", 30),
    ("Hill", "Flat/core", 90),
  ])
}

fn describe_loads(text: Str, loads: [(Text, Text, Int)]) -> List<Text> {
  road = reader.read(text)
  scheduled(road, loads).hauls.map(haul => {
    due = if haul.due == last_day { "" } else { " by {haul.due}" }
    "{haul.day}{due} {road.sites[haul.from].name} {road.sites[haul.to].name} {haul.dug()} {haul.placed()}"
  })
}

test "an upper layer waits for the bridge that the layer below needs" {
  expect describe(road_text) == [
    "2027-06-01 Strip Tip 37.5 30",
    "2027-06-01 Hill Flat/core 100.0 90",
    "2027-06-01 Strip Flat/cover 62.5 50",
  ]
}

test "soil for two places goes to its pile in one haul" {
  text = road_text
    .replace("soil=loam", "soil=loam by=2027-05-31")
    .replace("to=1100\n", "to=1100 ready=2027-07-01\n")
  expect describe(text) == [
    "2027-03-01 by 2027-05-31 Strip Depot 100.0 0",
    "2027-06-01 Depot Tip 37.5 30",
    "2027-07-01 Hill Flat/core 100.0 90",
    "2027-07-01 Depot Flat/cover 62.5 50",
  ]
}

test "a haul is due as soon as one that waits for it, and urgent hauls come first" {
  expect describe(road_text.replace("soil=loam", "soil=loam by=2027-08-01"))[1]
    == "2027-06-01 by 2027-08-01 Hill Flat/core 100.0 90"

  text = road_text.replace("to=1100\n", "to=1100 by=2027-08-01\n")
  expect describe(text)[2] == "2027-06-01 Strip Tip 37.5 30"
}

test "each part of a pile is due as soon as the haul that takes it, wherever that's listed" {
  (a, b) = each((10, 20), (20, 10))
  road = reader.read("""
    start 2027-03-01
    soil clay factor=1 suitable=yes
    machine truck load=3 per_km=1 reach=1000
    cut Hill from=0 to=100 soil=clay volume=30 by=2027-03-30
    yard Depot at=1000 price=1
    fill A from=1500 to=1600 by=2027-03-{a}
      layer core volume={a} carries_road=yes
    fill B from=1600 to=1700 by=2027-03-{b}
      layer core volume={b} carries_road=yes
    """)
  plan = scheduled(road, [("Hill", "A/core", a), ("Hill", "B/core", b)])
  expect plan.hauls.map(haul => "{road.sites[haul.from].name} {haul.dug()} by {haul.due.day}")
    == ["Hill 10.0 by 10", "Depot 10.0 by 10", "Hill 20.0 by 20", "Depot 20.0 by 20"]
}

// Both cuts can only reach the fill by way of the depot.
const relay_text = """
  start 2027-03-01
  soil clay factor=1 suitable=yes
  machine truck load=3 per_km=1 reach=1000
  cut Strip from=1500 to=1600 soil=clay volume=5
  cut West from=0 to=100 soil=clay volume=10
  cut East from=100 to=200 soil=clay volume=20
  yard Depot at=1000 price=1
  fill A from=1500 to=1600
    layer core volume=30 carries_road=yes
  fill B from=1600 to=1700
    layer core volume=5 carries_road=yes
  """

const relay_loads: List<(Text, Text, Int)> = [
  ("Strip", "B/core", 5),
  ("West", "A/core", 10),
  ("East", "A/core", 20),
]

test "a haul out of a pile has its usual turn, if all of its soil is in by then" {
  expect describe_loads(relay_text, relay_loads) == [
    "2027-03-01 West Depot 10.0 0",
    "2027-03-01 East Depot 20.0 0",
    "2027-03-01 Depot A/core 30.0 30",
    "2027-03-01 Strip B/core 5.0 5",
  ]
}

test "a haul out of a pile waits for the day on which the last of its soil comes" {
  expect describe_loads(relay_text.replace("cut East", "cut East ready=2027-04-01"), relay_loads)
    == [
      "2027-03-01 West Depot 10.0 0",
      "2027-03-01 Strip B/core 5.0 5",
      "2027-04-01 East Depot 20.0 0",
      "2027-04-01 Depot A/core 30.0 30",
    ]

  expect describe_loads(
    relay_text.replace("cut West", "cut West ready=2027-04-01"),
    relay_loads,
  )[2..] == ["2027-04-01 West Depot 10.0 0", "2027-04-01 Depot A/core 30.0 30"]
}

test "a haul out of a pile waits for soil that the order of digging holds up on the same day" {
  expect describe_loads(relay_text.replace("cut East", "cut East after=Strip"), relay_loads) == [
    "2027-03-01 West Depot 10.0 0",
    "2027-03-01 Strip B/core 5.0 5",
    "2027-03-01 East Depot 20.0 0",
    "2027-03-01 Depot A/core 30.0 30",
  ]
}

// The hill can only reach the fills by way of the depot.
const chain_text = """
  start 2027-03-01
  soil clay factor=1 suitable=yes
  machine truck load=3 per_km=1 reach=1000
  cut Strip from=0 to=100 soil=clay volume=5
  cut Hill from=0 to=100 soil=clay volume=30 after=Strip
  cut Crag from=0 to=100 soil=clay volume=7 after=Hill by=2027-03-15
  dump Tip at=0 price=1
  yard Depot at=1000 price=1
  fill A from=1500 to=1600 by=2027-03-10
    layer core volume=10 carries_road=yes
  fill B from=1600 to=1700
    layer core volume=20 carries_road=yes
  """

const chain_loads: List<(Text, Text, Int)> = [
  ("Strip", "Tip", 5),
  ("Hill", "A/core", 10),
  ("Hill", "B/core", 20),
  ("Crag", "Tip", 7),
]

test "a haul is listed after the cuts that it waits for, and they're due in time for it" {
  expect describe_loads(chain_text, chain_loads) == [
    "2027-03-01 by 2027-03-10 Strip Tip 5.0 5",
    "2027-03-01 by 2027-03-10 Hill Depot 10.0 0",
    "2027-03-01 by 2027-03-10 Depot A/core 10.0 10",
    "2027-03-01 by 2027-03-15 Hill Depot 20.0 0",
    "2027-03-01 by 2027-03-15 Crag Tip 7.0 7",
    "2027-03-01 Depot B/core 20.0 20",
  ]
}

test "a later fill is built first, if its soil is in an earlier one's way" {
  expect describe_loads(crossed_text.replace("after=East", ""), crossed_loads)
    == ["2027-03-01 West B/core 5.0 5", "2027-03-01 East A/core 5.0 5"]
}

test "soil that a waiting cut makes due in a pile on one date is one haul" {
  expect describe_loads(chain_text.replace("03-15", "03-05"), chain_loads)[..3] == [
    "2027-03-01 by 2027-03-05 Strip Tip 5.0 5",
    "2027-03-01 by 2027-03-05 Hill Depot 30.0 0",
    "2027-03-01 by 2027-03-05 Crag Tip 7.0 7",
  ]
}

// A day from March 10 on, or no date. There are few, so that they often tie.
fn some_deadline(edit rng: random.Rng) -> Text {
  if rng.chance(0.25) { "" } else { "by=2027-03-{10 + 4 * rng.below(5)}" }
}

fn some_dates(edit rng: random.Rng) -> Text {
  "ready=2027-03-0{rng.between(1, 3)} {some_deadline(edit rng)}"
}

// Three cuts supply three fills and a dump, which they can only reach by way of a yard. No two
// loads have the same volume.
fn road_with_piles(seed: u64) -> (Project, List<(Text, Text, Int)>) {
  var rng = random.new(seed)
  var loads = List.filled_by(3, n => ("cut{n}", Text("Tip"), n + 1))
  var text = """
    start 2027-03-01
    soil clay factor=1 suitable=yes
    soil sand factor=1 suitable=yes
    machine truck load=3 per_km=1 reach=1000
    yard West at=1100 price=1 {some_dates(edit rng)}
    yard East at=2900 price=1 {some_dates(edit rng)}
    dump Tip at=2000 price=1 {some_dates(edit rng)}

    """
  for n in 0..3 {
    text.add("fill fill{n} from={2000 + n} to={2001 + n} {some_dates(edit rng)}\n")
    for level in 0..2 {
      loads.push(("cut{rng.below(3)}", "fill{n}/{level}", loads.size + 1))
      text.add("layer {level} volume={loads.size} carries_road=yes\n")
    }
  }

  for n in 0..3 {
    stretch: Str = if rng.chance(0.7) { "from=200 to=300" } else { "from=3700 to=3800" }
    soil: Str = if rng.chance(0.8) { "clay" } else { "sand" }
    volume = loads.sum(load => if load.0 == "cut{n}" { load.2 } else { 0 })
    text.add("cut cut{n} {stretch} soil={soil} volume={volume} {some_dates(edit rng)}\n")
  }

  (reader.read(text), loads)
}

test "soil is due in its pile just when its sites, or the haul that takes it out, demand" (
  seed: u64,
) {
  (road, loads) = road_with_piles(seed)
  list = scheduled(road, loads).hauls
  var expected = Map<(SiteId, SiteId, Date), Int>()
  for (from, _, volume) in loads {
    cut = site_named(road, from)
    outward = list.first_where(haul => haul.shares.any(share => share.placed == volume))
      else panic("each load is delivered")
    sites_allow = min(road.sites[cut].window.last, road.sites[outward.from].window.last)
    expected.get_or_insert((cut, outward.from, min(sites_allow, outward.due)), 0) += volume * 10
  }

  inward = list.filter(haul => haul.placed() == 0)
  expect inward.size == expected.size
  expect Map.of(inward, haul => ((haul.from, haul.to, haul.due), haul.dug().units)) == expected
  expect list.map(haul => (haul.day, haul.due)).is_sorted()
}

test "whichever hauls from a pile are done first, those that they wait for bring enough" (
  seed: u64,
) {
  (road, loads) = road_with_piles(seed)
  list = scheduled(road, loads).hauls
  for pile in list
      .filter(haul => haul.placed() == 0)
      .group_by(haul => (haul.to, haul.soil))
      .keys() {
    outward =
      List.filled_by(list.size, at => at).filter(at => (list[at].from, list[at].soil) == pile)
    for choice in 0..1 << outward.size {
      done = outward.filter(at => (choice >> outward.count(other => other < at)) % 2 == 1)
      var size = -done.sum(at => list[at].dug().units)
      for at, haul in list {
        is_waited_for = done.any(later => at < later and haul.due <= list[later].due)
        if (haul.to, haul.soil) == pile and is_waited_for { size += haul.dug().units }
      }

      expect size >= 0
    }
  }
}

test share_out {
  10, [3, 3, 3], 0.9       => [3.3, 3.4, 3.3]
  4, [1, 1, 1, 1, 1], 1.25 => [0.8, 0.8, 0.8, 0.8, 0.8]
  1111, [1000], 0.9        => [1111]
}
