import ./project { first_day, last_day, site_named }
import ./reader

const road_text = """
  start 2027-03-01
  soil clay factor=0.9 suitable=yes
  soil peat factor=0.7 suitable=no
  machine dozer load=1 per_km=10 reach=100
  machine truck load=3 per_km=1 reach=5000
  bridge Mill at=1000 opens=2027-06-01
  cut Hill from=0 to=100 soil=clay volume=100
  cut Bog from=100 to=200 soil=peat volume=100 by=2027-05-31
  cut Fen from=200 to=300 soil=peat volume=100 by=2027-06-01
  fill Near from=100 to=200
    layer core volume=90 carries_road=yes
  fill Far from=1000 to=1100
    layer cover volume=90 carries_road=no
  pit Quarry at=2000 off=150 soil=clay price=5
  dump Tip at=151 price=2
  dump Remote at=900 off=9000 price=0
  yard Dear at=500 price=4
  yard Depot at=800 price=0.5
  yard Across at=1001 price=0
  """

// Describes the cheapest route: its yard if it has one, its last machine, its first day and its
// rate.
fn describe(from: Str, to: Str, allowed: Allowed = Allowed {}) -> Text {
  road = reader.read(road_text) catch e { panic("the sample is valid: {e.message}") }
  source = road.sites[site_named(road, from)]
  sink = road.sites[site_named(road, to)]
  route = cheapest(road, yards(road), source, sink, allowed) else return "none"
  yard = if route.detour is some(detour) { "{road.sites[detour.yard].name} " } else { "" }
  "{yard}{road.machines[route.delivery.machine].name} {route.delivery.window.first} {route.rate}"
}

test "the cheapest machine that can reach is chosen" {
  expect describe("Hill", "Near/core") == "dozer 2027-03-01 200000"
  expect describe("Hill", "Tip") == "truck 2027-03-01 510100"
  expect describe("Hill", "Remote") == "none"
}

test "unsuitable soil has no route to a layer that carries the road" {
  expect describe("Bog", "Near/core") == "none"
}

test "a route waits for its bridge, in either direction" {
  expect describe("Hill", "Far/cover") == "truck 2027-06-01 400000"
  expect describe("Quarry", "Near/core") == "truck 2027-06-01 1000000"
  expect describe("Hill", "Far/cover", Allowed { delivery: until_may }) == "none"
}

const until_may = Window { first: first_day, last: Date { year: 2027, month: 5, day: 31 } }
const from_july = Window { first: Date { year: 2027, month: 7, day: 1 }, last: last_day }

test "soil that can't wait in its cut waits in the cheapest yard on its own bank" {
  expect describe("Bog", "Far/cover") == "Depot truck 2027-06-01 740000"
  expect describe("Fen", "Far/cover") == "truck 2027-06-01 380000"
  expect describe("Fen", "Far/cover", Allowed { delivery: from_july })
    == "Across dozer 2027-06-01 524100"
}

test "soil goes through a pile if it mustn't go direct, or has to be dug before it can be delivered" {
  expect describe("Hill", "Near/core", Allowed { may_go_direct: false })
    == "Across truck 2027-06-01 780200"
  expect describe("Hill", "Far/cover", Allowed { digging: until_may })
    == "Depot truck 2027-06-01 750000"
  expect describe("Hill", "Near/core", Allowed { digging: until_may, delivery: from_july })
    == "Depot truck 2027-03-01 790000"
}

test "soil can't be dug after its cut closes, or after it has to be delivered" {
  expect describe("Bog", "Far/cover", Allowed { digging: from_july }) == "none"
  expect describe("Hill", "Near/core", Allowed { digging: from_july, delivery: until_may })
    == "none"
}
