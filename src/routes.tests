import ./project { first_day, last_day }
import ./reader

const road_text = """
  start 2027-03-01
  soil clay factor=0.9 suitable=yes
  soil peat factor=0.7 suitable=no
  machine dozer load=1 per_km=10 reach=100
  machine truck load=3 per_km=1 reach=5000
  bridge Mill at=1000 opens=2027-06-01
  cut Hill from=0 to=100 soil=clay volume=100
  cut Bog from=100 to=200 soil=peat volume=100 by=2027-05-31
  cut Fen from=200 to=300 soil=peat volume=100 by=2027-06-01
  fill Near from=100 to=200
    layer core volume=90 carries_road=yes
  fill Far from=1000 to=1100
    layer cover volume=90 carries_road=no
  pit Quarry at=2000 off=150 soil=clay price=5
  dump Tip at=151 price=2
  dump Remote at=900 off=9000 price=0
  yard Dear at=500 price=4
  yard Depot at=800 price=0.5
  yard Across at=1001 price=0
  """

// Describes the cheapest route: its yard if it has one, its last machine, its first day and its
// rate.
fn describe(
  from: Str,
  to: Str,
  allowed: Window = Window { first: first_day, last: last_day },
) -> Text {
  road = reader.read(road_text) catch e { panic("the sample is valid: {e.message}") }
  source = road.sites.first_where(site => site.name == from) else panic("no such source")
  sink = road.sites.first_where(site => site.name == to) else panic("no such sink")
  route = cheapest(road, yards(road), source, sink, allowed) else return "none"
  yard = if route.detour is some(detour) { "{road.sites[detour.yard].name} " } else { "" }
  "{yard}{road.machines[route.delivery.machine].name} {route.delivery.window.first} {route.rate}"
}

test "the cheapest machine that can reach is chosen" {
  expect describe("Hill", "Near/core") == "dozer 2027-03-01 200000"
  expect describe("Hill", "Tip") == "truck 2027-03-01 510100"
  expect describe("Hill", "Remote") == "none"
}

test "unsuitable soil has no route to a layer that carries the road" {
  expect describe("Bog", "Near/core") == "none"
}

test "a route waits for its bridge, in either direction" {
  expect describe("Hill", "Far/cover") == "truck 2027-06-01 400000"
  expect describe("Quarry", "Near/core") == "truck 2027-06-01 1000000"
  expect describe("Hill", "Far/cover", Window { first: first_day, last: may }) == "none"
}

const may = Date { year: 2027, month: 5, day: 31 }
const july = Date { year: 2027, month: 7, day: 1 }

test "soil that can't wait in its cut waits in the cheapest yard on its own bank" {
  expect describe("Bog", "Far/cover") == "Depot truck 2027-06-01 740000"
  expect describe("Fen", "Far/cover") == "truck 2027-06-01 380000"
  expect describe("Fen", "Far/cover", Window { first: july, last: last_day })
    == "Across dozer 2027-06-01 524100"
}
