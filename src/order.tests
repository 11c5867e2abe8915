import ./project { site_named }
import ./reader

const road_text = """
  start 2027-03-01
  soil clay factor=1 suitable=yes
  cut Strip from=0 to=100 soil=clay volume=5
  cut Muck from=0 to=100 soil=clay volume=5 after=Strip
  cut Verge from=100 to=200 soil=clay volume=5
  cut Hill from=200 to=300 soil=clay volume=5
  fill A from=0 to=100 after=Muck
    layer core volume=5 carries_road=yes
    layer cover volume=5 carries_road=no
  fill B from=100 to=200 after=Verge
    layer core volume=5 carries_road=yes
    layer cover volume=5 carries_road=no
  """

// The sites that are finished before one is begun.
fn before(road: Project, order: Order, name: Str) -> Text {
  id = site_named(road, name)
  road.sites
    .map(site => site.name)
    .filter(other => order.is_finished_before_start(site_named(road, other), id))
    .join(" ")
}

test "the project's order passes along cuts and layers" {
  road = reader.read(road_text)
  expect before(road, Order.of(road), "A/cover") == "Strip Muck A/core"
  expect before(road, Order.of(road), "Hill") == ""
}

test "finishing one site before another holds up only what waits for the second" {
  road = reader.read(road_text)
  var order = Order.of(road)
  order.put_first(site_named(road, "B/core"), site_named(road, "Strip"))
  expect before(road, order, "A/core") == "Strip Muck Verge B/core"
  expect before(road, order, "Strip") == ""
  expect order.is_finished_first(site_named(road, "Verge"), site_named(road, "A/cover"))
}

test "stripping first goes stage by stage, and doesn't wait for a cut that nothing is after" {
  road = reader.read(road_text)
  (name, expected) = each(
    ("A/core", "Strip Muck Verge"),
    ("B/cover", "Strip Verge"),
    ("Muck", "Strip Verge"),
    ("Hill", ""),
  )
  stages = Stages.of(road)
  stripped = road.sites
    .map(site => site.name)
    .filter(cut => stages.is_stripped_before(site_named(road, cut), site_named(road, name)))
  expect stripped.join(" ") == expected
}
