import ./gaps { Gap }
import ./project { Factor }
import ./reader

// Every figure below was worked out by hand from this.
const road_text = """
  start 2027-03-01
  soil clay factor=0.9 suitable=yes
  soil loam factor=0.8 suitable=no
  machine dozer load=1 per_km=10 reach=150
  machine truck load=3 per_km=1
  bridge Mill at=1000 opens=2027-06-01
  cut Hill from=0 to=100 soil=clay volume=1000
  cut Strip from=2100 to=2200 soil=loam volume=150 by=2027-04-01
  fill Flat from=2000 to=2100 ready=2027-06-01
    layer core volume=990 carries_road=yes
    layer cover volume=80 carries_road=no only=loam
  pit Quarry at=2050 off=500 soil=clay price=10
  dump Tip at=2250 price=2
  yard Depot at=2100 price=0.50
  """

fn outcome_of(text: Str) -> Outcome { planner.plan(reader.read(text), 100) }

test "the haul list" {
  expect haul_list(outcome_of(road_text).plan) == """
    HAUL LIST
    No.  From    To          Soil   Dug m³  Placed m³  Haul m  Way     Machine  Finish by       Cost

    From 2027-03-01, when work starts:
      1  Strip   Depot       loam    100.0      piled      50  back    dozer    2027-04-01    200.00
      2  Strip   Tip         loam     50.0         40     100  ahead   dozer    2027-04-01    200.00

    From 2027-06-01, when the Mill bridge opens and Flat is ready:
      3  Hill    Flat/core   clay  1,000.0        900   2,000  ahead   truck    -           5,000.00
      4  Quarry  Flat/core   clay    100.0         90     500  across  truck    -           1,350.00
      5  Depot   Flat/cover  loam    100.0         80      50  back    dozer    -             150.00

    """
}

test "the piles and the costs" {
  outcome = outcome_of(road_text)
  expect piles(outcome.plan) == """
    PILES
    Yard   Soil  Largest, dug m³  Begun by  Cleared by
    Depot  loam            100.0  haul 1    haul 5

    """
  expect cost_summary(outcome, 100) == """
    COSTS
    Item                 Dug m³      Cost
    Hauling by dozer      250.0    400.00
    Hauling by truck    1,100.0  5,350.00
    Buying from Quarry    100.0  1,000.00
    Dumping at Tip         50.0    100.00
    Piling at Depot       100.0     50.00
    Total                        6,900.00
    No plan is cheaper, apart from rounding.

    """
}

// The pile holds 100, 150, 30, 100 and then nothing.
test "a pile's largest size follows what comes and goes" {
  outcome = outcome_of("""
    start 2027-03-01
    soil clay factor=1 suitable=yes
    machine truck load=1 per_km=1
    bridge Mill at=1000 opens=2027-06-01
    yard Depot at=50 price=0
    cut A from=0 to=10 soil=clay volume=100 by=2027-03-01
    cut B from=10 to=20 soil=clay volume=50 by=2027-03-01
    cut C from=20 to=30 soil=clay volume=70 ready=2027-07-01 by=2027-07-01
    fill Near from=1000 to=1100 by=2027-06-01
      layer core volume=120 carries_road=yes
    fill Far from=1100 to=1200 ready=2027-08-01
      layer core volume=100 carries_road=yes
    """)
  expect piles(outcome.plan).lines()[2] == "Depot  clay            150.0  haul 1    haul 5"
}

test "the order of digging has a row for each cut or fill, with every haul that it waits for" {
  plan = outcome_of("""
    start 2027-03-01
    soil clay factor=1 suitable=yes
    machine truck load=1 per_km=1
    cut Strip from=0 to=10 soil=clay volume=100
    cut Muck from=10 to=20 soil=clay volume=50
    fill Embankment from=1000 to=1100 after=Muck,Strip
      layer core volume=10 carries_road=yes
      layer cap volume=10 carries_road=yes
    cut Hill from=1100 to=1200 soil=clay volume=20 after=Muck
    dump Near at=0 price=0 limit=50
    dump Far at=30 price=1
    """).plan
  expect digging_order(plan) == """
    ORDER OF DIGGING
    Site        After        Waits for hauls
    Embankment  Muck, Strip  1, 2, 3
    Hill        Muck         3

    """
}

test "a road with no earthwork has no piles and no chart" {
  expect plan_text(outcome_of("start 2027-03-01"), 100) == """
    HAUL LIST
    There's nothing to haul.

    COSTS
    Item   Dug m³  Cost
    Total          0.00
    No plan is cheaper, apart from rounding.

    """
}

test "a search that was cut short says how much it might have missed" {
  expect verdict(Outcome { ..outcome_of(road_text), possible_saving: 123_456_001 }, 2000)
    == "Another plan might save up to 1,234.57. To search further, raise --tries (this run allowed 2000)."
}

test "a search that gave up doesn't call the project impossible" {
  road = reader.read(road_text)
  gaps: List<Gap> = [Gap { site: SiteId.at(road.sites, 1), volume: 80 }]
  expect no_plan_text(road, NoPlan { obstacle: :out_of_tries, gaps }, 7).lines()[..2] == [
    "no plan was found, but raising --tries (this run allowed 7) might find one. The nearest attempt:",
    "  Strip has 80 m³ (compacted) of loam with nowhere to go",
  ]
}

test "a project that fails on the order of its layers says so" {
  expect no_plan_text(reader.read(road_text), NoPlan { obstacle: :order_of_work, gaps: [] }, 7)
    .starts_with("no plan can fill lower layers first")
}

test "the order of digging is named as a cause of no plan just if the file has one" {
  no_plan = NoPlan { obstacle: each(planner.Obstacle.all), gaps: [] }
  ordered = reader.read(road_text.replace("fill Flat", "fill Flat after=Strip"))
  expect no_plan_text(ordered, no_plan, 7).contains("order of digging")
  expect not no_plan_text(reader.read(road_text), no_plan, 7).contains("dig")
}

type Tiny = Int where 1 <= it <= 12
type Few = List<Tiny> where it.size <= 5

// Rounding matters most at these sizes. The planner panics if it breaks a rule.
test "tiny volumes with any factor get a plan" (
  factor: Factor,
  cuts: Few,
  layers: Few,
  limit: Tiny,
) {
  var text = """
    start 2027-03-01
    soil clay factor={factor} suitable=yes
    machine truck load=1 per_km=1
    bridge Mill at=100 opens=2027-06-01
    yard Depot at=50 price=0
    pit Cheap at=200 soil=clay price=1 limit={limit}.{limit % 10}
    pit Dear at=200 soil=clay price=9
    dump Small at=200 price=0 limit={limit}
    dump Large at=200 price=9

    """
  for at, size in cuts {
    text.add("cut c{at} from={at} to=9 soil=clay volume={size}.{at * 2} by=2027-0{at + 3}-01\n")
  }

  for at, size in layers {
    text.add(
      "fill f{at} from={100 + at} to={101 + at}\nlayer core volume={size} carries_road=yes\n"
    )
  }

  expect plan_text(outcome_of(text), 100).contains("No plan is cheaper")
}
