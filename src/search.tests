// What a search finds with few tries, and with more.
import ./model { World }
import ./planner
import ./reader
import ./samples { header, stripped_4km, stripped_road, total_cents }
import ./worlds { ordered_world_with_a_clash, road_of }

test "even the shortest search is no dearer than using dates to strip the whole road first" (
  seed: u64,
) {
  by_dates = planner.plan(stripped_road(seed, :by_dates), 1000)
  expect by_dates.possible_saving == 0
  expect total_cents(planner.plan(stripped_road(seed, :by_after), 0)) <= total_cents(by_dates)
}

// In the first world the dives are about to begin again after a dead end, and in the second after
// stripping first. least_cost.tests checks that.
test "a search that stops at the root doesn't say that the whole cost might be saved" (seed: u64) {
  road = road_of(
    each(World.random(14_934), ordered_world_with_a_clash(1728), ordered_world_with_a_clash(seed))
  )
  outcome = planner.plan(road, 0) catch _ { return }
  least = Attempt.root(Problem.of(road)).solution.cost
  expect outcome.possible_saving <= total_cents(outcome) * 1000 - least
}

test "raising the tries doesn't make the stripped 4 km road dearer" {
  set_time_limit(120s)
  road = reader.read(stripped_4km.utf8_lossy())
  expect total_cents(planner.plan(road, 2000)) <= total_cents(planner.plan(road, 1000))
}

// Each number of tries has to give a plan if a lower one did, and no dearer, but for a cent a haul.
fn expect_no_harm_in_trying_more(road: Project) {
  var least: i128? = none
  for tries in [0, 1, 4, 10, 20, 40, 80, 160] {
    outcome = planner.plan(road, tries) catch _ {
      expect least is none
      continue
    }

    cost = total_cents(outcome)
    if least is some(before) { expect cost <= before + outcome.plan.hauls.size }
    least = min(cost, least else cost)
  }
}

test "more tries never give a dearer plan, or lose one" (seed: u64) {
  set_time_limit(120s)
  expect_no_harm_in_trying_more(stripped_road(seed, :by_after))
  expect_no_harm_in_trying_more(road_of(ordered_world_with_a_clash(seed)))
  expect_no_harm_in_trying_more(road_of(World.random(seed)))
}

// The strip can only go to a cover, and only West's core can be built in time, with dear rock.
const one_way_out = """
  soil rock factor=1 suitable=yes
  cut Strip from=0 to=100 soil=loam volume=100 by=2027-04-01
  fill West from=100 to=200
    layer core volume=900 carries_road=yes
    layer cover volume=80 carries_road=no
  fill East from=200 to=300
    layer core volume=900 carries_road=yes only=clay
    layer cover volume=80 carries_road=no only=loam
  cut Verge from=300 to=400 soil=loam volume=100
  cut Hill from=300 to=400 soil=clay volume=2000 ready=2027-06-01
  pit Quarry at=0 soil=rock price=90
  dump Tip at=400 price=1 ready=2027-06-01

  """

// Either its core or its cover has to be bought, and it doesn't matter much which.
fn easy_section(km: Int) -> Text {
  """
    cut Strip{km} from={km}+000 to={km}+100 soil=loam volume=100 by=2027-04-01
    cut Hill{km} from={km}+000 to={km}+100 soil=clay volume=1000 ready=2027-06-01
    fill Flat{km} from={km}+100 to={km}+200
      layer core volume=900 carries_road=yes
      layer cover volume=80 carries_road=no only=loam
    pit Quarry{km} at={km}+100 soil=clay price=1
    pit Farm{km} at={km}+100 soil=loam price=5
    dump Tip{km} at={km}+100 price=1

    """
}

test "easy sections elsewhere don't hide the plan for a hard one" {
  easy = List.filled_by(20, n => easy_section(n + 1)).join("")
  road = reader.read(header.replace("per_km=1", "per_km=1 reach=500") + easy + one_way_out)
  expect planner.plan(road, 2000).plan.hauls.any(haul => {
    road.sites[haul.from].name == "Quarry" and road.sites[haul.to].name == "West/core"
  })
}
