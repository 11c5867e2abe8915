import random
import ./model { World }
import ./reader
import ./samples { header, stripped_4km, stripped_road, total_cents }
import ./worlds {
  first_world, has_clash, has_plan, has_soil_enough, least_cents, next_seed,
  ordered_world_with_a_clash, road_of,
}

// The hauls of the cheapest plan, or the obstacle and its gaps.
fn planned(lines: Str, max_tries: Size = 100) -> List<Text> {
  road = reader.read("{header}{lines}") catch e { panic("line {e.line_number}: {e.message}") }
  outcome = plan(road, max_tries) catch e {
    return e.gaps.map(gap => "{e.obstacle.name}: {road.sites[gap.site].name} {gap.volume}")
  }

  outcome.plan.hauls.map(haul => describe(road, haul))
}

fn describe(road: Project, haul: rules.Haul) -> Text {
  "{haul.day} {road.sites[haul.from].name} {road.sites[haul.to].name} {haul.dug()} {haul.placed()}"
}

const hill_and_flat = """
  cut Hill from=0 to=100 soil=clay volume=1000
  fill Flat from=2000 to=2100
    layer core volume=900 carries_road=yes

  """

test "a road with no earthwork has no hauls" { expect planned("") == [] }

test "soil that's needed further on isn't dumped, unless that and buying more cost less" {
  sites = hill_and_flat + "dump Tip at=50 price=0\npit Quarry at=2050 soil=clay price=0 "
  expect planned(sites) == ["2027-03-01 Hill Flat/core 1000.0 900"]
  expect planned(sites.replace("from=2000 to=2100", "from=9000 to=9100").replace("2050", "9050"))
    == ["2027-03-01 Hill Tip 1000.0 900", "2027-03-01 Quarry Flat/core 1000.0 900"]
}

test "unsuitable soil is dumped, and the cheapest pit is used up to its limit" {
  sites = hill_and_flat.replace("clay", "loam") + """
    dump Tip at=50 price=1
    pit Cheap at=2000 soil=clay price=1 limit=501
    pit Dear at=2000 soil=clay price=9
    """
  expect planned(sites) == [
    "2027-03-01 Hill Tip 1000.0 800",
    "2027-03-01 Cheap Flat/core 500.0 450",
    "2027-03-01 Dear Flat/core 500.0 450",
  ]
}

test "a project with no plan says what's left over and what's short" {
  expect planned(hill_and_flat.replace("=1000", "=1100")) == ["soil: Hill 90"]
  expect planned(hill_and_flat.replace("clay", "loam")) == ["soil: Hill 800", "soil: Flat/core 900"]
}

// The topsoil has to be stripped before the bridge opens, but the core under it can't be built yet.
const stripped_early = """
  bridge Mill at=1000 opens=2027-06-01
  cut Hill from=0 to=100 soil=clay volume=1000
  cut Strip from=2100 to=2200 soil=loam volume=100 by=2027-04-01
  fill Flat from=2000 to=2100
    layer core volume=900 carries_road=yes
    layer cover volume=80 carries_road=no

  """

test "topsoil waits in a pile for the layer below it" {
  expect planned(stripped_early + "yard Depot at=2300 price=1") == [
    "2027-03-01 Strip Depot 100.0 0",
    "2027-06-01 Hill Flat/core 1000.0 900",
    "2027-06-01 Depot Flat/cover 100.0 80",
  ]
}

test "the lower layer is bought early instead, if that's cheaper than a pile" {
  sites = """
    yard Depot at=2300 price=90
    dump Tip at=50 price=0
    pit Quarry at=2000 soil=clay price=1
    """
  expect planned(stripped_early + sites) == [
    "2027-03-01 Quarry Flat/core 1000.0 900",
    "2027-03-01 Strip Flat/cover 100.0 80",
    "2027-03-01 Hill Tip 1000.0 900",
  ]
}

test "with no yard, the order of the layers can rule out every plan" {
  expect planned(stripped_early) == ["order_of_work: Strip 80", "order_of_work: Flat/cover 80"]
}

// The strip can only go to a cover, and only West's core can be built in time, with dear rock.
const one_way_out = """
  soil rock factor=1 suitable=yes
  cut Strip from=0 to=100 soil=loam volume=100 by=2027-04-01
  fill West from=100 to=200
    layer core volume=900 carries_road=yes
    layer cover volume=80 carries_road=no
  fill East from=200 to=300
    layer core volume=900 carries_road=yes only=clay
    layer cover volume=80 carries_road=no only=loam
  cut Verge from=300 to=400 soil=loam volume=100
  cut Hill from=300 to=400 soil=clay volume=2000 ready=2027-06-01
  pit Quarry at=0 soil=rock price=90
  dump Tip at=400 price=1 ready=2027-06-01

  """

// Either its core or its cover has to be bought, and it doesn't matter much which.
fn easy_section(km: Int) -> Text {
  """
    cut Strip{km} from={km}+000 to={km}+100 soil=loam volume=100 by=2027-04-01
    cut Hill{km} from={km}+000 to={km}+100 soil=clay volume=1000 ready=2027-06-01
    fill Flat{km} from={km}+100 to={km}+200
      layer core volume=900 carries_road=yes
      layer cover volume=80 carries_road=no only=loam
    pit Quarry{km} at={km}+100 soil=clay price=1
    pit Farm{km} at={km}+100 soil=loam price=5
    dump Tip{km} at={km}+100 price=1

    """
}

test "easy sections elsewhere don't hide the plan for a hard one" {
  easy = List.filled_by(20, n => easy_section(n + 1)).join("")
  road = reader.read(header.replace("per_km=1", "per_km=1 reach=500") + easy + one_way_out)
  expect plan(road, 2000).plan.hauls.any(haul => {
    road.sites[haul.from].name == "Quarry" and road.sites[haul.to].name == "West/core"
  })
}

// The search first has the strip wait for the hill. Then East needs the hill, so West's core comes
// from the knoll, and there's nothing to wait for.
test "soil isn't piled to wait for a layer that's built early after all" {
  // With no charge for loading, the pile costs the same.
  (load, max_tries) = each((3, 0), (0, 100))
  road = reader.read(
    header.replace("load=3", "load={load}") + """
      soil rock factor=1 suitable=yes
      cut Strip from=0 to=100 soil=loam volume=100 by=2027-04-01
      yard Depot at=100 price=0
      fill West from=100 to=200
        layer core volume=900 carries_road=yes
        layer cover volume=80 carries_road=no
      cut Hill from=200 to=300 soil=clay volume=1000 ready=2027-06-01
      cut Knoll from=900 to=1000 soil=clay volume=1000 by=2027-04-01
      fill East from=1000 to=1100
        layer core volume=500 carries_road=yes only=rock
        layer cap volume=900 carries_road=yes
      cut Crag from=1100 to=1200 soil=rock volume=500 ready=2027-06-01
      """
  )
  outcome = plan(road, max_tries)
  expect outcome.possible_saving == 0
  expect outcome.plan.hauls.map(haul => describe(road, haul)) == [
    "2027-03-01 Knoll West/core 1000.0 900",
    "2027-03-01 Strip West/cover 100.0 80",
    "2027-06-01 Crag East/core 500.0 500",
    "2027-06-01 Hill East/cap 1000.0 900",
  ]
}

test "a pile is a relay if nothing else reaches, even for a fill that's due before its cut" {
  sites = hill_and_flat.replace("to=2100", "to=2100 by=2027-04-01") + "yard Depot at=1050 price=0"
  road = reader.read(header.replace("per_km=1", "per_km=1 reach=1000") + sites)
  expect plan(road, 0).plan.hauls.map(haul => "{road.sites[haul.to].name} {haul.day} {haul.due}")
    == ["Depot 2027-03-01 2027-04-01", "Flat/core 2027-03-01 2027-04-01"]
}

test "a cut and a fill that both touch a bridge, on one bank, don't wait for it" {
  stretch = each("from=900 to=1000", "from=1000 to=1100")
  expect planned("""
    bridge Mill at=1000 opens=2027-06-01
    cut Hill {stretch} soil=clay volume=1000
    fill Flat {stretch}
      layer core volume=900 carries_road=yes
    """)
    == ["2027-03-01 Hill Flat/core 1000.0 900"]
}

test "the largest volumes, prices and distances don't overflow" {
  sites = """
    soil fluff factor=0.5 suitable=yes
    bridge Mill at=5000+000 opens=9999-12-31
    cut Hill from=0 to=1 soil=fluff volume=1000000000 by=9999-12-30
    yard Depot at=0 off=10000000 price=1000000
    dump Tip at=10000+000 off=10000000 price=1000000
    """
  road = reader.read(header.replace("load=3 per_km=1", "load=1000000 per_km=1000000") + sites)
  expect plan(road, 0).plan.hauls.map(haul => haul.placed()) == [0, 500_000_000]
}

test default_tries {
  0       => 100_000
  100     => 100_000
  101     => 98_029
  200     => 25_000
  707     => 2000
  1000    => 2000
  1 << 56 => 2000
}

// Plans a world with a full search, and then with only its first line. Returns how the second did.
fn compare_with_model(seed: u64) -> Text { compare_with_least(World.random(seed)) }

fn compare_with_least(world: World) -> Text {
  road = road_of(world)
  least = world.least_cost() else {
    expect plan(road, 1_000_000) fails NoPlan { obstacle: :soil | :order_of_work, .. }
    _ = plan(road, 0) catch e { return "no plan: {e.obstacle.name}" }
    panic("a short search found a plan where there's none")
  }

  full = plan(road, 1_000_000)
  expect total_cents(full) == least and full.possible_saving == 0

  hasty = plan(road, 0) catch e {
    expect e.obstacle == :out_of_tries
    return "missed"
  }

  expect 0 <= (total_cents(hasty) - least) * 1000 <= hasty.possible_saving
  if total_cents(hasty) > least { "dearer" } else { "cheapest" }
}

test "finds the same least cost as trying everything, and no plan only if there's none" (
  seed: u64,
) {
  _ = compare_with_model(seed)
}

test "with an order of digging, it finds the same least cost as a crew that tries everything" (
  seed: u64,
) {
  set_time_limit(120s)
  world = if seed % 4 == 0 {
    World.random_with_order(seed)
  } else {
    ordered_world_with_a_clash(seed)
  }

  _ = compare_with_least(world)
}

// These were picked from 2,000. One begins with a circle of waits, and one with a date.
test "ordered worlds in which the first line of search isn't the last word" {
  expect compare_with_least(ordered_world_with_a_clash(each(67, 434))) == "dearer"
}

test "ordered worlds in which a dive by itself goes astray" {
  (seed, outcome) = each(
    (2, "cheapest"),
    (25, "cheapest"),
    (242, "cheapest"),
    (3, "cheapest"),
    (2558, "cheapest"),
    (1728, "cheapest"),
    (34, "no plan: out_of_tries"),
    (452, "no plan: out_of_tries"),
  )
  expect compare_with_least(ordered_world_with_a_clash(u64(seed))) == outcome
}

// Few seeds make the search go back on a choice, so these were picked from 40,000.
test "worlds in which the first line of search isn't the last word" {
  expect compare_with_model(each(438, 649, 1159, 1545)) == "dearer"
}

test "worlds in which the first dive comes to a dead end, and a draft is the plan" {
  expect compare_with_model(each(14_934, 15_528)) == "cheapest"
}

test "worlds in which only the order of the layers rules out a plan" {
  expect compare_with_model(each(79, 303)) == "no plan: order_of_work"
  expect compare_with_model(each(1943, 4139)) == "no plan: out_of_tries"
}

// This world needs several more lines of search after the first.
test "the search stops when its tries are used up, and more of them narrow the doubt" {
  road = road_of(World.random(5261))
  expect [6, 7, 12].map(tries => plan(road, tries).possible_saving) == [2_100_000, 1_100_000, 0]
  _ = compare_with_model(5261)
}

// A dive in this world comes to a dead end that's only one load short.
test "with no plan, a longer search doesn't report an attempt that only seems nearer" {
  world = World.random(23_629)
  road = road_of(world)
  expect plan(road, each(0, 1000)) fails NoPlan { gaps, .. } and gaps.sum(gap => gap.volume) == 20
  for site in road.sites {
    expect world.less(Map.of_pairs([(site.name, 1)])).least_cost() is none
  }
}

// The hard worlds are those above whose first dive fails. Two of them have a plan.
test "easy sections don't keep the search from finding a plan, or that there's none" (seed: u64) {
  set_time_limit(120s)
  var rng = random.new(seed)
  hard = World.random(each(14_934, 15_528, 79, 303, 1943, 4139))
  var sections = List.filled_by(
    16,
    _ => first_world(
      () => World.random(next_seed(edit rng)).with_vehicles_of(hard),
      world => has_clash(world) and has_plan(world),
    ),
  )
  sections.insert(rng.between(0, sections.size), hard)
  var whole = copy sections[0]
  for section in sections[1..] { whole.add_section(section) }

  road = road_of(whole)
  if hard.least_cost() is none {
    expect plan(road, 300) fails NoPlan { obstacle: :order_of_work, .. }
    return
  }

  outcome = plan(road, 300)
  least = sections.sum(section => least_cents(section) else panic("each section has a plan"))
  expect 0 <= (total_cents(outcome) - least) * 1000 <= outcome.possible_saving
}

test "even the shortest search is no dearer than using dates to strip the whole road first" (
  seed: u64,
) {
  by_dates = plan(stripped_road(seed, :by_dates), 1000)
  expect by_dates.possible_saving == 0
  expect total_cents(plan(stripped_road(seed, :by_after), 0)) <= total_cents(by_dates)
}

// A dive in the first of these worlds comes to a dead end, and stripping first finds it a plan.
test "a search that stops at a dead end doesn't say that the whole cost might be saved" (
  seed: u64,
) {
  road = road_of(ordered_world_with_a_clash(each(1728, seed)))
  outcome = plan(road, 0) catch _ { return }
  least = Attempt.root(Problem.of(road)).solution.cost
  expect outcome.possible_saving <= total_cents(outcome) * 1000 - least
}

test "raising the tries doesn't make the stripped 4 km road dearer" {
  set_time_limit(120s)
  road = reader.read(stripped_4km.utf8_lossy())
  expect total_cents(plan(road, 2000)) <= total_cents(plan(road, 1000))
}

// Each number of tries has to give a plan if a lower one did, and no dearer, but for a cent a haul.
fn expect_no_harm_in_trying_more(road: Project) {
  var least: i128? = none
  for tries in [0, 1, 4, 10, 20, 40, 80, 160] {
    outcome = plan(road, tries) catch _ {
      expect least is none
      continue
    }

    cost = total_cents(outcome)
    if least is some(before) { expect cost <= before + outcome.plan.hauls.size }
    least = min(cost, least else cost)
  }
}

test "more tries never give a dearer plan, or lose one" (seed: u64) {
  set_time_limit(120s)
  expect_no_harm_in_trying_more(stripped_road(seed, :by_after))
  expect_no_harm_in_trying_more(road_of(ordered_world_with_a_clash(seed)))
  expect_no_harm_in_trying_more(road_of(World.random(seed)))
}

// Most of these have an order of digging.
fn any_world(edit rng: random.Rng) -> World {
  seed = next_seed(edit rng)
  if rng.chance(0.7) { World.random_with_order(seed) } else { World.random(seed) }
}

test "the nearest attempt lists all that's missing, and nothing in a sound section" (seed: u64) {
  set_time_limit(120s)
  var rng = random.new(seed)
  vehicles = World.random_with_order(seed)
  var are_sound = List.filled_by(rng.below(5), _ => rng.chance(0.6))
  are_sound.insert(rng.between(0, are_sound.size), false)
  sections = are_sound.map(
    is_sound => first_world(
      () => any_world(edit rng).with_vehicles_of(vehicles),
      world => has_soil_enough(world) and has_plan(world) == is_sound,
    )
  )

  var whole = copy sections[0], blamable = Set<Text>(), seen = Set<Text>()
  for at, section in sections {
    if at > 0 { whole.add_section(section) }
    for site in road_of(whole).sites {
      if not are_sound[at] and not seen.has(site.name) { blamable.add(site.name) }
      seen.add(site.name)
    }
  }

  road = road_of(whole)
  var least_missing = Int.max_value()
  for tries in [0, 1000] {
    _ = plan(road, tries) catch e {
      expect e.gaps.sum(gap => gap.volume) <= least_missing
      least_missing = e.gaps.sum(gap => gap.volume)

      missing = Map.of(e.gaps, gap => (road.sites[gap.site].name, gap.volume / 10))
      expect e.gaps.all(gap => gap.volume % 10 == 0)
      expect has_plan(whole.less(missing))
      expect missing.all((name, _) => blamable.has(name))
      continue
    }

    panic("a section has no plan")
  }
}

test "a long stripped road isn't blamed for its two impossible spots" {
  set_time_limit(120s)
  spots = """

    cut WestSod from=100 to=200 soil=loam volume=200 ready=2027-04-02
    cut WestCrag from=100 to=200 soil=rock volume=1000 after=WestSod by=2027-04-01
    cut EastSod from=3100 to=3200 soil=loam volume=100 ready=2027-04-02
    cut EastCrag from=3100 to=3200 soil=rock volume=1000 after=EastSod by=2027-04-01
    """
  road = reader.read(stripped_4km.utf8_lossy() + spots)
  expect plan(road, each(0, 1000)) fails NoPlan { gaps, .. }
    and gaps.map(gap => "{road.sites[gap.site].name} {gap.volume}") == ["WestSod 170", "EastSod 85"]
}

// The least that a cut can be is 1 m³ dug, which makes 2 of this soil.
test "the nearest attempt doesn't count on a smaller cut than can be written" {
  expect planned("""
    soil puff factor=2 suitable=no
    cut Sod from=0 to=100 soil=puff volume=40.5 by=2027-04-01
    cut Hill from=100 to=200 soil=clay volume=1000 ready=2027-06-01
    fill Flat from=200 to=300
      layer core volume=900 carries_road=yes
      layer cover volume=80 carries_road=no
    fill Verge from=300 to=400
      layer cover volume=1 carries_road=no only=puff
    """)
    == ["order_of_work: Sod 81", "order_of_work: Flat/cover 80", "order_of_work: Verge/cover 1"]
}
