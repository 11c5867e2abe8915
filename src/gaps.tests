// What the planner lists as the nearest attempt, when there's no plan.
import random
import ./model { World }
import ./planner { NoPlan }
import ./reader
import ./samples { planned, stripped_4km }
import ./worlds { first_world, has_plan, has_soil_enough, next_seed, road_of }

// Most of these have an order of digging.
fn any_world(edit rng: random.Rng) -> World {
  seed = next_seed(edit rng)
  if rng.chance(0.7) { World.random_with_order(seed) } else { World.random(seed) }
}

test "the nearest attempt lists all that's missing, and nothing in a sound section" (seed: u64) {
  set_time_limit(120s)
  var rng = random.new(seed)
  vehicles = World.random_with_order(seed)
  var are_sound = List.filled_by(rng.below(5), _ => rng.chance(0.6))
  are_sound.insert(rng.between(0, are_sound.size), false)
  sections = are_sound.map(
    is_sound => first_world(
      () => any_world(edit rng).with_vehicles_of(vehicles),
      world => has_soil_enough(world) and has_plan(world) == is_sound,
    )
  )

  var whole = copy sections[0], blamable = Set<Text>(), seen = Set<Text>()
  for at, section in sections {
    if at > 0 { whole.add_section(section) }
    for site in road_of(whole).sites {
      if not are_sound[at] and not seen.has(site.name) { blamable.add(site.name) }
      seen.add(site.name)
    }
  }

  road = road_of(whole)
  var least_missing = Int.max_value()
  for tries in [0, 1000] {
    _ = planner.plan(road, tries) catch e {
      expect e.gaps.sum(gap => gap.volume) <= least_missing
      least_missing = e.gaps.sum(gap => gap.volume)

      missing = Map.of(e.gaps, gap => (road.sites[gap.site].name, gap.volume / 10))
      expect e.gaps.all(gap => gap.volume % 10 == 0)
      expect has_plan(whole.less(missing))
      expect missing.all((name, _) => blamable.has(name))
      continue
    }

    panic("a section has no plan")
  }
}

test "a long stripped road isn't blamed for its two impossible spots" {
  set_time_limit(120s)
  spots = """

    cut WestSod from=100 to=200 soil=loam volume=200 ready=2027-04-02
    cut WestCrag from=100 to=200 soil=rock volume=1000 after=WestSod by=2027-04-01
    cut EastSod from=3100 to=3200 soil=loam volume=100 ready=2027-04-02
    cut EastCrag from=3100 to=3200 soil=rock volume=1000 after=EastSod by=2027-04-01
    """
  road = reader.read(stripped_4km.utf8_lossy() + spots)
  expect planner.plan(road, each(0, 1000)) fails NoPlan { gaps, .. }
    and gaps.map(gap => "{road.sites[gap.site].name} {gap.volume}") == ["WestSod 170", "EastSod 85"]
}

// The least that a cut can be is 1 m³ dug, which makes 2 of this soil.
test "the nearest attempt doesn't count on a smaller cut than can be written" {
  expect planned("""
    soil puff factor=2 suitable=no
    cut Sod from=0 to=100 soil=puff volume=40.5 by=2027-04-01
    cut Hill from=100 to=200 soil=clay volume=1000 ready=2027-06-01
    fill Flat from=200 to=300
      layer core volume=900 carries_road=yes
      layer cover volume=80 carries_road=no
    fill Verge from=300 to=400
      layer cover volume=1 carries_road=no only=puff
    """)
    == ["order_of_work: Sod 81", "order_of_work: Flat/cover 80", "order_of_work: Verge/cover 1"]
}

// A dive in this world comes to a dead end that's only one load short.
test "with no plan, a longer search doesn't report an attempt that only seems nearer" {
  world = World.random(23_629)
  road = road_of(world)
  expect planner.plan(road, each(0, 1000)) fails NoPlan { gaps, .. }
    and gaps.sum(gap => gap.volume) == 20
  for site in road.sites {
    expect world.less(Map.of_pairs([(site.name, 1)])).least_cost() is none
  }
}
