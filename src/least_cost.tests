// Compares the planner's answers with the model's, which tries everything.
import random
import ./model { World }
import ./planner { NoPlan }
import ./samples { total_cents }
import ./worlds {
  first_world, has_clash, has_plan, least_cents, next_seed, ordered_world_with_a_clash, road_of,
}

// Plans a world with a full search, and then with only its first line. Returns how the second did.
pub fn compare_with_model(seed: u64) -> Text { compare_with_least(World.random(seed)) }

fn compare_with_least(world: World) -> Text {
  road = road_of(world)
  least = world.least_cost() else {
    expect planner.plan(road, 1_000_000) fails NoPlan { obstacle: :soil | :order_of_work, .. }
    _ = planner.plan(road, 0) catch e { return "no plan: {e.obstacle.name}" }
    panic("a short search found a plan where there's none")
  }

  full = planner.plan(road, 1_000_000)
  expect total_cents(full) == least and full.possible_saving == 0

  hasty = planner.plan(road, 0) catch e {
    expect e.obstacle == :out_of_tries
    return "missed"
  }

  expect 0 <= (total_cents(hasty) - least) * 1000 <= hasty.possible_saving
  if total_cents(hasty) > least { "dearer" } else { "cheapest" }
}

test "finds the same least cost as trying everything, and no plan only if there's none" (
  seed: u64,
) {
  _ = compare_with_model(seed)
}

test "with an order of digging, it finds the same least cost as a crew that tries everything" (
  seed: u64,
) {
  set_time_limit(120s)
  world = if seed % 4 == 0 {
    World.random_with_order(seed)
  } else {
    ordered_world_with_a_clash(seed)
  }

  _ = compare_with_least(world)
}

// These were picked from 2,000. One begins with a circle of waits, and one with a date.
test "ordered worlds in which the first line of search isn't the last word" {
  expect compare_with_least(ordered_world_with_a_clash(each(67, 434))) == "dearer"
}

test "ordered worlds in which a dive by itself goes astray" {
  (seed, outcome) = each(
    (2, "cheapest"),
    (25, "cheapest"),
    (242, "cheapest"),
    (3, "cheapest"),
    (2558, "cheapest"),
    (1728, "cheapest"),
    (34, "no plan: out_of_tries"),
    (452, "no plan: out_of_tries"),
  )
  expect compare_with_least(ordered_world_with_a_clash(u64(seed))) == outcome
}

// Few seeds make the search go back on a choice, so these were picked from 40,000.
test "worlds in which the first line of search isn't the last word" {
  expect compare_with_model(each(438, 649, 1159, 1545)) == "dearer"
}

test "worlds in which the first dive comes to a dead end, and a draft is the plan" {
  expect compare_with_model(each(14_934, 15_528)) == "cheapest"
}

test "worlds in which only the order of the layers rules out a plan" {
  expect compare_with_model(each(79, 303)) == "no plan: order_of_work"
  expect compare_with_model(each(1943, 4139)) == "no plan: out_of_tries"
}

// The hard worlds are those above whose first dive fails. Two of them have a plan.
test "easy sections don't keep the search from finding a plan, or that there's none" (seed: u64) {
  set_time_limit(120s)
  var rng = random.new(seed)
  hard = World.random(each(14_934, 15_528, 79, 303, 1943, 4139))
  var sections = List.filled_by(
    16,
    _ => first_world(
      () => World.random(next_seed(edit rng)).with_vehicles_of(hard),
      world => has_clash(world) and has_plan(world),
    ),
  )
  sections.insert(rng.between(0, sections.size), hard)
  var whole = copy sections[0]
  for section in sections[1..] { whole.add_section(section) }

  road = road_of(whole)
  if hard.least_cost() is none {
    expect planner.plan(road, 300) fails NoPlan { obstacle: :order_of_work, .. }
    return
  }

  outcome = planner.plan(road, 300)
  least = sections.sum(section => least_cents(section) else panic("each section has a plan"))
  expect 0 <= (total_cents(outcome) - least) * 1000 <= outcome.possible_saving
}
