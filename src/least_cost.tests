// Compares the planner's answers with the model's, which tries everything.
import random
import ./attempts { Attempt }
import ./dives { Dives }
import ./model { World }
import ./planner { NoPlan, Obstacle }
import ./problem { Problem }
import ./project { rate_per_cent }
import ./samples { total_cents }
import ./worlds {
  first_world, has_clash, has_plan, least_cents, next_seed, ordered_world_with_a_clash, road_of,
}

// How a search with no tries does. It has missed a plan if it gives none, though there is one.
type FirstAnswer = cheapest | dearer | missed | no_plan(Obstacle)

// Plans a world with a full search and then with no tries, and checks both against the model.
fn compare_with_model(world: World) -> FirstAnswer {
  road = road_of(world)
  least = world.least_cost() else {
    expect planner.plan(road, 1_000_000) fails NoPlan { obstacle: :soil | :order_of_work, .. }
    _ = planner.plan(road, 0) catch e { return :no_plan(e.obstacle) }
    panic("a short search found a plan where there's none")
  }

  full = planner.plan(road, 1_000_000)
  expect total_cents(full) == least and full.possible_saving == 0

  hasty = planner.plan(road, 0) catch e {
    expect e.obstacle == :out_of_tries
    return :missed
  }

  expect 0 <= (total_cents(hasty) - least) * 1000 <= hasty.possible_saving
  if total_cents(hasty) > least { :dearer } else { :cheapest }
}

test "finds the same least cost as trying everything, and no plan only if there's none" (
  seed: u64,
) {
  _ = compare_with_model(World.random(seed))
}

test "with an order of digging, it finds the same least cost as a crew that tries everything" (
  seed: u64,
) {
  set_time_limit(120s)
  world = if seed % 4 == 0 {
    World.random_with_order(seed)
  } else {
    ordered_world_with_a_clash(seed)
  }

  _ = compare_with_model(world)
}

// Few seeds make the search do any of the following, so they were picked from many thousands. Each
// test expects what its seeds were picked for. If a change to the search ends that, pick others.

// Where one way of beginning a search leads by itself, with no drafts.
type Start = cheapest | dearer | dead_end | impossible

fn first_dive(world: World) -> Start {
  road = road_of(world)
  problem = Problem.of(road)
  var dives = Dives()
  :plan(found) = dives.first(problem, Attempt.root(problem)) else return :dead_end
  start_at(world, found.cost)
}

fn stripping_first(world: World) -> Start {
  road = road_of(world)
  problem = Problem.of(road)
  end = attempts.stripped_first(problem, Attempt.root(problem)) else return :impossible
  if end.solution.shortfall() > 0 { :dead_end } else { start_at(world, end.solution.cost) }
}

fn start_at(world: World, cost: i128) -> Start {
  least = least_cents(world) else panic("the world has a plan")
  if cost > least * rate_per_cent { :dearer } else { :cheapest }
}

test "worlds in which the first dive's plan is dearer, and only a later dive finds the cheapest" {
  world = World.random(each(438, 649, 1159, 1545))
  expect first_dive(world) == :dearer
  expect compare_with_model(world) == :dearer
}

test "worlds in which the first dive comes to a dead end, and a draft is the cheapest plan" {
  world = World.random(each(14_934, 15_528))
  expect first_dive(world) == :dead_end
  expect compare_with_model(world) == :cheapest
}

test "worlds in which the first dive shows that the order of the layers rules out a plan" {
  expect compare_with_model(World.random(each(79, 303))) == :no_plan(:order_of_work)
}

test "worlds in which it takes more dives to show that there's no plan" {
  expect compare_with_model(World.random(each(1943, 4139))) == :no_plan(:out_of_tries)
}

test "a world in which it takes several more dives to show that the first plan is the cheapest" {
  world = World.random(5261)
  expect compare_with_model(world) == :cheapest

  // The search stops when its tries are used up, and more of them narrow the doubt.
  expect [6, 7, 12].map(tries => planner.plan(road_of(world), tries).possible_saving)
    == [2_100_000, 1_100_000, 0]
}

test "ordered worlds in which stripping first finds the cheapest plan, and a dive wouldn't" {
  (seed, dive) = each((242, Start.dearer), (2558, Start.dead_end))
  world = ordered_world_with_a_clash(u64(seed))
  expect stripping_first(world) == :cheapest and first_dive(world) == dive
  expect compare_with_model(world) == :cheapest
}

test "ordered worlds in which stripping first is dearer, and the first drafts make up for it" {
  world = ordered_world_with_a_clash(each(2, 3, 25, 1728))
  expect stripping_first(world) == :dearer
  expect compare_with_model(world) == :cheapest
}

// One begins with a circle of waits, and one with a date.
test "ordered worlds in which stripping first is dearer, and it takes more tries to make up for it" {
  world = ordered_world_with_a_clash(each(67, 434))
  expect stripping_first(world) == :dearer
  expect compare_with_model(world) == :dearer
}

test "ordered worlds in which stripping first fails, which doesn't show that there's no plan" {
  (seed, stripping) = each((34, Start.dead_end), (452, Start.impossible))
  world = ordered_world_with_a_clash(u64(seed))
  expect stripping_first(world) == stripping
  expect compare_with_model(world) == :no_plan(:out_of_tries)
}

// The hard worlds are those above whose first dive comes to a dead end. Two of them have a plan.
test "easy sections don't keep the search from finding a plan, or that there's none" (seed: u64) {
  set_time_limit(120s)
  var rng = random.new(seed)
  hard = World.random(each(14_934, 15_528, 79, 303, 1943, 4139))
  var sections = List.filled_by(
    16,
    _ => first_world(
      () => World.random(next_seed(edit rng)).with_vehicles_of(hard),
      world => has_clash(world) and has_plan(world),
    ),
  )
  sections.insert(rng.between(0, sections.size), hard)
  var whole = copy sections[0]
  for section in sections[1..] { whole.add_section(section) }

  road = road_of(whole)
  if hard.least_cost() is none {
    expect planner.plan(road, 300) fails NoPlan { obstacle: :order_of_work, .. }
    return
  }

  outcome = planner.plan(road, 300)
  least = sections.sum(section => least_cents(section) else panic("each section has a plan"))
  expect 0 <= (total_cents(outcome) - least) * 1000 <= outcome.possible_saving
}
