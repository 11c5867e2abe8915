// Draws the model's worlds for the planner's tests. This is apart from model.tests, because that
// mustn't call the program's code.
import random { Rng }
import ./attempts { Attempt }
import ./model { World }
import ./planner
import ./problem { Problem }
import ./project { Project }
import ./reader
import ./samples { total_cents }

pub fn road_of(world: World) -> Project {
  reader.read(world.project_file()) catch e { panic("line {e.line_number}: {e.message}") }
}

pub fn next_seed(edit rng: Rng) -> u64 { u64(rng.below(1 << 40)) }

// Most worlds give a test nothing to do, so this goes on to one that does.
pub fn first_world(draw: fn() -> World, is_wanted: fn(World) -> Bool) -> World {
  loop {
    world = draw()
    if is_wanted(world) { return world }
  }
}

pub fn ordered_world_with_a_clash(seed: u64) -> World {
  var rng = random.new(seed)
  first_world(() => World.random_with_order(next_seed(edit rng)), has_clash)
}

// Whether it would have a plan if the work could be done in any order.
pub fn has_soil_enough(world: World) -> Bool {
  Attempt.root(Problem.of(road_of(world))).solution.shortfall() == 0
}

// Whether the search has a choice to make.
pub fn has_clash(world: World) -> Bool {
  road = road_of(world)
  problem = Problem.of(road)
  root = Attempt.root(problem)
  root.solution.shortfall() == 0 and root.clash(problem) is not none
}

pub fn has_plan(world: World) -> Bool { least_cents(world) is not none }

// The cost of its cheapest plan, by a search that's never cut short.
pub fn least_cents(world: World) -> i128? {
  total_cents(planner.plan(road_of(world), 1_000_000) catch _ { return none })
}
