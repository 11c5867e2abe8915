// Finds the cheapest plan, or says why there's none.
//
// If the work could be done in any order, this would be a transportation problem (problem.stet). So
// that's solved first. Its answer may have clashes with the order of work (attempts.stet), which a
// search then settles (search.stet). The best moves that it finds become a haul list
// (haul_list.stet), and rules.stet decides whether that's a plan.
import ./attempts { Attempt }
import ./candidates { Candidate }
import ./gaps { Gap }
import ./haul_list
import ./problem { Problem }
import ./project { Project }
import ./rerouting { piles_are_needed }
import ./rules { Plan }
import ./search { Search }

// If the search ran out of tries, another plan might cost up to `possible_saving` less, at a rate's
// scale. It's 0 if this plan is the cheapest.
pub data Outcome { plan: Plan, possible_saving: i128 }

pub type Obstacle =
  | soil           // There'd be no plan even if the work could be done in any order.
  | order_of_work  // No plan fills lower layers first, digs in order and keeps the dates.
  | out_of_tries

// If the obstacle is soil, no order of work leaves less than `gaps`. Otherwise there's a plan for
// all but those.
pub data NoPlan { obstacle: Obstacle, gaps: List<Gap> }

// A try takes time in about the square of the number of sites. So between its two limits, this
// gives every road's search about as long. It doesn't go by the clock, so a file has just one plan.
pub fn default_tries(site_count: Size) -> Size {
  sites = site_count.clamp(100, 1000)
  max(100_000 * 100 * 100 / (sites * sites), 2000)
}

// Each try solves the transportation problem once more, and earns the drafts part of a revision. A
// line of search that has begun is followed to its end, so there may be more than `max_tries`.
pub fn plan(road: Project, max_tries: Size) -> Outcome fails NoPlan {
  claim if succeeds { result.plan.road == road }

  // Soil only goes through a pile if, on the day that it's delivered, going direct would cost more,
  // or something waits for its cut.
  claim before haul_list.of_moves(_, moves, days) { piles_are_needed(road, moves, days) }

  problem = Problem.of(road)
  root = Attempt.root(problem)
  if root.solution.shortfall() > 0 {
    fail NoPlan { obstacle: :soil, gaps: gaps.left_by(road, root.moves(problem)) }
  }

  var search = Search.begin(problem, root)
  while search.tries() < max_tries and search.least_open_cost() is not none {
    invariant search.is_rerouted(road)

    search.go_on(problem, root)
  }

  open_cost = search.least_open_cost()
  Candidate { moves, days, cost, .. } = match search.progress {
    :plan(best, _) => best
    :no_plan(drafts) => fail NoPlan {
      obstacle: if open_cost is none { :order_of_work } else { :out_of_tries },
      gaps: gaps.of_nearest_attempt(road, drafts.best_moves(problem)),
    }
  }

  checked = Plan.checked(road, haul_list.of_moves(road, moves, days)) catch rule {
    panic("the planner broke the rule {rule.name}")
  }

  Outcome { plan: checked, possible_saving: cost - (open_cost else cost) }
}
