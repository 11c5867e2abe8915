// Finds the cheapest plan.
//
// If the work could be done in any order, this would be a transportation problem in compacted cubic
// meters. So that's solved first. If its answer has a haul that's due before a site that it waits
// for is finished, then either that site must finish sooner or whatever waits for it must start
// later. If it has sites that wait for each other in a circle, then of two of them, either may
// finish first. A branch-and-bound search tries both.
//
// A clash that can't be settled either way is a dead end. Few of the choices that led to it are to
// blame, and going back over all of them would take time that doubles with each. So until it has a
// plan, the search begins again after each new dead end, and settles those clashes first.
//
// That search is slow to find good plans on a long or tight road, so it takes turns with drafts.
import ./attempts { Attempt }
import ./drafts { Drafts }
import ./gaps { Gap }
import ./haul_list
import ./problem { Problem, compacted_rate }
import ./project { Project }
import ./rerouting { piles_are_needed, rerouted }
import ./rules { Plan }
import ./schedule { Days, Move }
import ./terms { Choice, Clash, Terms }
import ./transport { Solution }

// If the search ran out of tries, another plan might cost up to `possible_saving` less, at a rate's
// scale. It's 0 if this plan is the cheapest.
pub data Outcome { plan: Plan, possible_saving: i128 }

pub type Obstacle =
  | soil           // There'd be no plan even if the work could be done in any order.
  | order_of_work  // No plan fills lower layers first, digs in order and keeps the dates.
  | out_of_tries

// If the obstacle is soil, no order of work leaves less than `gaps`. Otherwise there's a plan for
// all but those.
pub data NoPlan { obstacle: Obstacle, gaps: List<Gap> }

// An attempt that's been put aside. It's solved again when its turn comes, which saves memory.
data Branch { choices: List<Choice>, cost: i128 }

// A plan's moves, on their final routes, and what they cost.
//
// Equally cheap plans can differ in their rounding. The one to print is the first that a dive comes
// to at that cost, so that the drafts don't change it. Any other only stands in for that one.
data Found { moves: List<Move>, days: List<Days>, cost: i128, is_stand_in: Bool = true }

// It isn't told how many tries it has, so a longer search always begins with a shorter one.
type Search {
  branches: Heap<Branch>,
  best: Found? = none,
  drafts: Drafts? = none,  // They begin again from each plan that a dive finds.
  dead_ends: List<Clash> = [],
  tries: Int = 0,
}

// A try takes time in about the square of the number of sites. So between its two limits, this
// gives every road's search about as long. It doesn't go by the clock, so a file has just one plan.
pub fn default_tries(site_count: Size) -> Size {
  sites = site_count.clamp(100, 1000)
  max(100_000 * 100 * 100 / (sites * sites), 2000)
}

// Each try solves the transportation problem once more, and earns the drafts part of a revision. A
// line of search that has begun is followed to its end, so there may be more than `max_tries`.
pub fn plan(road: Project, max_tries: Size) -> Outcome fails NoPlan {
  claim if succeeds { result.plan.road == road }

  // Soil only goes through a pile if, on the day that it's delivered, going direct would cost more,
  // or something waits for its cut.
  claim before haul_list.of_moves(_, moves, days) { piles_are_needed(road, moves, days) }

  problem = Problem.of(road)
  root = Attempt.root(problem)
  if root.solution.shortfall() > 0 {
    fail NoPlan { obstacle: :soil, gaps: gaps.left_by(road, root.moves(problem)) }
  }

  var search = Search { branches: Heap() }
  search.begin(problem, root)
  while search.tries < max_tries and search.least_open_cost() is not none {
    search.go_on(problem, root)
  }

  open_cost = search.least_open_cost()
  Found { moves, days, cost, .. } = search.best else {
    drafts = search.drafts else panic("a search begins with a plan or drafts")
    obstacle: Obstacle = if open_cost is none { :order_of_work } else { :out_of_tries }
    fail NoPlan { obstacle, gaps: gaps.of_nearest_attempt(road, drafts.best_moves(problem)) }
  }

  checked = Plan.checked(road, haul_list.of_moves(road, moves, days)) catch rule {
    panic("the planner broke the rule {rule.name}")
  }

  Outcome { plan: checked, possible_saving: cost - (open_cost else cost) }
}

// Follows the first line of search, which is all that a search with no tries does. A dive from the
// root of a long stripped road can take minutes, so stripping first goes before that.
fn Search.begin(edit self, problem: Problem, root: Attempt) {
  stripped = attempts.stripped_first(problem, root)
  if stripped is not none { @begin_again(root) }
  attempt = stripped else @dive(problem, root, root)
  if @best is not none { return }

  moves = attempt.moves(problem)
  if attempt.solution.shortfall() == 0 { @offer(Found.of(problem.road, moves)) }
  var drafts = Drafts.around(problem, moves)
  drafts.repair(problem, root)
  @drafts = drafts
  @revise(problem, root, first_revisions)
}

// These few save enough to beat stripping first by dates, even if that's searched for longer.
const first_revisions = 20

// Follows the cheapest of the branches that were put aside, and then gives the drafts their turn.
fn Search.go_on(edit self, problem: Problem, root: Attempt) {
  // Going on never loses a plan, or changes it for a dearer one.
  claim if old @best is some(earlier) { @best is some(best) and best.cost <= earlier.cost }

  branch = @branches.pop(is_cheaper) else panic("a branch is open")
  before = @tries
  @tries += 1
  _ = @dive(problem, root, root.narrowed(problem, branch.choices))

  // A revision takes as long as several tries.
  tries_per_revision = if @best is none { 4 } else { 20 }
  count = @tries / tries_per_revision - before / tries_per_revision
  if count > 0 and @least_open_cost() is not none { @revise(problem, root, count) }
}

fn Search.revise(edit self, problem: Problem, root: Attempt, count: Int) {
  var drafts = @drafts.take()
    else Drafts.around(problem, @best?.moves else panic("a search begins with a plan or drafts"))
  for _ in 0..count { drafts.revise(problem, root) }
  if drafts.take_plan(problem) is some(moves) { @offer(Found.of(problem.road, moves)) }
  @drafts = drafts
}

fn Search.offer(edit self, take found: Found) {
  if @best.map(best => found.replaces(best)) else true { @best = found }
}

fn Found.replaces(self, best: Found) -> Bool {
  if @is_stand_in { @cost < best.cost } else { best.gives_way_to_dive_at(@cost) }
}

fn Found.gives_way_to_dive_at(self, cost: i128) -> Bool {
  cost < @cost or (cost == @cost and @is_stand_in)
}

// Rerouting saves more on some plans than on others, so they're only compared after it.
fn Found.of(road: Project, first_moves: [Move]) -> Found {
  (moves, days) = rerouted(road, first_moves)
  cost = moves.sum(move => i128(compacted_rate(road, move.source, move.route)) * move.placed)
  Found { moves, days, cost }
}

// Settles one clash after another, each in the better way, and puts the other way aside. Returns
// the attempt that it stopped at.
fn Search.dive(edit self, problem: Problem, root: Attempt, take start: Attempt) -> Attempt {
  var attempt = start
  while @is_promising(attempt.solution) {
    found = attempt.clash(problem) else {
      var own = Found.of(problem.road, attempt.moves(problem))
      own.is_stand_in = own.cost != attempt.solution.cost
      @offer(own)
      @drafts = none
      break
    }

    clash = @unsettled_dead_end(attempt) else found
    (better, worse) = attempt.both_ways(problem, clash)
    @tries += 2
    if @is_promising(worse.solution) { @branches.push(Branch.of(worse), is_cheaper) }

    if better.solution.shortfall() > 0 { @note_dead_end(root, clash) }
    attempt = better
  }

  attempt
}

// The latest dead end that an attempt has made no choice about, while there's no plan.
fn Search.unsettled_dead_end(self, attempt: Attempt) -> Clash? {
  if @best is not none { return none }
  @dead_ends.last_where(clash => not attempt.has_settled(clash))
}

fn Search.note_dead_end(edit self, root: Attempt, clash: Clash) {
  if @best is not none { return }

  // With no branch left the search is over.
  if @branches.is_empty() or @dead_ends.has(clash) { return }
  @dead_ends.push(clash)
  @begin_again(root)
}

// Has the next dive begin at the root, whose branch covers every other.
fn Search.begin_again(edit self, root: Attempt) {
  @branches = Heap()
  @branches.push(Branch.of(root), is_cheaper)
}

fn Branch.of(attempt: Attempt) -> Branch {
  Branch { choices: attempt.choices, cost: attempt.solution.cost }
}

fn Search.is_promising(self, solution: Solution) -> Bool {
  solution.shortfall() == 0 and @would_improve(solution.cost)
}

// Whether a dive's plan at this cost would be the best yet.
fn Search.would_improve(self, cost: i128) -> Bool {
  @best.map(best => best.gives_way_to_dive_at(cost)) else true
}

// The least that a plan in an untried branch could cost, or none if none could be an improvement.
fn Search.least_open_cost(self) -> i128? {
  cost = (try @branches.peek()).cost
  if @would_improve(cost) { cost } else { none }
}

fn is_cheaper(a: Branch, b: Branch) -> Bool { a.cost < b.cost }
