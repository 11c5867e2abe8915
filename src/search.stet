// Looks for the cheapest plan. Only dives can tell that there's none better, but they're slow to
// find good plans on a long or tight road, so they take turns with drafts.
import ./attempts { Attempt }
import ./candidates { Candidate }
import ./dives { Dives }
import ./drafts { Drafts }
import ./problem { Problem }
import ./project { Project }
import ./rerouting { piles_are_needed }

// It isn't told how many tries it has, so a longer search always begins with a shorter one.
pub type Search { dives: Dives, pub readonly progress: Progress }

pub type Progress =
  // The best draft is the nearest attempt.
  | no_plan(Drafts)
  // A dive's plan has no drafts until their next turn, when they begin again from it.
  | plan(best: Candidate, drafts: Drafts?)

// These few save enough to beat stripping first by dates, even if that's searched for longer.
const first_revisions = 20

// Follows the first line of search, which is all that a search with no tries does. A dive from the
// root of a long stripped road can take minutes, so that's left for later if it can be stripped
// first.
pub fn Search.begin(problem: Problem, root: Attempt) -> Search {
  claim result.is_rerouted(problem.road)

  var dives = Dives()
  if attempts.stripped_first(problem, root) is some(stripped) {
    dives.begin_again(root)
    return Search { dives, progress: first_drafts(problem, root, stripped) }
  }

  progress: Progress = match dives.first(problem, root) {
    :plan(best) => :plan(best, none)
    :given_up(dead_end) => first_drafts(problem, root, dead_end)
  }

  Search { dives, progress }
}

// Begins the drafts from a plan or a dead end.
fn first_drafts(problem: Problem, root: Attempt, take start: Attempt) -> Progress {
  moves = start.moves(problem)
  is_plan = start.solution.shortfall() == 0
  _ = take start  // It has a cost for each source and sink, which takes much memory on a long road.

  var drafts = Drafts.around(problem, moves)
  drafts.repair(problem, root)
  var progress: Progress = if is_plan {
    :plan(Candidate.stand_in(problem.road, moves), drafts)
  } else {
    :no_plan(drafts)
  }

  progress.revise(problem, root, first_revisions)
  progress
}

// Makes one more dive, and then gives the drafts their turn.
pub fn Search.go_on(edit self, problem: Problem, root: Attempt) {
  // Going on never loses a plan, or changes it for a dearer one.
  claim if old @progress is :plan(earlier, _) {
    @progress is :plan(best, _) and best.cost <= earlier.cost
  }

  claim if (old self).is_rerouted(problem.road) { @is_rerouted(problem.road) }

  before = @tries()
  if @dives.next(problem, root, @progress.best()) is :plan(found)
      and (@progress is not :plan(best, _) or found.replaces(best)) {
    @progress = :plan(found, none)
  }

  // A revision takes as long as several tries.
  tries_per_revision = if @progress is :no_plan(_) { 4 } else { 20 }
  count = @tries() / tries_per_revision - before / tries_per_revision
  if count > 0 and @least_open_cost() is not none { @progress.revise(problem, root, count) }
}

// Whether its plan, if it has one, has no needless pile.
pub spec fn Search.is_rerouted(self, road: Project) -> Bool {
  @progress is not :plan(best, _) or piles_are_needed(road, best.moves, best.days)
}

pub fn Search.tries(self) -> Int { @dives.tries }

// The least that a plan which hasn't been found could cost, or none if the search is over.
pub fn Search.least_open_cost(self) -> i128? { @dives.least_open_cost(@progress.best()) }

fn Progress.best(self) -> read Candidate? {
  if self is :plan(best, _) { best } else { none }
}

fn Progress.revise(edit self, problem: Problem, root: Attempt, count: Int) {
  match edit self {
    :no_plan(drafts) => if next_plan(edit drafts, problem, root, count) is some(found) {
      self = :plan(found, drafts)
    }
    :plan(best, begun) => {
      var drafts = begun.take() else Drafts.around(problem, best.moves)
      if next_plan(edit drafts, problem, root, count) is some(found) and found.replaces(best) {
        best = found
      }

      begun = drafts
    }
  }
}

// Revises the drafts, and returns their best plan if it's new.
fn next_plan(edit drafts: Drafts, problem: Problem, root: Attempt, count: Int) -> Candidate? {
  for _ in 0..count { drafts.revise(problem, root) }
  Candidate.stand_in(problem.road, try drafts.take_plan(problem))
}
