// A branch-and-bound search, which in the end finds the cheapest plan or shows that there's none.
//
// A dive settles one clash after another, each in the better way, and puts the other way aside as a
// branch. The next dive begins at the cheapest branch.
//
// A clash that can't be settled either way is a dead end. Few of the choices that led to it are to
// blame, and going back over all of them would take time that doubles with each. So until there's a
// plan, the dives begin again after each new dead end, and settle those clashes first.
import ./attempts { Attempt }
import ./candidates { Candidate }
import ./problem { Problem }
import ./terms { Choice, Clash }
import ./transport { Solution }

// An attempt that's been put aside. It's solved again when its turn comes, which saves memory.
data Branch { choices: List<Choice>, cost: i128 }

pub type Dives {
  branches: Heap<Branch>,
  dead_ends: List<Clash> = [],
  pub readonly tries: Int = 0,  // how often they've solved the transportation problem
}

// A dive is given up at a dead end, or once it can't lead to a better plan than the best yet.
pub type Ending = plan(Candidate) | given_up(Attempt)

pub fn Dives.new() -> Dives { Dives { branches: Heap() } }

// Has the next dive begin at the root, whose branch covers every other.
pub fn Dives.begin_again(edit self, root: Attempt) {
  @branches = Heap()
  @put_aside(root)
}

// The least that a plan in an untried branch could cost, or none if none could improve on `best`.
pub fn Dives.least_open_cost(self, best: read Candidate?) -> i128? {
  cost = (try @branches.peek()).cost
  if would_improve(cost, best) { cost } else { none }
}

pub fn Dives.first(edit self, problem: Problem, root: Attempt) -> Ending {
  @dive(problem, root, start: root, best: none)
}

pub fn Dives.next(edit self, problem: Problem, root: Attempt, best: read Candidate?) -> Ending {
  branch = @branches.pop(is_cheaper) else panic("a branch is open")
  @tries += 1
  @dive(problem, root, root.narrowed(problem, branch.choices), best)
}

fn Dives.dive(
  edit self,
  problem: Problem,
  root: Attempt,
  take start: Attempt,
  best: read Candidate?,
) -> Ending {
  var attempt = start
  while is_promising(attempt.solution, best) {
    own = attempt.clash(problem) else return :plan(Candidate.of_dive(problem, attempt))
    clash = if best is none { @unsettled_dead_end(attempt) else own } else { own }
    (better, worse) = attempt.both_ways(problem, clash)
    @tries += 2
    if is_promising(worse.solution, best) { @put_aside(worse) }
    if best is none and better.solution.shortfall() > 0 { @note_dead_end(root, clash) }
    attempt = better
  }

  :given_up(attempt)
}

fn Dives.put_aside(edit self, attempt: Attempt) {
  @branches.push(Branch { choices: attempt.choices, cost: attempt.solution.cost }, is_cheaper)
}

// The latest dead end that an attempt has made no choice about.
fn Dives.unsettled_dead_end(self, attempt: Attempt) -> Clash? {
  @dead_ends.last_where(clash => not attempt.has_settled(clash))
}

fn Dives.note_dead_end(edit self, root: Attempt, clash: Clash) {
  // With no branch left the search is over.
  if @branches.is_empty() or @dead_ends.has(clash) { return }
  @dead_ends.push(clash)
  @begin_again(root)
}

fn is_promising(solution: Solution, best: read Candidate?) -> Bool {
  solution.shortfall() == 0 and would_improve(solution.cost, best)
}

fn would_improve(cost: i128, best: read Candidate?) -> Bool {
  best is not some(plan) or plan.gives_way_to_dive_at(cost)
}

fn is_cheaper(a: Branch, b: Branch) -> Bool { a.cost < b.cost }
