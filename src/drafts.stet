// Finds good plans where dives don't, though it can't tell when there's none better.
//
// A draft is the transportation problem's answer under a timetable. So it has no clash, and is a
// plan for all the soil but its shortfall. Each revision changes the timetable to let in one route
// that the draft could use, and solves the problem again.
import random { Rng }
import ./attempts { Attempt }
import ./problem { Problem }
import ./project { max_volume }
import ./schedule { Move }
import ./timetable { Timetable }
import ./transport { Aim, Solution, Transport }

type Draft { timetable: Timetable, transport: Transport, solution: Solution }

pub type Drafts {
  current: Draft,
  best: Draft,
  is_best_new: Bool = true,
  idle: Size = 0,  // the revisions since the least shortfall yet
  rng: Rng,
}

// Without a gain in this many revisions, a shortfall is likely to stay.
const patience = 200

// The seed is fixed, so that a file has just one plan.
pub fn Drafts.around(problem: Problem, moves: [Move]) -> Drafts {
  var rng = random.new(1)
  timetable = Timetable.around(problem.road, moves, edit rng)
  var transport = problem.transport(timetable)
  solution = transport.solve()
  draft = Draft { timetable, transport, solution }
  Drafts { current: draft, best: draft, rng }
}

fn Drafts.is_short(self) -> Bool { @best.solution.shortfall() > 0 }

// The best draft's moves, if it's a plan and hasn't been taken before.
pub fn Drafts.take_plan(edit self, problem: Problem) -> List<Move>? {
  if @is_short() or not @is_best_new { return none }
  @is_best_new = false
  @best.moves(problem)
}

// They're a plan for all the soil but their shortfall. That isn't so of a dive's dead end, which
// hides clashes behind its shortfall.
pub fn Drafts.best_moves(self, problem: Problem) -> List<Move> { @best.moves(problem) }

fn Draft.moves(self, problem: Problem) -> List<Move> { problem.moves(@solution, @timetable) }

// Revises until there's a plan, or its patience runs out.
pub fn Drafts.repair(edit self, problem: Problem, root: Attempt) {
  while @is_short() and @idle < patience { @revise(problem, root) }
}

pub fn Drafts.revise(edit self, problem: Problem, root: Attempt) {
  @idle += 1
  wish = @wish(problem, root) else return

  // Keeping the other moves does less harm, but some wishes can only be met by giving them up.
  kept = if @rng.chance(0.5) { @current.moves(problem) } else { List<Move>() }
  timetable = @current.timetable.with_room_for(problem.road, wish, kept, edit @rng)
  var transport = @current.transport
  problem.retime(edit transport, @current.timetable, timetable, loosest: root.transport)
  solution = transport.solve()
  if not @accepts(solution, wish) { return }

  @current = Draft { timetable, transport, solution }
  if @current.solution.shortfall() < @best.solution.shortfall() { @idle = 0 }
  if @current.solution.rank() < @best.solution.rank() {
    @best = @current
    @is_best_new = true
  }
}

// Any move that might lessen the current draft's shortfall or, if it has none, its cost.
fn Drafts.wish(edit self, problem: Problem, root: Attempt) -> Move? {
  aim: Aim = if @is_short() { :less_shortfall } else { :less_cost }
  (source, sink) = try @rng.choice(@current.transport.wanted_routes(root.transport, aim))
  (from, to) = (problem.sources[source], problem.sinks[sink])
  room = [from, to].map(id => problem.road.capacity(problem.road.sites[id]) else max_volume)
  Move {
    source: from,
    sink: to,
    placed: min(room[0], room[1]),
    route: problem.route(source, sink, root.terms) else panic("only a route is wanted"),
  }
}

// The way to a plan may lead through worse drafts. So the longer there's no gain, the more of the
// wish's volume may go short, until patience runs out and that begins again. The 30 was tuned on
// tight roads.
fn Drafts.accepts(self, solution: Solution, wish: Move) -> Bool {
  if not @is_short() { return solution.rank() <= @current.solution.rank() }

  leeway = wish.placed * (@idle % patience) / 30
  solution.shortfall() <= max(@current.solution.shortfall(), @best.solution.shortfall() + leeway)
}
