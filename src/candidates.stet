// The plans that the search finds, and which of two it keeps.
import ./attempts { Attempt }
import ./problem { Problem, compacted_rate }
import ./project { Project }
import ./rerouting { rerouted }
import ./schedule { Days, Move }

// A plan's moves, on their final routes, and what they cost.
//
// Equally cheap plans can differ in their rounding. The one to print is the first that a dive comes
// to at that cost, so that the drafts don't change it. Any other only stands in for that one.
pub data Candidate { moves: List<Move>, days: List<Days>, cost: i128, is_stand_in: Bool }

// Rerouting saves more on some plans than on others, so they're only compared after it.
pub fn Candidate.stand_in(road: Project, first_moves: [Move]) -> Candidate {
  (moves, days) = rerouted(road, first_moves)
  cost = moves.sum(move => i128(compacted_rate(road, move.source, move.route)) * move.placed)
  Candidate { moves, days, cost, is_stand_in: true }
}

// If rerouting makes it cheaper, the dive didn't come to it at that cost.
pub fn Candidate.of_dive(problem: Problem, end: Attempt) -> Candidate {
  var candidate = Candidate.stand_in(problem.road, end.moves(problem))
  candidate.is_stand_in = candidate.cost != end.solution.cost
  candidate
}

pub fn Candidate.replaces(self, best: Candidate) -> Bool {
  if @is_stand_in { @cost < best.cost } else { best.gives_way_to_dive_at(@cost) }
}

pub fn Candidate.gives_way_to_dive_at(self, cost: i128) -> Bool {
  cost < @cost or (cost == @cost and @is_stand_in)
}
