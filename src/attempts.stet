// Solves the transportation problem under some choices, and finds the next clash to choose about.
//
// If an answer has a haul that's due before a site that it waits for is finished, then either that
// site must finish sooner or whatever waits for it must start later. If it has sites that wait for
// each other in a circle, then of two of them, either may finish first.
import ./problem { Problem }
import ./schedule { Move }
import ./terms { Choice, Clash, Terms }
import ./transport { Solution, Transport }

// No plan that keeps its choices costs less than its solution.
pub data Attempt { choices: List<Choice>, terms: Terms, transport: Transport, solution: Solution }

// The attempt that has made no choices.
pub fn Attempt.root(problem: Problem) -> Attempt { Attempt.under(problem, Terms.of(problem.road)) }

fn Attempt.under(problem: Problem, take terms: Terms) -> Attempt {
  var transport = problem.transport(terms)
  solution = transport.solve()
  Attempt { choices: [], terms, transport, solution }
}

pub fn Attempt.narrowed(self, problem: Problem, choices: [Choice]) -> Attempt {
  var terms = copy @terms
  for choice in choices { terms.narrow(problem.road, choice) }
  var transport = copy @transport
  problem.retime(edit transport, @terms, terms, loosest: @transport)
  solution = transport.solve()
  Attempt { choices: copy @choices + choices, terms, transport, solution }
}

pub fn Attempt.moves(self, problem: Problem) -> List<Move> { problem.moves(@solution, @terms) }

// Something that keeps it from being a plan, and that no choice has settled yet. If a whole
// conflict had been settled, one of its routes would have been ruled out.
pub fn Attempt.clash(self, problem: Problem) -> Clash? {
  _ = schedule.first_days(problem.road, @moves(problem)) catch conflict {
    open = match conflict {
      :late(chain, day) => {
        site = chain.first_where(id => day < @terms.days[Int(id)].last)
        site.map(id => Clash { site: id, deadline: :day(day) })
      }
      :circle(sites) => {
        links = List.filled_by(sites.size, at => Clash {
          site: sites[(at + 1) % sites.size],
          deadline: :finish_of(sites[at]),
        })

        links.first_where(link => not @has_settled(link))
      }
    }

    return open else panic("a conflict has a clash that isn't settled")
  }

  none
}

pub fn Attempt.has_settled(self, clash: Clash) -> Bool {
  match clash.deadline {
    :day(_) => @choices.any(choice => choice.clash() == clash)
    :finish_of(other) => @terms.order.is_finished_first(clash.site, other)
      or @terms.order.is_finished_first(other, clash.site)
  }
}

// Settles a clash in both ways, and returns the better way first.
pub fn Attempt.both_ways(self, problem: Problem, clash: Clash) -> (Attempt, Attempt) {
  better_first(@narrowed(problem, [:early(clash)]), @narrowed(problem, [:late(clash)]))
}

// The same better way, for a caller that has no use for the other. No choice improves an attempt,
// so if the early way does no harm, the late one needn't be solved.
fn Attempt.better_way(self, problem: Problem, clash: Clash) -> Attempt {
  early = @narrowed(problem, [:early(clash)])
  if early.solution.rank() <= @solution.rank() { return early }

  (better, _) = better_first(early, @narrowed(problem, [:late(clash)]))
  better
}

fn better_first(take early: Attempt, take late: Attempt) -> (Attempt, Attempt) {
  if late.solution.rank() < early.solution.rank() { (late, early) } else { (early, late) }
}

// A plan among those that strip the whole road first, which have far fewer clashes, or a dead end.
// It's none if the road has no need of that, or can't be stripped first.
//
// It settles clashes as a dive does, but puts no way aside. The dives from the root cover every
// plan, and these among them.
pub fn stripped_first(problem: Problem, root: Attempt) -> Attempt? {
  road = problem.road
  if not road.has_digging_order() or root.clash(problem) is none { return none }

  var attempt = Attempt.under(problem, root.terms.stripping_first(road))
  if attempt.solution.shortfall() > 0 { return none }

  while attempt.solution.shortfall() == 0 and attempt.clash(problem) is some(clash) {
    attempt = attempt.better_way(problem, clash)
  }

  attempt
}
