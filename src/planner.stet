// Finds the cheapest plan.
//
// If layers could be filled in any order, this would be a transportation problem in compacted cubic
// meters. So that's solved first. If its answer has soil that must reach a layer before the one
// below is complete, then either the lower layers must finish sooner or the upper ones must start
// later. A branch-and-bound search tries both.
//
// A clash that can't be settled either way is a dead end. Few of the choices that led to it are to
// blame, and going back over all of them would take time that doubles with each. So until it has a
// plan, the search begins again after each new dead end, and settles those clashes first.
import time { Date }
import ./project { Project, Site, SiteId, Window, always, compacted, product_scale }
import ./routes { Allowed, Route }
import ./rules { Plan }
import ./schedule { Clash, Move }
import ./transport { Cost, Party, Solution, Transport }

// If the search ran out of tries, another plan might cost up to `possible_saving` less, at a rate's
// scale. It's 0 if this plan is the cheapest.
pub data Outcome { plan: Plan, possible_saving: i128 }

// A cut's soil that has nowhere to go, or a layer's volume that nothing fills, in compacted m³.
pub data Gap { site: SiteId, volume: Int }

pub type Obstacle = soil | layer_order | out_of_tries

// `gaps` are those of the attempt that came nearest.
pub data NoPlan { obstacle: Obstacle, gaps: List<Gap> }

// The sites in the order of the transportation problem's sources and sinks.
type Problem { road: read Project, sources: List<SiteId>, sinks: List<SiteId>, yards: List<SiteId> }

// A choice that the search has made about a layer and a day.
type Choice = finish_below(Clash) | start_after(Clash)

// The transportation problem under some choices, and its answer. No plan that keeps those choices
// costs less.
type Attempt {
  choices: List<Choice>,
  allowed: List<Window>,  // the days on which each sink may get soil
  transport: Transport,
  solution: Solution,
}

// An attempt that's been put aside. It's solved again when its turn comes, which saves memory.
data Branch { choices: List<Choice>, cost: i128 }

type Search {
  branches: Heap<Branch>,
  best: Attempt? = none,
  nearest_miss: Solution? = none,
  dead_ends: List<Clash> = [],
  tries: Int = 0,
}

// A try takes time in about the square of the number of sites. So between its two limits, this
// gives every road's search about as long. It doesn't go by the clock, so a file has just one plan.
pub fn default_tries(site_count: Size) -> Size {
  sites = site_count.clamp(100, 1000)
  max(100_000 * 100 * 100 / (sites * sites), 2000)
}

// Each try solves the transportation problem once more. A line of search that has begun is followed
// to its end, so there may be more than `max_tries`.
pub fn plan(road: Project, max_tries: Size) -> Outcome fails NoPlan {
  claim if succeeds { result.plan.road == road }

  // Soil only goes through a pile if, on the day that it's delivered, going direct would cost more.
  claim before schedule.hauls(_, moves, days) { piles_are_needed(road, moves, days) }

  problem = Problem.of(road)
  root = problem.first_attempt()
  if shortfall(root.solution) > 0 { fail problem.no_plan(:soil, root.solution) }

  var search = Search { branches: Heap() }
  search.dive(problem, root)
  while search.tries < max_tries and search.least_open_cost() is not none {
    branch = search.branches.pop(is_cheaper) else panic("a branch is open")
    search.tries += 1
    search.dive(problem, problem.narrowed(root, branch.choices))
  }

  open_cost = search.least_open_cost()
  best = search.best else {
    miss = search.nearest_miss else panic("a dive ends in a plan or a miss")
    fail problem.no_plan(if open_cost is none { :layer_order } else { :out_of_tries }, miss)
  }

  (moves, days) = rerouted(road, problem.moves(best))
  checked = Plan.checked(road, schedule.hauls(road, moves, days)) catch rule {
    panic("the planner broke the rule {rule.name}")
  }

  cost = moves.sum(move => i128(compacted_rate(road, move.source, move.route)) * move.placed)
  Outcome { plan: checked, possible_saving: cost - (open_cost else cost) }
}

// A choice about one clash may rule out a route that later choices make possible again. So this
// gives each move the cheapest route for its day, until that brings no more days forward. It ends
// because a route is only ever changed for one that `routes.cheapest` prefers.
fn rerouted(road: Project, found: [Move]) -> (List<Move>, List<Date>) {
  claim piles_are_needed(road, result.0, result.1)

  yards = routes.yards(road)
  var moves = copy found
  loop {
    days = schedule.delivery_days(road, moves) catch _ { panic("the moves had no clash") }
    cheapest = List.filled_by(moves.size, at => cheapest_on(road, yards, moves[at], days[at]))
    if cheapest == moves { return (moves, days) }
    moves = cheapest
  }
}

fn cheapest_on(road: Project, yards: [SiteId], move: Move, day: Date) -> Move {
  source = road.sites[move.source]
  sink = road.sites[move.sink]
  route = routes.cheapest(road, yards, source, sink, Allowed {
    delivery: Window { first: day, last: day },
  }) else panic("the move's own route delivers on its day")

  Move { ..move, route }
}

spec fn piles_are_needed(road: Project, moves: [Move], days: [Date]) -> Bool {
  every at, move in moves {
    road.sites.get(Int(move.source)) is some(source)
      and road.sites.get(Int(move.sink)) is some(sink)
      and days.get(at) is some(day)
      and routes.has_no_needless_pile(road, source, sink, move.route, day)
  }
}

// Settles one clash after another, each in the better way, and puts the other way aside.
fn Search.dive(edit self, problem: Problem, start: Attempt) {
  var attempt = start
  while @is_promising(attempt.solution) {
    found = problem.clash(attempt) else {
      @best = attempt
      return
    }

    clash = @unsettled_dead_end(attempt) else found
    var better = problem.narrowed(attempt, [:finish_below(clash)])
    var worse = problem.narrowed(attempt, [:start_after(clash)])
    @tries += 2
    if rank(worse.solution) < rank(better.solution) { swap(edit better, edit worse) }
    if @is_promising(worse.solution) {
      @branches.push(Branch { choices: worse.choices, cost: worse.solution.cost }, is_cheaper)
    }

    if shortfall(better.solution) > 0 { @note_dead_end(clash, better.solution) }
    attempt = better
  }
}

// The latest dead end that an attempt has made no choice about, while there's no plan.
fn Search.unsettled_dead_end(self, attempt: Attempt) -> Clash? {
  if @best is not none { return none }
  @dead_ends.last_where(clash => not attempt.choices.any(choice => choice.clash() == clash))
}

fn Search.note_dead_end(edit self, clash: Clash, miss: Solution) {
  if @best is not none { return }
  if @nearest_miss.map(nearest => rank(miss) < rank(nearest)) else true { @nearest_miss = miss }

  // With no branch left the search is over. Otherwise one with no choices stands for them all.
  if @branches.is_empty() or @dead_ends.has(clash) { return }
  @dead_ends.push(clash)
  @branches = Heap()
  @branches.push(Branch { choices: [], cost: 0 }, is_cheaper)
}

fn Search.is_promising(self, solution: Solution) -> Bool {
  shortfall(solution) == 0 and @would_improve(solution.cost)
}

fn Search.would_improve(self, cost: i128) -> Bool {
  @best.map(best => cost < best.solution.cost) else true
}

// The least that a plan in an untried branch could cost, or none if none could be an improvement.
fn Search.least_open_cost(self) -> i128? {
  cost = (try @branches.peek()).cost
  if @would_improve(cost) { cost } else { none }
}

fn is_cheaper(a: Branch, b: Branch) -> Bool { a.cost < b.cost }

fn shortfall(solution: Solution) -> Int {
  solution.unsent.sum(each => each.amount) + solution.unmet.sum(each => each.amount)
}

fn rank(solution: Solution) -> (Int, i128) { (shortfall(solution), solution.cost) }

fn Problem.of(road: Project) -> Problem {
  var problem = Problem { road, sources: [], sinks: [], yards: routes.yards(road) }
  for id: SiteId, site in road.sites {
    match site.role {
      :cut(_) | :pit(_) => problem.sources.push(id)
      :layer(_) | :dump(_) => problem.sinks.push(id)
      :yard(_) => {}
    }
  }

  problem
}

// A pit or a dump with no limit gets one that the whole road couldn't use up.
fn party(road: Project, site: Site, unlimited: Size) -> Party {
  amount = match site.role {
    :cut(cut) => compacted(cut.volume, road.soils[cut.soil].factor)
    :layer(layer) => layer.volume
    :pit(pit) => {
      factor = road.soils[pit.soil].factor
      pit.limit.map(limit => limit.units * factor.units / product_scale) else unlimited
    }
    :dump(dump) => dump.limit else unlimited
    :yard(_) => 0
  }

  Party { amount, is_required: site.role is :cut(_) | :layer(_) }
}

fn Problem.first_attempt(self) -> Attempt {
  unlimited = @road.sites.sum(site => party(@road, site, 0).amount)
  var transport = Transport(
    @sources.map(id => party(@road, @road.sites[id], unlimited)),
    @sinks.map(id => party(@road, @road.sites[id], unlimited)),
    (source, sink) => @cost(source, sink, always),
  )
  solution = transport.solve()
  Attempt { choices: [], allowed: List.filled(@sinks.size, always), transport, solution }
}

fn Problem.narrowed(self, parent: Attempt, choices: [Choice]) -> Attempt {
  var attempt = copy parent
  attempt.choices.extend(choices)
  for sink, id in @sinks {
    var allowed = parent.allowed[sink]
    for choice in choices { allowed = choice.narrow(@road, id, allowed) }
    if allowed == parent.allowed[sink] { continue }

    attempt.allowed[sink] = allowed
    attempt.transport.raise_costs(sink, source => @cost(source, sink, allowed))
  }

  attempt.solution = attempt.transport.solve()
  attempt
}

fn Choice.clash(self) -> Clash {
  match self {
    :finish_below(each) | :start_after(each) => each
  }
}

// Every plan keeps one of a clash's two choices, and each rules out a route that clashed.
fn Choice.narrow(self, road: Project, sink: SiteId, allowed: Window) -> Window {
  clash = @clash()
  :layer(pivot) = road.sites[clash.layer].role else panic("only a layer has a clash")
  :layer(layer) = road.sites[sink].role else return allowed
  if layer.fill != pivot.fill { return allowed }

  is_below = layer.level < pivot.level
  match self {
    :finish_below(_) if is_below => Window { ..allowed, last: min(allowed.last, clash.deadline) }
    :start_after(_) if not is_below => {
      next_day = clash.deadline.plus_days(1) else panic("a lower layer has a later day")
      Window { ..allowed, first: max(allowed.first, next_day) }
    }
    else => allowed
  }
}

fn Problem.route(self, source: Size, sink: Size, allowed: Window) -> Route? {
  routes.cheapest(@road, @yards, @road.sites[@sources[source]], @road.sites[@sinks[sink]], Allowed {
    delivery: allowed,
  })
}

fn Problem.cost(self, source: Size, sink: Size, allowed: Window) -> Cost? {
  compacted_rate(@road, @sources[source], try @route(source, sink, allowed))
}

// The rate for each compacted cubic meter, where a route's is for each one dug.
fn compacted_rate(road: Project, source: SiteId, route: Route) -> Cost {
  factor = road.soils[routes.soil_of(road.sites[source])].factor
  route.rate.mul_div(1000, factor.units, :half_up) else panic("prices and distances are limited")
}

fn Problem.moves(self, attempt: Attempt) -> List<Move> {
  attempt.solution.shipments.map(shipment => Move {
    source: @sources[shipment.source],
    sink: @sinks[shipment.sink],
    placed: shipment.amount,
    route: @route(shipment.source, shipment.sink, attempt.allowed[shipment.sink])
      else panic("a shipment has a route"),
  })
}

fn Problem.clash(self, attempt: Attempt) -> Clash? {
  _ = schedule.delivery_days(@road, @moves(attempt)) catch clash { return clash }
  none
}

fn Problem.no_plan(self, obstacle: Obstacle, solution: Solution) -> NoPlan {
  unsent = solution.unsent.map(each => Gap { site: @sources[each.party], volume: each.amount })
  unmet = solution.unmet.map(each => Gap { site: @sinks[each.party], volume: each.amount })
  NoPlan { obstacle, gaps: (unsent + unmet).sorted_by(gap => Int(gap.site)) }
}
