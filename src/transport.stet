// Solves the transportation problem: how much each source should send to each sink, at least cost.
//
// It uses successive shortest paths, and keeps its potentials between calls. So after some costs
// have changed it only reroutes what they affect, which is what makes the planner's search cheap.
// The library's min_cost_flow would start again each time, and its costs are too narrow.

pub const max_cost = 1 << 60
pub type Cost = Int where 0 <= it <= max_cost

// A source or a sink. If it's required, all of its amount should be moved, and otherwise any part.
pub data Party { amount: Size, is_required: Bool }

pub data Shipment { source: Size, sink: Size, amount: Int }

// How much of a required party's amount couldn't be moved.
pub data Shortfall { party: Size, amount: Int }

// It has the least total shortfall that's possible, and then the least cost.
pub data Solution {
  shipments: List<Shipment> = [],
  unsent: List<Shortfall> = [],
  unmet: List<Shortfall> = [],
  cost: i128 = 0,
}

pub fn Solution.shortfall(self) -> Int {
  @unsent.sum(each => each.amount) + @unmet.sum(each => each.amount)
}

// Of two solutions, the better has the lower rank.
pub fn Solution.rank(self) -> (Int, i128) { (@shortfall(), @cost) }

// One slack source and one slack sink follow the real ones, and take up whatever isn't moved. That
// costs a required party the penalty, which is more than any path of real costs. A pair with no
// route costs more than two penalties, so it's never used.
const penalty: i128 = 1 << 90
const no_route: i128 = 3 * penalty

// No cost is below the sum of its two potentials, and the cost of each shipment equals that sum.
// That's what makes the shipments cheapest.
pub type Transport {
  costs: List<Frozen<List<i128>>>,  // by sink and then by source, and shared with copies
  shipments: List<List<Shipment>>,  // by source
  supply_left: List<Int>,
  demand_left: List<Int>,
  source_potentials: List<i128>,
  sink_potentials: List<i128>,
}

// `cost` is given a source and a sink, and returns none if there's no route between them.
pub fn Transport.new(sources: [Party], sinks: [Party], cost: fn(Int, Int) -> Cost?) -> Transport {
  var costs = List<Frozen<List<i128>>>()
  for sink, party in sinks {
    var column = List.filled_by(sources.size, source => widened(cost(source, sink)))
    column.push(slack_cost(party))
    costs.push(Frozen.of(column))
  }

  var slack_column = sources.map(slack_cost)
  slack_column.push(0)
  costs.push(Frozen.of(slack_column))

  supply: List<Int> = sources.map(source => source.amount)
  demand: List<Int> = sinks.map(sink => sink.amount)
  Transport {
    costs,
    shipments: List.filled(sources.size + 1, List<Shipment>()),
    supply_left: supply + [demand.sum()],
    demand_left: demand + [supply.sum()],
    source_potentials: List.filled(sources.size + 1, i128(0)),
    sink_potentials: List.filled(sinks.size + 1, i128(0)),
  }
}

fn widened(cost: Cost?) -> i128 {
  if cost is some(known) { i128(known) } else { no_route }
}

fn slack_cost(party: Party) -> i128 {
  if party.is_required { penalty } else { 0 }
}

pub fn Transport.has_route(self, source: Size, sink: Size) -> Bool {
  @costs[sink][source] != no_route
}

pub fn Transport.set_cost(edit self, source: Size, sink: Size, cost: Cost?) {
  new_cost = widened(cost)
  if new_cost == @costs[sink][source] { return }

  @costs[sink].edit_value(column => column[source] = new_cost)
  @ship(source, sink, -@shipped(source, sink))

  // The source's potential has to fall with a cost, which leaves all of its shipments too dear.
  saving = @source_potentials[source] + @sink_potentials[sink] - new_cost
  if saving > 0 {
    @source_potentials[source] -= saving
    for shipment in copy @shipments[source] { @ship(source, shipment.sink, -shipment.amount) }
  }
}

pub type Aim = less_shortfall | less_cost

// The pairs of a source and a sink that might help the last solution, if they had their costs in
// `cheaper`. No other pairs could, even all together.
pub fn Transport.wanted_routes(self, cheaper: Transport, aim: Aim) -> List<(Size, Size)> {
  least_saving: i128 = if aim is :less_shortfall { penalty / 2 } else { 0 }
  var wanted = List<(Size, Size)>()
  for sink, costs in cheaper.costs {
    worth = @sink_potentials[sink] - least_saving
    for source, cost in costs.value {
      if cost < worth + @source_potentials[source] { wanted.push((source, sink)) }
    }
  }

  wanted
}

pub fn Transport.solve(edit self) -> Solution {
  for sink in 0..@demand_left.size {
    while @demand_left[sink] > 0 { @ship_along(@shortest_path(sink)) }
  }

  slack_source = @supply_left.size - 1
  slack_sink = @demand_left.size - 1
  var solution = Solution {}
  for shipments in @shipments {
    for shipment in shipments {
      Shipment { source, sink, amount } = shipment
      cost = @costs[sink][source]
      if source != slack_source and sink != slack_sink {
        solution.shipments.push(shipment)
        solution.cost += cost * amount
      } else if cost == penalty and sink == slack_sink {
        solution.unsent.push(Shortfall { party: source, amount })
      } else if cost == penalty {
        solution.unmet.push(Shortfall { party: sink, amount })
      }
    }
  }

  solution
}

fn Transport.shipped(self, source: Size, sink: Size) -> Int {
  @shipments[source].first_where(shipment => shipment.sink == sink)?.amount else 0
}

// Adds to a shipment, or takes from it if the amount is negative.
fn Transport.ship(edit self, source: Size, sink: Size, amount: Int) {
  @supply_left[source] -= amount
  @demand_left[sink] -= amount
  edit shipments = @shipments[source]
  if edit shipments.first_where(shipment => shipment.sink == sink) is some(shipment) {
    shipment.amount += amount
  } else {
    shipments.push(Shipment { source, sink, amount })
  }

  shipments.retain(shipment => shipment.amount != 0)
}

// A path begins at a source with supply left. Each source on it sends more to its link's sink, and
// the next source then sends that sink less. The last sink is the one with demand left.
data Link { source: Size, sink: Size }

// A sink that the search has come to, from a source that ships to it. The first has no source.
data Visit { sink: Size, source: Size?, distance: i128 }

// Dijkstra's search, from a sink back to the nearest source that has supply left. It moves the
// potentials so that the path is free to use.
fn Transport.shortest_path(edit self, start: Size) -> List<Link> {
  source_count = @supply_left.size
  var distances = List.filled(source_count, i128.max_value())
  var reached_by = List.filled(source_count, 0)  // an index into visits
  var is_settled = List.filled(source_count, false)
  var is_visited = List.filled(@demand_left.size, false)
  var visits: List<Visit> = [Visit { sink: start, source: none, distance: 0 }]
  var scanned = 0, nearest = 0
  is_visited[start] = true

  loop {
    for at in scanned..visits.size {
      costs = @costs[visits[at].sink]
      base = visits[at].distance - @sink_potentials[visits[at].sink]
      for source, cost in costs.value {
        if cost == no_route { continue }
        distance = base + cost - @source_potentials[source]
        if distance < distances[source] {
          distances[source] = distance
          reached_by[source] = at
        }
      }
    }

    scanned = visits.size
    nearest = nearest_unsettled(distances, is_settled, floor: visits[scanned - 1].distance)
    if @supply_left[nearest] > 0 { break }

    is_settled[nearest] = true
    for shipment in @shipments[nearest] {
      if is_visited[shipment.sink] { continue }
      is_visited[shipment.sink] = true
      visits.push(Visit { sink: shipment.sink, source: nearest, distance: distances[nearest] })
    }
  }

  length = distances[nearest]
  for visit in visits { @sink_potentials[visit.sink] += length - visit.distance }
  for source, distance in distances {
    if is_settled[source] { @source_potentials[source] -= length - distance }
  }

  var path = List<Link>(), next: Size? = nearest
  while next is some(source) {
    visit = visits[reached_by[source]]
    path.push(Link { source, sink: visit.sink })
    next = visit.source
  }

  path
}

// None is nearer than `floor`, and many are just that far.
fn nearest_unsettled(distances: [i128], is_settled: [Bool], floor: i128) -> Size {
  var nearest: Size? = none, least = i128.max_value()
  for source, distance in distances {
    if distance < least and not is_settled[source] {
      if distance == floor { return source }
      nearest = source
      least = distance
    }
  }

  nearest else panic("supply equals demand, so some source has supply left")
}

fn Transport.ship_along(edit self, path: [Link]) {
  var amount = min(@supply_left[path[0].source], @demand_left[path[path.size - 1].sink])
  for at in 1..path.size {
    amount = min(amount, @shipped(path[at].source, path[at - 1].sink))
  }

  for at, link in path {
    @ship(link.source, link.sink, amount)
    if at > 0 { @ship(link.source, path[at - 1].sink, -amount) }
  }
}
