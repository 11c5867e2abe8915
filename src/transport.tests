import graph
import random

fn required(amount: Size) -> Party { Party { amount, is_required: true } }

test "a source gives up its nearest sink if that's cheaper for all" {
  costs = [[1, 2], [2, 9]]
  var transport = Transport(
    [required(5), required(5)],
    [required(5), required(5)],
    (source, sink) => costs[source][sink],
  )
  expect transport.solve() == Solution {
    shipments: [
      Shipment { source: 0, sink: 1, amount: 5 },
      Shipment { source: 1, sink: 0, amount: 5 },
    ],
    cost: 20,
  }
}

test "the dearest route is better than a shortfall, and no route is a shortfall at both ends" {
  var transport = Transport([required(5)], [required(3)], (_, _) => max_cost)
  expect transport.solve().unsent == [Shortfall { party: 0, amount: 2 }]
  transport.set_cost(0, 0, none)
  expect transport.solve() == Solution {
    unsent: [Shortfall { party: 0, amount: 5 }],
    unmet: [Shortfall { party: 0, amount: 3 }],
  }
}

// The best that can be done, by the library's solver, with a price on each unit of shortfall.
fn reference_score(sources: [Party], sinks: [Party], costs: [List<Cost?>]) -> i128 {
  // Everything flows from `start` to `end`, and the last edge carries what isn't shipped. An edge
  // to a required party is cheaper by the price of its shortfall.
  start = sources.size + sinks.size
  end = start + 1
  total = sources.sum(source => source.amount)
  var edges = List<(Int, Int, Int, Int)>()  // from, to, capacity and cost
  for source, party in sources {
    edges.push((start, source, party.amount, if party.is_required { 0 } else { shortfall_price }))
  }

  for sink, party in sinks {
    node = sources.size + sink
    edges.push((node, end, party.amount, if party.is_required { 0 } else { shortfall_price }))
    for source, cost in costs[sink] {
      if cost is some(known) { edges.push((source, node, total, known)) }
    }
  }

  edges.push((start, end, total, 2 * shortfall_price))
  network = graph.Network.from_edges(end + 1, edges.map(edge => (edge.0, edge.1)))
    else panic("the nodes exist")
  edge_costs = edges.map(edge => u32(edge.3))
  flow = network.min_cost_flow(start, end, edges.map(edge => u32(edge.2)), edge_costs, total)
  needed = (sources + sinks).sum(party => if party.is_required { party.amount } else { 0 })
  flow.cost(edge_costs) + (needed - 2 * total) * shortfall_price
}

const shortfall_price = 100_000

fn expect_best(solution: Solution, sources: [Party], sinks: [Party], costs: [List<Cost?>]) {
  shortfall = (solution.unsent + solution.unmet).sum(each => each.amount)
  expect solution.cost + shortfall * shortfall_price == reference_score(sources, sinks, costs)
  expect solution.shipments.all(
    each => each.amount > 0 and costs[each.sink][each.source] is not none
  )
  for at, source in sources {
    moved = solution.shipments.sum(each => if each.source == at { each.amount } else { 0 })
      + solution.unsent.sum(each => if each.party == at { each.amount } else { 0 })
    expect moved == source.amount or (moved < source.amount and not source.is_required)
  }

  for at, sink in sinks {
    moved = solution.shipments.sum(each => if each.sink == at { each.amount } else { 0 })
      + solution.unmet.sum(each => if each.party == at { each.amount } else { 0 })
    expect moved == sink.amount or (moved < sink.amount and not sink.is_required)
  }
}

fn random_parties(edit rng: random.Rng) -> List<Party> {
  List.filled_by(rng.below(9), _ => Party { amount: rng.below(30), is_required: rng.chance(0.7) })
}

fn random_cost(edit rng: random.Rng, least: Cost?) -> Cost? {
  if rng.chance(0.2) { none } else { (try least) + rng.below(2) * rng.below(40) }
}

test "agrees with the library's solver, at first and after each rise in costs" (seed: u64) {
  var rng = random.new(seed)
  sources = random_parties(edit rng)
  sinks = random_parties(edit rng)
  var costs = random_costs(edit rng, sources, sinks)
  var transport = Transport(sources, sinks, (source, sink) => costs[sink][source])
  expect_best(transport.solve(), sources, sinks, costs)

  for sink in 0..sinks.size {
    for edit cost in costs[sink] { cost = random_cost(edit rng, cost) }
    for source, cost in costs[sink] { transport.set_cost(source, sink, cost) }
    expect_best(transport.solve(), sources, sinks, costs)
  }
}

fn random_costs(edit rng: random.Rng, sources: [Party], sinks: [Party]) -> List<List<Cost?>> {
  sinks.map(_ => sources.map(_ => random_cost(edit rng, rng.below(9))))
}

test "agrees with the library's solver after costs fall too" (seed: u64) {
  var rng = random.new(seed)
  sources = random_parties(edit rng)
  sinks = random_parties(edit rng)
  var costs = random_costs(edit rng, sources, sinks)
  var transport = Transport(sources, sinks, (source, sink) => costs[sink][source])
  for _ in 0..5 {
    for sink, column in random_costs(edit rng, sources, sinks) {
      for source, cost in column {
        if rng.chance(0.7) { continue }
        costs[sink][source] = cost
        transport.set_cost(source, sink, cost)
      }
    }

    expect_best(transport.solve(), sources, sinks, costs)
  }
}

test "only the routes that are wanted can help" (seed: u64) {
  var rng = random.new(seed)
  sources = random_parties(edit rng)
  sinks = random_parties(edit rng)
  costs = random_costs(edit rng, sources, sinks)
  cheaper = Transport(sources, sinks, (source, sink) => costs[sink][source])
  var transport = Transport(sources, sinks, (source, sink) => if rng.chance(0.5) {
    none
  } else {
    costs[sink][source]
  })

  before = transport.solve()
  aim = each(Aim.all)
  wanted = transport.wanted_routes(cheaper, aim)
  for sink, column in costs {
    for source, cost in column {
      if wanted.has((source, sink)) {
        expect cost is not none and not transport.has_route(source, sink)
      } else {
        transport.set_cost(source, sink, cost)
      }
    }
  }

  after = transport.solve()
  expect (after.unsent + after.unmet).sum(each => each.amount)
    == (before.unsent + before.unmet).sum(each => each.amount)
  if aim is :less_cost { expect after.cost == before.cost }
}
