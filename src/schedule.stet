// Says whether some moves can be put in order, and if so, on which day each can first be made.
import graph { Graph }
import time { Date }
import ./project { Project, SiteId }
import ./routes { Route }

// Soil on its way from a cut or a pit to a layer or a dump. `placed` is its compacted volume.
pub data Move { source: SiteId, sink: SiteId, placed: Int, route: Route }

// A move's first days: when the cuts that its source is after are dug out, and when it's delivered.
pub data Days { cleared: Date, delivered: Date } where cleared <= delivered

// Why some moves can't all be made. In a list of sites, each is finished only after the next.
pub type Conflict =
  // A haul that waits for the first site is due by `deadline`, but the last site has a later haul.
  | late(chain: List<SiteId>, deadline: Date)
  // And the last only after the first.
  | circle(List<SiteId>)

// Gives each move the first days that its route and its waits allow.
pub fn first_days(road: Project, moves: [Move]) -> List<Days> fails Conflict {
  waits = wait_graph(road, moves)
  in_order = waits.reverse_toposort() catch cycle {
    // A short circle takes fewer choices to break.
    paths = cycle.nodes.filter_map(node => waits.shortest_path(node, other => other == node))
    shortest = paths.min_by(path => path.size) else panic("a cycle leads back to each of its nodes")
    fail Conflict.circle(shortest[1..].map(node => SiteId.at(road.sites, node)))
  }

  // The first day on which each site can be finished, and then begun.
  var finishes = own_finishes(road, moves)
  var starts = List.filled(road.sites.size, road.start)
  for node in in_order {
    for awaited in waits.successors(node) {
      finishes[node] = max(finishes[node], finishes[awaited])
    }

    road.each_prerequisite(
      SiteId.at(road.sites, node),
      site => starts[node] = max(starts[node], finishes[Int(site)]),
    )
  }

  if missed_deadline(moves, starts) is some((site, deadline)) {
    fail Conflict.late(late_chain(road, waits, finishes, site, deadline), deadline)
  }

  moves.map(move => {
    cleared = starts[Int(move.source)]
    Days {
      cleared,
      delivered: max(move.route.delivery.window.first, max(cleared, starts[Int(move.sink)])),
    }
  })
}

// The first day on which each site could be finished, if it waited for no other.
pub fn own_finishes(road: Project, moves: [Move]) -> List<Date> {
  var finishes = List.filled(road.sites.size, road.start)
  for Move { source, sink, route, .. } in moves {
    finishes[Int(source)] = max(finishes[Int(source)], route.first_leg().window.first)
    finishes[Int(sink)] = max(finishes[Int(sink)], route.delivery.window.first)
  }

  finishes
}

// Has an edge from each site to each that it can only be finished after. A haul is work at both of
// its ends, so each end waits for what the other does. But a pile lets a cut be dug out early.
pub fn wait_graph(road: Project, moves: [Move]) -> Graph {
  var edges = List<(Int, Int)>()
  for id: SiteId, _ in road.sites {
    road.each_prerequisite(id, site => edges.push((Int(id), Int(site))))
  }

  for Move { source, sink, route, .. } in moves {
    road.each_prerequisite(source, site => edges.push((Int(sink), Int(site))))
    if route.detour is none {
      road.each_prerequisite(sink, site => edges.push((Int(source), Int(site))))
    }
  }

  Graph.from_edges(road.sites.size, edges) else panic("every edge joins two sites")
}

// The first site that can't be begun in time for one of its hauls, and when that haul is due.
fn missed_deadline(moves: [Move], starts: [Date]) -> (SiteId, Date)? {
  var first: (SiteId, Date)? = none
  for Move { source, sink, route, .. } in moves {
    arrive_by = route.delivery.window.last
    dig_by = min(route.first_leg().window.last, arrive_by)
    for (site, deadline) in [(source, dig_by), (sink, arrive_by)] {
      if deadline < starts[Int(site)] and (first.map(other => site < other.0) else true) {
        first = (site, deadline)
      }
    }
  }

  first
}

// Follows a site's waits through sites that are finished after a deadline, as far as they go.
fn late_chain(
  road: Project,
  waits: Graph,
  finishes: [Date],
  site: SiteId,
  deadline: Date,
) -> List<SiteId> {
  var chain = List<SiteId>(), next: SiteId? = none
  road.each_prerequisite(site, earlier => if finishes[Int(earlier)] > deadline { next = earlier })
  while next is some(late) {
    chain.push(late)
    next = waits.successors(Int(late))
      .first_where(node => finishes[node] > deadline)
      .map(node => SiteId.at(road.sites, node))
  }

  chain
}
