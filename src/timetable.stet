// Says when every site is finished. An Order leaves much open, so the moves that it allows may
// still clash. A timetable leaves nothing open, and any moves that it allows can be made together.
import graph { Graph }
import random { Rng }
import time { Date }
import ./project { Project, SiteId, Window, first_day, last_day }
import ./routes { Allowed, Timing }
import ./schedule { Move }

// A day, and a turn on that day.
data Time { day: Date, turn: Int }

Time is Ordered

// Turns are about this far apart, which leaves room to put others between them.
const spacing = 1 << 24

// A site's start is the finish of the last site that it waits for, and is before its own finish.
pub type Timetable { starts: List<Time>, finishes: List<Time> }

fn Timetable.of(road: Project, take finishes: List<Time>) -> Timetable {
  var starts = List.filled(road.sites.size, Time { day: first_day, turn: 0 })
  for id: SiteId, _ in road.sites {
    road.each_prerequisite(id, site => starts[Int(id)] = max(starts[Int(id)], finishes[Int(site)]))
  }

  Timetable { starts, finishes }
}

// It allows all of some moves if they have no conflict, and otherwise most of them. A site that
// nothing waits for stays open to the end.
pub fn Timetable.around(road: Project, moves: [Move], edit rng: Rng) -> Timetable {
  days = schedule.own_finishes(road, moves)
  var finishes =
    List.filled_by(road.sites.size, _ => Time { day: last_day, turn: rng.between(1, 64 * spacing) })

  for id: SiteId, _ in road.sites {
    road.each_prerequisite(id, site => finishes[Int(site)].day = days[Int(site)])
  }

  put_off(schedule.wait_graph(road, moves), edit finishes, spacing)

  // If the moves wait in a circle, that may have broken the project's own order.
  put_off(schedule.wait_graph(road, []), edit finishes, spacing)
  Timetable.of(road, finishes)
}

pub Timetable is Timing {
  fn allowed(self, source: SiteId, sink: SiteId) -> Allowed? {
    (from, to) = (Int(source), Int(sink))
    if @finishes[to] <= @starts[from] { return none }
    Allowed {
      digging: Window { first: @starts[from].day, last: @finishes[from].day },
      delivery: Window { first: @starts[to].day, last: @finishes[to].day },
      may_go_direct: @starts[to] < @finishes[from],
    }
  }

  fn differs_at(self, other: Timetable, site: SiteId) -> Bool {
    at = Int(site)
    @starts[at] != other.starts[at] or @finishes[at] != other.finishes[at]
  }
}

// Tries to have a source and a sink both open at a time that suits a route, by finishing some sites
// later and others sooner. The sites of the `kept` moves, which it allows, shift along with them.
pub fn Timetable.with_room_for(
  self,
  road: Project,
  move: Move,
  kept: [Move],
  edit rng: Rng,
) -> Timetable {
  (from, to) = (Int(move.source), Int(move.sink))
  step = rng.between(1, spacing)
  chosen = if rng.chance(0.5) {
    max(@starts[from], @starts[to]).plus(step)
  } else {
    min(@finishes[from], @finishes[to]).plus(-step)
  }

  ends = [
    (move.source, chosen.within(move.route.first_leg().window)),
    (move.sink, chosen.within(move.route.delivery.window)),
  ]
  waits = schedule.wait_graph(road, kept)
  var finishes = copy @finishes
  for (id, at) in ends { finishes[Int(id)] = max(finishes[Int(id)], at) }
  put_off(waits, edit finishes, step)
  for (id, at) in ends {
    road.each_prerequisite(id, site => {
      if finishes[Int(site)] >= at { finishes[Int(site)] = at.plus(-step) }
    })
  }

  bring_forward(waits, edit finishes, step)
  Timetable.of(road, finishes)
}

fn Time.plus(self, turns: Int) -> Time { Time { ..self, turn: @turn + turns } }

fn Time.within(self, window: Window) -> Time {
  Time { ..self, day: max(window.first, min(@day, window.last)) }
}

// Finishes each site after all that it waits for, by making it later.
fn put_off(waits: Graph, edit finishes: List<Time>, step: Int) {
  for site in awaited_first(waits) {
    for awaited in waits.successors(site) {
      if finishes[site] <= finishes[awaited] { finishes[site] = finishes[awaited].plus(step) }
    }
  }
}

// Does the same by making those sooner.
fn bring_forward(waits: Graph, edit finishes: List<Time>, step: Int) {
  for site in awaited_first(waits).reversed() {
    for awaited in waits.successors(site) {
      if finishes[site] <= finishes[awaited] { finishes[awaited] = finishes[site].plus(-step) }
    }
  }
}

fn awaited_first(waits: Graph) -> List<u32> {
  waits.postorder(List.filled_by(waits.node_count, node => node))
}
