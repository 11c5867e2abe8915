// Turns moves, which say what goes where, into a haul list with days, an order and dug volumes.
import time { Date }
import ./project { Dug, Factor, Project, SiteId, last_day, product_scale }
import ./routes { Leg, Route }
import ./rules { Haul }

// Soil on its way from a cut or a pit to a layer or a dump. `placed` is its compacted volume.
pub data Move { source: SiteId, sink: SiteId, placed: Int, route: Route }

// Soil for this layer has to arrive by `deadline`, but the layers below aren't complete by then.
pub data Clash { layer: SiteId, deadline: Date }

// Gives each move the first day that its route and the layers below it allow.
pub fn delivery_days(road: Project, moves: [Move]) -> List<Date> fails Clash {
  var days = moves.map(move => move.route.delivery.window.first)
  var complete_on = Map<Int, Date>()  // for each fill, the day of its latest delivery so far
  by_sink = List.filled_by(moves.size, at => at).sorted_by(at => Int(moves[at].sink))
  for deliveries in by_sink.chunks_by(at => Int(moves[at].sink)) {
    sink = moves[deliveries[0]].sink
    :layer(layer) = road.sites[sink].role else continue
    edit latest = complete_on.get_or_insert(layer.fill, road.start)
    floor = copy latest
    for at in deliveries {
      deadline = moves[at].route.delivery.window.last
      if deadline < floor { fail Clash { layer: sink, deadline } }
      days[at] = max(days[at], floor)
      latest = max(latest, days[at])
    }
  }

  days
}

// Each cut's moves have to add up to its compacted volume.
pub fn hauls(road: Project, moves: [Move], days: [Date]) -> List<Haul> {
  var list = List<Haul>()
  var to_yards = Map<(SiteId, SiteId), Leg>()  // by source and yard
  by_source = List.filled_by(moves.size, at => at).sorted_by(at => Int(moves[at].source))
  for group in by_source.chunks_by(at => Int(moves[at].source)) {
    source = moves[group[0]].source
    soil = routes.soil_of(road.sites[source])
    factor = road.soils[soil].factor
    volumes = group.map(at => moves[at].placed)
    total: Dug = if road.sites[source].role is :cut(cut) {
      cut.volume
    } else {
      dug_for(volumes.sum(), factor)
    }

    for position, dug in share_out(total, volumes, factor) {
      Move { sink, placed, route, .. } = moves[group[position]]
      list.push(Haul {
        source,
        from: route.detour?.yard else source,
        to: sink,
        soil,
        machine: route.delivery.machine,
        day: days[group[position]],
        due: route.delivery.window.last,
        dug,
        placed,
      })

      if route.detour is some(detour) { to_yards[(source, detour.yard)] = detour.leg }
    }
  }

  list.sort_by(haul => (haul.day, place_in_order(road, haul)))
  pass_deadlines_back(road, edit list)
  list.append(hauls_to_piles(list, to_yards))

  // No haul is due after one that depends on it, so putting urgent ones first keeps those in order.
  list.sort_by(haul => (haul.day, haul.due, place_in_order(road, haul)))
  list
}

// The hauls that bring soil to the yards for these deliveries. Soil that goes from one source to
// one yard, and is due there on the same date, is a single haul.
fn hauls_to_piles(deliveries: [Haul], to_yards: Map<(SiteId, SiteId), Leg>) -> List<Haul> {
  var found = Map<(SiteId, SiteId, Date), Haul>()
  for delivery in deliveries {
    Haul { source, from: yard, soil, .. } = delivery
    Leg { machine, window, .. } = to_yards.get((source, yard)) else continue
    day = window.first
    due = min(window.last, delivery.due)
    empty = Haul { source, from: source, to: yard, soil, machine, day, due, dug: 0, placed: 0 }
    found.get_or_insert((source, yard, due), empty).dug += delivery.dug
  }

  found.values()
}

// Makes each haul due no later than those to the layers above it.
fn pass_deadlines_back(road: Project, edit list: List<Haul>) {
  claim leaves_time_from(road, list, 0)
  claim is_only_sooner(list, old list)

  var deadlines = Deadlines {}
  for at in reverse 0..list.size {
    // The hauls from `at` on are settled, and `deadlines` has taken in each of them.
    invariant leaves_time_from(road, list, at)
    invariant every later in at..list.size { deadlines.covers(road, list[later]) }

    list[at].due = deadlines.due_for(road, list[at])
    deadlines.add(road, list[at])
  }
}

spec fn leaves_time_from(road: Project, list: [Haul], start: Size) -> Bool {
  every earlier in start..list.size {
    every later in earlier + 1..list.size {
      if rules.is_beneath(road, list[earlier].to, list[later].to) {
        list[earlier].due <= list[later].due
      }
    }
  }
}

// Whether the hauls are the same, except that some may be due sooner.
spec fn is_only_sooner(list: [Haul], before: [Haul]) -> Bool {
  list.size == before.size and every at, haul in list {
    haul == Haul { ..before[at], due: haul.due } and haul.due <= before[at].due
  }
}

// The soonest that any of some hauls is due, for each layer that they fill.
type Deadlines { layers: Map<Int, Map<Int, Date>> = Map() }  // by fill, and then by level

spec fn Deadlines.covers(self, road: Project, haul: Haul) -> Bool {
  road.sites.get(Int(haul.to))?.role is not :layer(layer)
    or (@layers.get(layer.fill) is some(levels)
      and levels.get(layer.level) is some(due)
      and due <= haul.due)
}

fn Deadlines.add(edit self, road: Project, haul: Haul) {
  claim @covers(road, haul)
  claim every other: Haul {
    if (old self).covers(road, other) { @covers(road, other) }
  }

  if road.sites[haul.to].role is :layer(layer) {
    edit levels = @layers.get_or_insert(layer.fill, Map())
    levels[layer.level] = min(haul.due, levels.get(layer.level) else last_day)
  }
}

// When a haul is due, if it's listed before all of those hauls.
fn Deadlines.due_for(self, road: Project, haul: Haul) -> Date {
  claim result <= haul.due
  claim every later: Haul {
    if @covers(road, later) and rules.is_beneath(road, haul.to, later.to) { result <= later.due }
  }

  var soonest = haul.due
  if road.sites[haul.to].role is :layer(layer) and @layers.get(layer.fill) is some(levels) {
    for level, due in levels {
      invariant every seen, date in levels {
        if seen > layer.level and not _rest.has(seen) { soonest <= date }
      }

      if level > layer.level { soonest = min(soonest, due) }
    }
  }

  soonest
}

// On each day, piles are made and waste is cleared first. Then the fills are built along the road,
// each from the bottom up, which is the order of its sites.
fn place_in_order(road: Project, haul: Haul) -> (Int, Int, Int, Int) {
  target = road.sites[haul.to]
  phase = if target.role is :yard(_) { 0 } else if target.role is :dump(_) { 1 } else { 2 }
  (phase, target.stretch.from, Int(haul.to), Int(haul.source))
}

// What has to be dug to make a compacted volume, to the nearest tenth.
fn dug_for(placed: Int, factor: Factor) -> Dug {
  require placed >= 0
  claim 2 * (result.units * factor.units - placed * product_scale).abs() <= factor.units

  Dug.units((2 * placed * product_scale + factor.units) / (2 * factor.units))
}

// Divides what's dug from a source among its moves. It rounds the running total, and not each
// share, so that the errors don't add up.
fn share_out(total: Dug, volumes: [Int], factor: Factor) -> List<Dug> {
  require not volumes.is_empty(), volumes.all(volume => volume >= 1)
  require 2 * (total.units * factor.units - volumes.sum() * product_scale).abs() <= product_scale

  // Rounding loses no soil, and leaves each haul within a cubic meter of its exact volume.
  claim result.size == volumes.size and result.sum() == total
  claim every at, share in result { makes(share, volumes[at], factor) }

  var shares = List<Dug>(), placed = 0, dug = Dug(0)
  for done, volume in volumes[..volumes.size - 1] {
    invariant placed == volumes[..done].sum() and shares.size == done
    invariant 2 * (dug.units * factor.units - placed * product_scale).abs() <= factor.units
    invariant every at, share in shares { makes(share, volumes[at], factor) }

    placed += volume
    next = dug_for(placed, factor)
    shares.push(next - dug)
    dug = next
  }

  shares.push(total - dug)
  shares
}

spec fn makes(dug: Dug, placed: Int, factor: Factor) -> Bool {
  dug > 0 and (dug.units * factor.units - placed * product_scale).abs() < product_scale
}
