// Turns moves, which say what goes where, into a haul list with dates, an order and dug volumes.
import time { Date }
import ./deadlines
import ./project { Dug, Factor, MachineId, Project, SiteId, SoilId, product_scale }
import ./routes { Detour }
import ./rules { Haul, Share }
import ./schedule { Days, Move }

// Each cut's moves have to add up to its compacted volume.
//
// It takes two passes, because the order and the dates depend on each other. Deadlines are passed
// back along a list in working order, but that order puts the most urgent hauls first. And soil
// goes to a yard in one haul for each date that it's due there, so those hauls can't be made until
// the deadlines are known. In the first pass, an empty haul stands in for them. It holds up
// whatever waits for its cut, and takes on that deadline.
pub fn of_moves(road: Project, moves: [Move], days: [Days]) -> List<Haul> {
  unlisted = combined(deliveries_of(road, moves, days)) + empty_hauls_to_yards(road, moves, days)
  var outline = in_working_order(road, unlisted)
  deadlines.pass_back(road, edit outline)
  in_working_order(road, with_piles_stocked(road, outline))
}

// For each move, the haul that ends at its layer or dump. They're in the order of their sources.
fn deliveries_of(road: Project, moves: [Move], days: [Days]) -> List<Haul> {
  var deliveries = List<Haul>()
  by_source = List.filled_by(moves.size, at => at).sorted_by(at => Int(moves[at].source))
  for group in by_source.chunks_by(at => Int(moves[at].source)) {
    source = moves[group[0]].source
    soil = routes.soil_of(road.sites[source])
    factor = road.soils[soil].factor
    volumes = group.map(at => moves[at].placed)
    total: Dug = if road.sites[source].role is :cut(cut) {
      cut.volume
    } else {
      dug_for(volumes.sum(), factor)
    }

    for position, dug in share_out(total, volumes, factor) {
      Move { sink, placed, route, .. } = moves[group[position]]
      deliveries.push(Haul {
        from: route.detour?.yard else source,
        to: sink,
        soil,
        machine: route.delivery.machine,
        day: days[group[position]].delivered,
        due: route.delivery.window.last,
        shares: [Share { source, dug, placed }],
      })
    }
  }

  deliveries
}

// A haul with no volume yet from each source to each yard that its soil waits in.
fn empty_hauls_to_yards(road: Project, moves: [Move], days: [Days]) -> List<Haul> {
  var found = Map<(SiteId, SiteId), Haul>()
  for at, Move { source, route, .. } in moves {
    Detour { yard, leg } = route.detour else continue
    found[(source, yard)] = Haul {
      from: source,
      to: yard,
      soil: routes.soil_of(road.sites[source]),
      machine: leg.machine,
      day: max(leg.window.first, days[at].cleared),
      due: leg.window.last,
      shares: [Share { source, dug: 0, placed: 0 }],
    }
  }

  found.values()
}

// All that a share's cost depends on, apart from its volume.
data Way { from: SiteId, to: SiteId, soil: SoilId, machine: MachineId }

fn way_of(haul: Haul) -> Way {
  Way { from: haul.from, to: haul.to, soil: haul.soil, machine: haul.machine }
}

// Makes one haul of those that take the same soil between the same two sites, which only hauls out
// of a pile can do. The sites decide the machine and the deadline, so those are the same too.
fn combined(deliveries: [Haul]) -> List<Haul> {
  // No share is lost, added, resized or sent another way, so no total volume or cost changes.
  claim every way: Way {
    every share: Share {
      carried(result, way, share) == carried(deliveries, way, share)
    }
  }

  var found = Map<Way, Haul>()
  for at, haul in deliveries {
    invariant every way, whole in found { way_of(whole) == way }
    invariant every way: Way {
      every share: Share {
        carried(found.values(), way, share) == carried(deliveries[..at], way, share)
      }
    }

    edit whole = found.get_or_insert(way_of(haul), Haul { ..haul, shares: [] })
    whole.shares.extend(haul.shares)
    whole.day = max(whole.day, haul.day)  // It can't leave until all of its soil is in the pile.
  }

  found.values()
}

// How many times some hauls take a share one way.
spec fn carried(list: [Haul], way: Way, share: Share) -> Int {
  list.sum(haul => if way_of(haul) == way { haul.shares.count(each => each == share) } else { 0 })
}

// Gives the empty hauls to yards the soil of the hauls that take it out again. Soil that goes from
// one source to one yard, and is due there on the same date, is a single haul.
fn with_piles_stocked(road: Project, list: [Haul]) -> List<Haul> {
  deliveries = list.filter(haul => road.sites[haul.to].role is not :yard(_))
  to_yards = Map.of(
    list.filter(haul => road.sites[haul.to].role is :yard(_)),
    haul => ((haul.from, haul.to), haul),
  )
  var found = Map<(SiteId, SiteId, Date), Haul>()
  for delivery in deliveries {
    for share in delivery.shares {
      empty = to_yards.get((share.source, delivery.from)) else continue
      due = min(empty.due, delivery.due)
      edit inward = found.get_or_insert((empty.from, empty.to, due), Haul { ..empty, due })
      inward.shares[0].dug += share.dug
    }
  }

  deliveries + found.values()
}

// Goes by day and then by urgency, but holds each haul back until those that it waits for are
// listed. A haul to a pile sorts before those that take its soil, and they wait for all that it
// does.
fn in_working_order(road: Project, take unlisted: List<Haul>) -> List<Haul> {
  var hauls_left = List.filled(road.sites.size, 0)  // at each site
  for haul in unlisted {
    for id in [haul.from, haul.to] { hauls_left[Int(id)] += 1 }
  }

  unlisted.sort_by(haul => (haul.day, haul.due, place_in_order(road, haul)))
  unlisted.reverse()
  var list = List<Haul>()
  while not unlisted.is_empty() {
    next = unlisted.find_last_where(haul => is_ready(road, hauls_left, haul))
      else panic("no haul waits for itself")
    haul = unlisted.remove(next)
    for id in [haul.from, haul.to] { hauls_left[Int(id)] -= 1 }
    list.push(haul)
  }

  list
}

fn is_ready(road: Project, hauls_left: [Int], haul: Haul) -> Bool {
  var awaited = 0
  road.each_prerequisite(haul.to, site => awaited += hauls_left[Int(site)])
  for share in haul.shares {
    road.each_prerequisite(share.source, site => awaited += hauls_left[Int(site)])
  }

  awaited == 0
}

// On each day, piles are made and waste is cleared first. Then the fills are built along the road,
// each from the bottom up, which is the order of its sites.
fn place_in_order(road: Project, haul: Haul) -> (Int, Int, Int, Int) {
  target = road.sites[haul.to]
  phase = if target.role is :yard(_) { 0 } else if target.role is :dump(_) { 1 } else { 2 }
  (phase, target.stretch.from, Int(haul.to), Int(haul.shares[0].source))
}

// What has to be dug to make a compacted volume, to the nearest tenth.
fn dug_for(placed: Int, factor: Factor) -> Dug {
  require placed >= 0
  claim 2 * (result.units * factor.units - placed * product_scale).abs() <= factor.units

  Dug.units((2 * placed * product_scale + factor.units) / (2 * factor.units))
}

// Divides what's dug from a source among its moves. It rounds the running total, and not each
// share, so that the errors don't add up.
fn share_out(total: Dug, volumes: [Int], factor: Factor) -> List<Dug> {
  require not volumes.is_empty(), volumes.all(volume => volume >= 1)
  require 2 * (total.units * factor.units - volumes.sum() * product_scale).abs() <= product_scale

  // Rounding loses no soil, and leaves each haul within a cubic meter of its exact volume.
  claim result.size == volumes.size and result.sum() == total
  claim every at, share in result { makes(share, volumes[at], factor) }

  var shares = List<Dug>(), placed = 0, dug = Dug(0)
  for done, volume in volumes[..volumes.size - 1] {
    invariant placed == volumes[..done].sum() and shares.size == done
    invariant 2 * (dug.units * factor.units - placed * product_scale).abs() <= factor.units
    invariant every at, share in shares { makes(share, volumes[at], factor) }

    placed += volume
    next = dug_for(placed, factor)
    shares.push(next - dug)
    dug = next
  }

  shares.push(total - dug)
  shares
}

spec fn makes(dug: Dug, placed: Int, factor: Factor) -> Bool {
  dug > 0 and (dug.units * factor.units - placed * product_scale).abs() < product_scale
}
