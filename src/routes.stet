// Finds the cheapest way from one site to another: which machine, on which days, and whether the
// soil has to wait in a pile.
import time { Date }
import ./project {
  Bridge, Distance, Machine, MachineId, Price, Project, Site, SiteId, SoilId, Stretch, Window,
  always, rate_per_cent,
}

// One trip between two sites, and the days on which it can be made.
pub data Leg { machine: MachineId, rate: Int, window: Window }

// The trip that takes soil to a yard.
pub data Detour { yard: SiteId, leg: Leg }

// `delivery` is the trip that ends where the soil stays. `rate` includes every charge on the way.
pub data Route { detour: Detour?, delivery: Leg, rate: Int }

// The trip on which the soil is dug.
pub fn Route.first_leg(self) -> Leg { @detour?.leg else @delivery }

// What the order of work leaves open to a route: the days on which its soil may be dug, those on
// which it may be delivered, and whether one haul may do both.
pub data Allowed { digging: Window = always, delivery: Window = always, may_go_direct: Bool = true }

// Something that limits when each site is worked.
pub trait Timing {
  // It's none if the sink is finished before the source is begun.
  allowed(self, source: SiteId, sink: SiteId) -> Allowed?

  // Two timings allow the same between any two sites at which they don't differ.
  differs_at(self, other: Self, site: SiteId) -> Bool
}

spec fn Allowed.lets_go_direct(self, day: Date) -> Bool {
  @may_go_direct
    and @digging.first <= day <= @digging.last
    and @delivery.first <= day <= @delivery.last
}

// From the middle of one site to the middle of the other, along the road and their tracks.
pub fn distance(origin: Site, target: Site) -> Distance {
  origin.offset + (middle(origin.stretch) - middle(target.stretch)).abs() + target.offset
}

pub fn middle(stretch: Stretch) -> Int { (stretch.from + stretch.to) / 2 }

// What a site charges for each cubic meter that's bought, dumped or piled there.
pub fn site_rate(site: Site) -> Int {
  price: Price = match site.role {
    :pit(pit) => pit.price
    :dump(dump) => dump.price
    :yard(yard) => yard.price
    :cut(_) | :layer(_) => 0
  }

  price.units * rate_per_cent
}

// Returns the position of the cheapest machine that can haul this far.
fn cheapest_machine(machines: [Machine], meters: Distance) -> Size? {
  claim (result is none)
    == every machine in machines { machine.reach is some(reach) and reach < meters }
  claim if result is some(at) {
    at < machines.size and machines[at].can_reach(meters) and every other in machines {
      if other.can_reach(meters) { machines[at].rate(meters) <= other.rate(meters) }
    }
  }

  // Of two that cost the same, it's the first.
  claim if result is some(at) {
    every other in machines[..at] {
      if other.can_reach(meters) { machines[at].rate(meters) < other.rate(meters) }
    }
  }

  var best: Size? = none
  for at, machine in machines {
    if not machine.can_reach(meters) { continue }
    if best is some(other) and machines[other].rate(meters) <= machine.rate(meters) { continue }
    best = at
  }

  best
}

// The days on which both sites, and every bridge between them, are open. There may be none.
fn open_days(bridges: [Bridge], origin: Site, target: Site) -> Window {
  // Soil never goes from one bank to the other early, wherever in the sites it's dug or put.
  claim every bridge in bridges {
    if not bridge.divides(origin.stretch) and not bridge.divides(target.stretch) {
      if origin.stretch.from < bridge.station < target.stretch.to
          or target.stretch.from < bridge.station < origin.stretch.to {
        bridge.opens <= result.first
      }
    }
  }

  // And no day is left out on which the trip could be made.
  claim every day: Date {
    if can_travel(bridges, origin, target, day) { result.first <= day <= result.last }
  }

  var first = max(origin.window.first, target.window.first)
  for bridge in bridges {
    is_between = origin.stretch.to <= bridge.station <= target.stretch.from
      or target.stretch.to <= bridge.station <= origin.stretch.from
    if is_between { first = max(first, bridge.opens) }
  }

  Window { first, last: min(origin.window.last, target.window.last) }
}

// Whether both sites are open on a day, and both are clear of every river that has no bridge yet,
// on the same side of it.
spec fn can_travel(bridges: [Bridge], origin: Site, target: Site, day: Date) -> Bool {
  origin.window.first <= day <= origin.window.last
    and target.window.first <= day <= target.window.last
    and every bridge in bridges {
      bridge.opens <= day
        or (is_before(origin, bridge) and is_before(target, bridge))
        or (is_past(origin, bridge) and is_past(target, bridge))
    }
}

spec fn is_before(site: Site, bridge: Bridge) -> Bool {
  site.stretch.from < bridge.station and site.stretch.to <= bridge.station
}

spec fn is_past(site: Site, bridge: Bridge) -> Bool {
  site.stretch.from >= bridge.station and site.stretch.to > bridge.station
}

// Any machine on any day, which the claims compare with the one that was chosen.
spec data Trip { machine: Machine, day: Date }

spec fn Trip.is_possible(self, road: Project, origin: Site, target: Site) -> Bool {
  road.machines.has(@machine)
    and @machine.can_reach(distance(origin, target))
    and road.start <= @day
    and can_travel(road.bridges, origin, target, @day)
}

spec fn Trip.rate(self, origin: Site, target: Site) -> Int {
  @machine.rate(distance(origin, target))
}

// The cheapest trip that can be made on or after `earliest`.
fn leg(road: Project, origin: Site, target: Site, earliest: Date) -> Leg? {
  claim every trip: Trip {
    if trip.is_possible(road, origin, target) and earliest <= trip.day {
      result is some(found)
        and found.window.first <= trip.day <= found.window.last
        and found.rate <= trip.rate(origin, target)
    }
  }

  open = open_days(road.bridges, origin, target)
  window = Window { ..open, first: max(open.first, earliest) }
  if window.last < window.first { return none }

  meters = distance(origin, target)
  machine = MachineId.at(road.machines, try cheapest_machine(road.machines, meters))
  Leg { machine, rate: road.machines[machine].rate(meters), window }
}

// The soil that a cut or a pit gives.
pub fn soil_of(source: Site) -> SoilId {
  match source.role {
    :cut(cut) => cut.soil
    :pit(pit) => pit.soil
    :layer(_) | :dump(_) | :yard(_) => panic("only a cut or a pit is a source")
  }
}

pub fn yards(road: Project) -> List<SiteId> {
  claim every id: SiteId {
    result.has(id) == (road.sites.get(Int(id))?.role is :yard(_))
  }

  var found = List<SiteId>()
  for id: SiteId, site in road.sites {
    if site.role is :yard(_) { found.push(id) }
  }

  found
}

// The cheapest route from a cut or a pit to a layer or a dump, among those that are allowed. It
// only uses a pile if that's cheaper than going direct, or the only way.
pub fn cheapest(
  road: Project,
  yard_ids: [SiteId],
  source: Site,
  sink: Site,
  allowed: Allowed,
) -> Route? {
  // Bought soil is never dumped, with or without a stay in a pile.
  claim if source.role is :pit(_) and sink.role is :dump(_) { result is none }

  // No machine on any day goes direct for less, and a pile is only used if it saves something.
  claim every trip: Trip {
    if may_supply(road, source, sink)
        and trip.is_possible(road, source, sink)
        and allowed.lets_go_direct(trip.day) {
      direct = site_rate(source) + trip.rate(source, sink) + site_rate(sink)
      result is some(route)
        and (route.rate < direct or (route.rate == direct and route.detour is none))
    }
  }

  // So a pile is needed, whichever of those days it delivers on.
  claim every day: Date {
    if allowed.lets_go_direct(day) and result is some(route) {
      has_no_needless_pile(road, source, sink, route, day)
    }
  }

  // Nor is there a cheaper way through any of the yards.
  claim if may_supply(road, source, sink) {
    every id in yard_ids { beats_yard(result, road, source, id, sink, allowed) }
  }

  soil = soil_of(source)
  if sink.role is :layer(layer) and not layer.accepts(soil, road.soils[soil]) { return none }
  if source.role is :pit(_) and sink.role is :dump(_) { return none }

  charges = site_rate(source) + site_rate(sink)
  var best: Route? = none
  if allowed.may_go_direct
      and leg(road, source, sink, road.start) is some(direct)
      and direct.window.shared_with(allowed.digging) is some(days)
      and days.overlaps(allowed.delivery) {
    best = Route { detour: none, delivery: direct, rate: charges + direct.rate }
  }

  spec without_pile = best
  for at, id in yard_ids {
    invariant without_pile is not some(first)
      or best == first
      or (best is some(route) and route.rate < first.rate)
    invariant every tried in yard_ids[..at] { beats_yard(best, road, source, tried, sink, allowed) }

    yard = road.sites[id]
    inward = leg(road, source, yard, road.start) else continue
    piled_rate = charges + inward.rate + site_rate(yard)
    if best is some(other) and other.rate <= piled_rate { continue }

    delivery = leg(road, yard, sink, inward.window.first) else continue
    rate = piled_rate + delivery.rate
    if best is some(other) and other.rate <= rate { continue }

    digging = inward.window.shared_with(allowed.digging) else continue
    days = delivery.window.shared_with(Window { ..always, first: digging.first }) else continue
    if days.overlaps(allowed.delivery) {
      best = Route { detour: Detour { yard: id, leg: inward }, delivery, rate }
    }
  }

  best
}

// Whether a route has no pile, or costs less than any machine would to go direct on a day.
pub spec fn has_no_needless_pile(
  road: Project,
  source: Site,
  sink: Site,
  route: Route,
  day: Date,
) -> Bool {
  route.detour is none or every trip: Trip {
    if trip.day == day and trip.is_possible(road, source, sink) {
      route.rate < site_rate(source) + trip.rate(source, sink) + site_rate(sink)
    }
  }
}

// Whether a source's soil is allowed to end up in a sink.
spec fn may_supply(road: Project, source: Site, sink: Site) -> Bool {
  match sink.role {
    :layer(layer) => layer.accepts(soil_of(source), road.soils[soil_of(source)])
    else => source.role is :cut(_)
  }
}

spec fn beats_yard(
  best: Route?,
  road: Project,
  source: Site,
  id: SiteId,
  sink: Site,
  allowed: Allowed,
) -> Bool {
  yard = road.sites.get(Int(id)) else return true
  every inward: Trip {
    every outward: Trip {
      if inward.is_possible(road, source, yard)
          and outward.is_possible(road, yard, sink)
          and inward.day <= outward.day
          and allowed.digging.first <= inward.day <= allowed.digging.last
          and allowed.delivery.first <= outward.day <= allowed.delivery.last {
        best is some(route)
          and route.rate
            <= site_rate(source)
              + inward.rate(source, yard)
              + site_rate(yard)
              + outward.rate(yard, sink)
              + site_rate(sink)
      }
    }
  }
}
