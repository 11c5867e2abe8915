// Finds the cheapest way from one site to another: which machine, on which days, and whether the
// soil has to wait in a pile.
import time { Date }
import ./project {
  Bridge, Distance, Machine, MachineId, Price, Project, Site, SiteId, SoilId, Stretch, Window,
  rate_per_cent,
}

// One trip between two sites, and the days on which it can be made.
pub data Leg { machine: MachineId, rate: Int, window: Window }

// The trip that takes soil to a yard.
pub data Detour { yard: SiteId, leg: Leg }

// `delivery` is the trip that ends where the soil stays. `rate` includes every charge on the way.
pub data Route { detour: Detour?, delivery: Leg, rate: Int }

// From the middle of one site to the middle of the other, along the road and their tracks.
pub fn distance(origin: Site, target: Site) -> Distance {
  origin.offset + (middle(origin.stretch) - middle(target.stretch)).abs() + target.offset
}

pub fn middle(stretch: Stretch) -> Int { (stretch.from + stretch.to) / 2 }

// What a site charges for each cubic meter that's bought, dumped or piled there.
pub fn site_rate(site: Site) -> Int {
  price: Price = match site.role {
    :pit(pit) => pit.price
    :dump(dump) => dump.price
    :yard(yard) => yard.price
    :cut(_) | :layer(_) => 0
  }

  price.units * rate_per_cent
}

// Returns the position of the cheapest machine that can haul this far.
fn cheapest_machine(machines: [Machine], meters: Distance) -> Size? {
  claim (result is none)
    == every machine in machines { machine.reach is some(reach) and reach < meters }
  claim if result is some(at) {
    at < machines.size and machines[at].can_reach(meters) and every other in machines {
      if other.can_reach(meters) { machines[at].rate(meters) <= other.rate(meters) }
    }
  }

  var best: Size? = none
  for at, machine in machines {
    if not machine.can_reach(meters) { continue }
    if best is some(other) and machines[other].rate(meters) <= machine.rate(meters) { continue }
    best = at
  }

  best
}

// The days on which both sites, and every bridge between them, are open. There may be none.
fn open_days(bridges: [Bridge], origin: Site, target: Site) -> Window {
  // Soil never goes from one bank to the other early, wherever in the sites it's dug or put.
  claim every bridge in bridges {
    if not bridge.divides(origin.stretch) and not bridge.divides(target.stretch) {
      if origin.stretch.from < bridge.station < target.stretch.to
          or target.stretch.from < bridge.station < origin.stretch.to {
        bridge.opens <= result.first
      }
    }
  }

  var first = max(origin.window.first, target.window.first)
  for bridge in bridges {
    is_between = origin.stretch.to <= bridge.station <= target.stretch.from
      or target.stretch.to <= bridge.station <= origin.stretch.from
    if is_between { first = max(first, bridge.opens) }
  }

  Window { first, last: min(origin.window.last, target.window.last) }
}

// The cheapest trip that can be made on or after `earliest`.
fn leg(road: Project, origin: Site, target: Site, earliest: Date) -> Leg? {
  open = open_days(road.bridges, origin, target)
  window = Window { ..open, first: max(open.first, earliest) }
  if window.last < window.first { return none }

  meters = distance(origin, target)
  machine = MachineId.at(road.machines, try cheapest_machine(road.machines, meters))
  Leg { machine, rate: road.machines[machine].rate(meters), window }
}

// The soil that a cut or a pit gives.
pub fn soil_of(source: Site) -> SoilId {
  match source.role {
    :cut(cut) => cut.soil
    :pit(pit) => pit.soil
    :layer(_) | :dump(_) | :yard(_) => panic("only a cut or a pit is a source")
  }
}

pub fn yards(road: Project) -> List<SiteId> {
  var found = List<SiteId>()
  for id: SiteId, site in road.sites {
    if site.role is :yard(_) { found.push(id) }
  }

  found
}

// The cheapest route from a cut or a pit to a layer or a dump, among those that can deliver on some
// day of `allowed`. It only uses a pile if that's cheaper than going direct, or the only way.
pub fn cheapest(
  road: Project,
  yard_ids: [SiteId],
  source: Site,
  sink: Site,
  allowed: Window,
) -> Route? {
  // Bought soil is never dumped, with or without a stay in a pile.
  claim if source.role is :pit(_) and sink.role is :dump(_) { result is none }

  soil = soil_of(source)
  if sink.role is :layer(layer) and not layer.accepts(soil, road.soils[soil]) { return none }
  if source.role is :pit(_) and sink.role is :dump(_) { return none }

  charges = site_rate(source) + site_rate(sink)
  var best: Route? = none
  if leg(road, source, sink, road.start) is some(direct) and direct.window.overlaps(allowed) {
    best = Route { detour: none, delivery: direct, rate: charges + direct.rate }
  }

  for id in yard_ids {
    yard = road.sites[id]
    inward = leg(road, source, yard, road.start) else continue
    delivery = leg(road, yard, sink, inward.window.first) else continue
    rate = charges + inward.rate + site_rate(yard) + delivery.rate
    if best is some(other) and other.rate <= rate { continue }
    if delivery.window.overlaps(allowed) {
      best = Route { detour: Detour { yard: id, leg: inward }, delivery, rate }
    }
  }

  best
}
