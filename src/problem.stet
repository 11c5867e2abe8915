// States a road as a transportation problem in compacted m³, and reads its answers back as moves.
// What each route costs depends on a timing, which says when each site may be worked.
import ./project { Project, SiteId }
import ./routes { Route, Timing }
import ./schedule { Move }
import ./transport { Cost, Party, Solution, Transport }

// The sites are in the order of the transportation problem's sources and sinks.
pub type Problem {
  pub readonly road: read Project,
  pub readonly sources: List<SiteId>,
  pub readonly sinks: List<SiteId>,
  yards: List<SiteId>,
}

pub fn Problem.of(road: Project) -> Problem {
  var problem = Problem { road, sources: [], sinks: [], yards: routes.yards(road) }
  for id: SiteId, site in road.sites {
    match site.role {
      :cut(_) | :pit(_) => problem.sources.push(id)
      :layer(_) | :dump(_) => problem.sinks.push(id)
      :yard(_) => {}
    }
  }

  problem
}

pub fn Problem.transport(self, timing: any Timing) -> Transport {
  Transport(@parties(@sources), @parties(@sinks), (source, sink) => @cost(source, sink, timing))
}

// A pit or a dump with no limit gets one that the whole road couldn't use up.
fn Problem.parties(self, ids: [SiteId]) -> List<Party> {
  unlimited = @road.sites.filter_map(site => @road.capacity(site)).sum()
  ids.map(id => Party {
    amount: @road.capacity(@road.sites[id]) else unlimited,
    is_required: @road.required_volume(@road.sites[id]) is not none,
  })
}

// Changes the costs under one timing to those under another. Neither has a route that `loosest`
// lacks.
pub fn Problem.retime<T: Timing>(
  self,
  edit transport: Transport,
  before: T,
  after: T,
  loosest: Transport,
) {
  sources = List.filled_by(@sources.size, at => at)
  changed = sources.filter(source => after.differs_at(before, @sources[source]))
  for sink, to in @sinks {
    for source in if after.differs_at(before, to) { sources[..] } else { changed[..] } {
      from = @sources[source]
      if loosest.has_route(source, sink) and after.allowed(from, to) != before.allowed(from, to) {
        transport.set_cost(source, sink, @cost(source, sink, after))
      }
    }
  }
}

pub fn Problem.route(self, source: Size, sink: Size, timing: any Timing) -> Route? {
  (from, to) = (@sources[source], @sinks[sink])
  routes.cheapest(@road, @yards, @road.sites[from], @road.sites[to], try timing.allowed(from, to))
}

fn Problem.cost(self, source: Size, sink: Size, timing: any Timing) -> Cost? {
  compacted_rate(@road, @sources[source], try @route(source, sink, timing))
}

// The rate for each compacted cubic meter, where a route's is for each one dug.
pub fn compacted_rate(road: Project, source: SiteId, route: Route) -> Cost {
  factor = road.soils[routes.soil_of(road.sites[source])].factor
  route.rate.mul_div(1000, factor.units, :half_up) else panic("prices and distances are limited")
}

pub fn Problem.moves(self, solution: Solution, timing: any Timing) -> List<Move> {
  solution.shipments.map(shipment => Move {
    source: @sources[shipment.source],
    sink: @sinks[shipment.sink],
    placed: shipment.amount,
    route: @route(shipment.source, shipment.sink, timing) else panic("a shipment has a route"),
  })
}
