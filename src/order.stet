// What's known about the order in which sites are finished. A cut is finished when it's dug out,
// and a layer when it's full.
import bitset { BitSet }
import ./project { Project, SiteId }

// For each site, all the sites that are finished before it's begun, and all that are finished once
// it is, which includes itself.
pub type Order { before_start: List<BitSet>, by_finish: List<BitSet> }

// The order that the project itself demands.
pub fn Order.of(road: Project) -> Order {
  var order = Order { before_start: [], by_finish: [] }
  for id: SiteId, _ in road.sites {
    var finished = BitSet()
    road.each_prerequisite(id, earlier => finished.add_all(order.by_finish[Int(earlier)]))
    order.before_start.push(finished)
    finished.add(Int(id))
    order.by_finish.push(finished)
  }

  order
}

pub fn Order.is_finished_before_start(self, site: SiteId, other: SiteId) -> Bool {
  @before_start[Int(other)].has(Int(site))
}

pub fn Order.is_finished_first(self, site: SiteId, other: SiteId) -> Bool {
  @by_finish[Int(other)].has(Int(site))
}

// Decides that one site is finished before another, with all that follows from that.
pub fn Order.put_first(edit self, site: SiteId, other: SiteId) {
  require not @is_finished_first(other, site)

  earlier = copy @by_finish[Int(site)]
  for at in 0..@by_finish.size {
    if @by_finish[at].has(Int(other)) { @by_finish[at].add_all(earlier) }
    if @before_start[at].has(Int(other)) { @before_start[at].add_all(earlier) }
  }
}

// Whether a site has just the same sites to wait for in another order.
pub fn Order.has_same_start(self, other: Order, site: SiteId) -> Bool {
  @before_start[Int(site)] == other.before_start[Int(site)]
}

// The order in which a crew would strip the whole road first: all the cuts that are waited for and
// wait for nothing, then all that only wait for those, and so on.
pub type Stages { of_site: List<Size>, awaited: BitSet }

pub fn Stages.of(road: Project) -> Stages {
  var stages = Stages { of_site: [], awaited: road.awaited_cuts() }
  for site in road.sites {
    stage = site.after.map(cut => stages.of_site[Int(cut)] + 1).max() else 0
    stages.of_site.push(stage)
  }

  stages
}

pub fn Stages.is_stripped_before(self, cut: SiteId, site: SiteId) -> Bool {
  @awaited.has(Int(cut)) and @of_site[Int(cut)] < @of_site[Int(site)]
}
