// What's known about the order in which sites are finished. A cut is finished when it's dug out,
// and a layer when it's full.
import bitset { BitSet }
import ./project { Project, SiteId }

// For each site, all the sites that are finished before it's begun, and all that are finished once
// it is, which includes itself.
pub type Order { before_start: List<BitSet>, by_finish: List<BitSet> }

// The order that the project itself demands.
pub fn Order.of(road: Project) -> Order {
  var order = Order { before_start: [], by_finish: [] }
  for id: SiteId, _ in road.sites {
    var finished = BitSet()
    road.each_prerequisite(id, earlier => finished.add_all(order.by_finish[Int(earlier)]))
    order.before_start.push(finished)
    finished.add(Int(id))
    order.by_finish.push(finished)
  }

  order
}

pub fn Order.is_finished_before_start(self, site: SiteId, other: SiteId) -> Bool {
  @before_start[Int(other)].has(Int(site))
}

pub fn Order.is_finished_first(self, site: SiteId, other: SiteId) -> Bool {
  @by_finish[Int(other)].has(Int(site))
}

// Decides that one site is finished before another, with all that follows from that.
pub fn Order.put_first(edit self, site: SiteId, other: SiteId) {
  require not @is_finished_first(other, site)

  earlier = copy @by_finish[Int(site)]
  for at in 0..@by_finish.size {
    if @by_finish[at].has(Int(other)) { @by_finish[at].add_all(earlier) }
    if @before_start[at].has(Int(other)) { @before_start[at].add_all(earlier) }
  }
}

// Whether a site has just the same sites to wait for in another order.
pub fn Order.has_same_start(self, other: Order, site: SiteId) -> Bool {
  @before_start[Int(site)] == other.before_start[Int(site)]
}

// The project's own order, with every cut that's waited for dug out before any layer of a fill that
// waits is finished. That still allows any plan in which the whole road is stripped first.
pub fn Order.stripping_first(road: Project) -> Order {
  var order = Order.of(road), stripped = BitSet()
  for site in road.sites {
    for cut in site.after { stripped.add(Int(cut)) }
  }

  for at, site in road.sites {
    if site.role is :layer(layer) and not site.after.is_empty() {
      order.by_finish[at].add_all(stripped)
      if layer.level > 0 { order.before_start[at].add_all(stripped) }
    }
  }

  order
}
