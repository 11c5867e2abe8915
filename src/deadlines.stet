// Brings "Finish by" dates forward, so that each haul leaves time for those that wait for it.
import time { Date }
import ./project { Project, SiteId, last_day }
import ./rules { Haul }

// Makes each haul due no later than those to the layers above it, and those that wait for its cut.
// Those have to be listed after it.
pub fn pass_back(road: Project, edit list: List<Haul>) {
  claim leaves_time_from(road, list, 0)
  claim is_only_sooner(list, old list)

  var deadlines = Deadlines {}
  for at in reverse 0..list.size {
    // The hauls from `at` on are settled, and `deadlines` has taken in each of them.
    invariant leaves_time_from(road, list, at)
    invariant every later in at..list.size { deadlines.covers(road, list[later]) }

    list[at].due = deadlines.due_for(road, list[at])
    deadlines.add(road, list[at])
  }
}

spec fn leaves_time_from(road: Project, list: [Haul], start: Size) -> Bool {
  every earlier in start..list.size {
    every later in earlier + 1..list.size {
      if has_to_precede(road, list[earlier], list[later]) { list[earlier].due <= list[later].due }
    }
  }
}

spec fn has_to_precede(road: Project, haul: Haul, later: Haul) -> Bool {
  rules.is_beneath(road, haul.to, later.to) or needs_dug(road, later, haul.from)
}

// A haul from a pile counts too, since its soil has to be dug first.
spec fn needs_dug(road: Project, haul: Haul, cut: SiteId) -> Bool {
  rules.is_after(road, haul, cut) or any share in haul.shares {
    road.sites.get(Int(share.source)) is some(site) and site.after.has(cut)
  }
}

// Whether the hauls are the same, except that some may be due sooner.
spec fn is_only_sooner(list: [Haul], before: [Haul]) -> Bool {
  list.size == before.size and every at, haul in list {
    haul == Haul { ..before[at], due: haul.due } and haul.due <= before[at].due
  }
}

// The soonest that any of some hauls is due, for each layer that they fill and each cut that they
// wait for.
type Deadlines {
  layers: Map<Int, Map<Int, Date>> = Map(),  // by fill, and then by level
  cuts: Map<SiteId, Date> = Map(),
}

spec fn Deadlines.covers(self, road: Project, haul: Haul) -> Bool {
  @covers_layer(road, haul) and every cut: SiteId {
    if needs_dug(road, haul, cut) { @cuts.get(cut) is some(due) and due <= haul.due }
  }
}

spec fn Deadlines.covers_layer(self, road: Project, haul: Haul) -> Bool {
  road.sites.get(Int(haul.to))?.role is not :layer(layer)
    or (@layers.get(layer.fill) is some(levels)
      and levels.get(layer.level) is some(due)
      and due <= haul.due)
}

fn Deadlines.add(edit self, road: Project, haul: Haul) {
  claim @covers(road, haul)
  claim every other: Haul {
    if (old self).covers(road, other) { @covers(road, other) }
  }

  if road.sites[haul.to].role is :layer(layer) {
    edit levels = @layers.get_or_insert(layer.fill, Map())
    levels[layer.level] = min(haul.due, levels.get(layer.level) else last_day)
  }

  sources = haul.shares.flat_map(share => road.sites[share.source].after)
  awaited = sources + road.sites[haul.from].after + road.sites[haul.to].after
  make_due_by(edit @cuts, awaited, haul.due)
}

// Makes some cuts due by a day, if they aren't already.
fn make_due_by(edit dates: Map<SiteId, Date>, cuts: [SiteId], day: Date) {
  claim every cut in cuts { dates.get(cut) is some(due) and due <= day }
  claim every cut, before in old dates { dates.get(cut) is some(due) and due <= before }

  for cut in cuts { dates[cut] = min(day, dates.get(cut) else last_day) }
}

// When a haul is due, if it's listed before all of those hauls.
fn Deadlines.due_for(self, road: Project, haul: Haul) -> Date {
  claim result <= haul.due
  claim every later: Haul {
    if @covers(road, later) and has_to_precede(road, haul, later) { result <= later.due }
  }

  var soonest = min(haul.due, @cuts.get(haul.from) else last_day)
  if road.sites[haul.to].role is :layer(layer) and @layers.get(layer.fill) is some(levels) {
    for level, due in levels {
      invariant soonest <= haul.due and soonest <= (@cuts.get(haul.from) else last_day)
      invariant every seen, date in levels {
        if seen > layer.level and not _rest.has(seen) { soonest <= date }
      }

      if level > layer.level { soonest = min(soonest, due) }
    }
  }

  soonest
}
