// What's true of every Plan, in the words of SPEC.md and NOTES.md. These claims don't call the
// checks in rules.stet or their helpers, so a check that grows too lax can't be proved.
part of rules

pub proof fn does_no_harm(plan: Plan, haul: Haul, origin: Site, target: Site, soil: Soil) {
  require plan.hauls.has(haul)
  require plan.road.sites.get(Int(haul.from)) == origin, plan.road.sites.get(Int(haul.to)) == target
  require plan.road.soils.get(Int(haul.soil)) == soil

  // The road never rests on unsuitable soil, and that soil can't be passed off as another.
  claim if target.role is :layer(layer) and layer.carries_road { soil.is_suitable }
  claim if origin.role is :cut(cut) { cut.soil == haul.soil }
  claim if origin.role is :pit(pit) { pit.soil == haul.soil }

  // A layer that asks for particular soils gets no other.
  claim if target.role is :layer(layer) and layer.only.size > 0 { layer.only.has(haul.soil) }

  // While a bridge is closed, a haul's two ends are on the same bank.
  claim every bridge in plan.road.bridges {
    if haul.day < bridge.opens {
      (origin.stretch.to <= bridge.station and target.stretch.to <= bridge.station)
        or (origin.stretch.from >= bridge.station and target.stretch.from >= bridge.station)
    }
  }

  // Soil that has been compacted is never dug up again.
  claim origin.role is not :layer(_) | :dump(_)
}

spec fn role_of(road: Project, site: SiteId) -> Role? { road.sites.get(Int(site))?.role }

// The compacted volume that some hauls put in a site.
spec fn received(hauls: [Haul], site: SiteId) -> Int {
  hauls.sum(haul => if haul.to == site { haul.placed } else { 0 })
}

// Whether both are layers of one fill, and the first is anywhere below the second.
spec fn is_beneath(road: Project, site: SiteId, other: SiteId) -> Bool {
  role_of(road, site) is :layer(lower)
    and role_of(road, other) is :layer(upper)
    and lower.fill == upper.fill
    and lower.level < upper.level
}

spec fn is_bottom_up(road: Project, hauls: [Haul]) -> Bool {
  every later in 0..hauls.size {
    every earlier in 0..later { not is_beneath(road, hauls[later].to, hauls[earlier].to) }
  }
}

spec fn is_in_order_of_days(hauls: [Haul]) -> Bool {
  every later in 0..hauls.size {
    every earlier in 0..later { hauls[earlier].day <= hauls[later].day }
  }
}

pub proof fn lower_layers_come_first(plan: Plan, at: Size, below: SiteId) {
  require at < plan.hauls.size and is_beneath(plan.road, below, plan.hauls[at].to)

  // When any soil goes into a layer, every layer below it already has its whole volume.
  claim role_of(plan.road, below) is :layer(lower)
    and received(plan.hauls[..at], below) == lower.volume

  // Nothing goes into a lower layer later in the list, or from a later day.
  claim every position, haul in plan.hauls {
    if haul.to == below { position < at and haul.day <= plan.hauls[at].day }
  }

  prove Rule.lower_layers_come_first.holds(plan.road, plan.hauls)
  prove Rule.layers_are_full.holds(plan.road, plan.hauls)
  prove Rule.dates_are_kept.holds(plan.road, plan.hauls)
  prove is_bottom_up(plan.road, plan.hauls)
  prove is_in_order_of_days(plan.hauls)
  prove every haul in plan.hauls[at..] { haul.to != below }
  prove received(plan.hauls[at..], below) == 0
  prove received(plan.hauls, below)
    == received(plan.hauls[..at], below) + received(plan.hauls[at..], below)
}
