// What's true of every Plan, in the words of SPEC.md and NOTES.md. These claims don't call the
// checks in rules.stet or their helpers, so a check that grows too lax can't be proved.
part of rules

pub proof fn does_no_harm(plan: Plan, haul: Haul, origin: Site, target: Site, soil: Soil) {
  require plan.hauls.has(haul)
  require plan.road.sites.get(Int(haul.from)) == origin, plan.road.sites.get(Int(haul.to)) == target
  require plan.road.soils.get(Int(haul.soil)) == soil

  // The road never rests on unsuitable soil, and that soil can't be passed off as another.
  claim if target.role is :layer(layer) and layer.carries_road { soil.is_suitable }
  claim if origin.role is :cut(cut) { cut.soil == haul.soil }
  claim if origin.role is :pit(pit) { pit.soil == haul.soil }

  // A layer that asks for particular soils gets no other.
  claim if target.role is :layer(layer) and layer.only.size > 0 { layer.only.has(haul.soil) }

  // While a bridge is closed, a haul's two ends are on the same bank.
  claim every bridge in plan.road.bridges {
    if haul.day < bridge.opens {
      (origin.stretch.to <= bridge.station and target.stretch.to <= bridge.station)
        or (origin.stretch.from >= bridge.station and target.stretch.from >= bridge.station)
    }
  }

  // Soil that has been compacted is never dug up again.
  claim origin.role is not :layer(_) | :dump(_)
}
