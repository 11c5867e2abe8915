// What's true of every Plan, in the words of SPEC.md and NOTES.md. These claims don't call the
// checks in rules.stet or their helpers, so a check that grows too lax can't be proved.
part of rules

pub proof fn does_no_harm(plan: Plan, haul: Haul, origin: Site, target: Site, soil: Soil) {
  require plan.hauls.has(haul)
  require plan.road.sites.get(Int(haul.from)) == origin, plan.road.sites.get(Int(haul.to)) == target
  require plan.road.soils.get(Int(haul.soil)) == soil

  // No layer that carries the road gets unsuitable soil, and it can't be passed off as another.
  claim if target.role is :layer(layer) and layer.carries_road { soil.is_suitable }
  claim if origin.role is :cut(cut) { cut.soil == haul.soil }
  claim if origin.role is :pit(pit) { pit.soil == haul.soil }

  // A layer that asks for particular soils gets no other.
  claim if target.role is :layer(layer) and layer.only.size > 0 { layer.only.has(haul.soil) }

  // While a bridge is closed, a haul's two ends are on the same bank.
  claim every bridge in plan.road.bridges {
    if haul.day < bridge.opens {
      (origin.stretch.to <= bridge.station and target.stretch.to <= bridge.station)
        or (origin.stretch.from >= bridge.station and target.stretch.from >= bridge.station)
    }
  }

  // Soil that has been compacted is never dug up again.
  claim origin.role is not :layer(_) | :dump(_)
}

spec fn role_of(road: Project, site: SiteId) -> Role? { road.sites.get(Int(site))?.role }

// Dug volumes are in tenths of a cubic meter, here and below.
spec fn dug_in(haul: Haul) -> Int { haul.shares.sum(share => share.dug.units) }

spec fn placed_by(haul: Haul) -> Int { haul.shares.sum(share => share.placed) }

// The compacted volume that some hauls put in a site.
spec fn received(hauls: [Haul], site: SiteId) -> Int {
  hauls.sum(haul => if haul.to == site { placed_by(haul) } else { 0 })
}

// Whether both are layers of one fill, and the first is anywhere below the second.
pub spec fn is_beneath(road: Project, site: SiteId, other: SiteId) -> Bool {
  role_of(road, site) is :layer(lower)
    and role_of(road, other) is :layer(upper)
    and lower.fill == upper.fill
    and lower.level < upper.level
}

// Whatever is under the road carries it, however many layers lie between.
pub proof fn only_suitable_soil_is_under_the_road(plan: Plan, haul: Haul, above: SiteId) {
  require plan.hauls.has(haul) and is_beneath(plan.road, haul.to, above)

  claim if role_of(plan.road, above) is :layer(layer) and layer.carries_road {
    plan.road.soils.get(Int(haul.soil))?.is_suitable == true
  }
}

pub proof fn lower_layers_come_first(plan: Plan, at: Size, below: SiteId) {
  require at < plan.hauls.size and is_beneath(plan.road, below, plan.hauls[at].to)

  // When any soil goes into a layer, every layer below it already has its whole volume.
  claim role_of(plan.road, below) is :layer(lower)
    and received(plan.hauls[..at], below) == lower.volume

  // Nothing goes into a lower layer later in the list, or from a later day.
  claim every position, haul in plan.hauls {
    if haul.to == below { position < at and haul.day <= plan.hauls[at].day }
  }

  prove Rule.lower_layers_come_first.holds(plan.road, plan.hauls)
  prove every haul in plan.hauls[at..] { haul.to != below }
}

// What some hauls take from a site.
spec fn given(hauls: [Haul], site: SiteId) -> Int {
  hauls.sum(haul => if haul.from == site { dug_in(haul) } else { 0 })
}

spec fn midpoint(site: Site) -> Int { (site.stretch.from + site.stretch.to) / 2 }

pub proof fn dates_and_reaches_are_kept(plan: Plan, haul: Haul, origin: Site, target: Site) {
  require plan.hauls.has(haul)
  require plan.road.sites.get(Int(haul.from)) == origin, plan.road.sites.get(Int(haul.to)) == target

  // A haul has a day, and whichever the crew chooses, work has started and both sites are open.
  claim haul.day <= haul.due
  claim every day: Date {
    if haul.day <= day <= haul.due {
      plan.road.start <= day
        and origin.window.first <= day <= origin.window.last
        and target.window.first <= day <= target.window.last
    }
  }

  // What's left of a machine's reach after both tracks covers the road between them, either way.
  claim if plan.road.machines.get(Int(haul.machine))?.reach is some(reach) {
    left = reach - origin.offset - target.offset
    midpoint(origin) - left <= midpoint(target) <= midpoint(origin) + left
  }
}

// No pit sells more than it has, and no dump gets more than it has room for.
pub proof fn limits_are_kept(plan: Plan, site: SiteId) {
  claim if role_of(plan.road, site) is :pit(pit) and pit.limit is some(limit) {
    given(plan.hauls, site) <= limit.units
  }

  claim if role_of(plan.road, site) is :dump(dump) and dump.limit is some(limit) {
    received(plan.hauls, site) <= limit
  }
}

// What a haul adds to one pile, which is negative if it takes from it.
spec fn change_to_pile(haul: Haul, yard: SiteId, soil: SoilId) -> Int {
  (if haul.to == yard and haul.soil == soil { dug_in(haul) } else { 0 })
    - (if haul.from == yard and haul.soil == soil { dug_in(haul) } else { 0 })
}

spec fn piled(hauls: [Haul], yard: SiteId, soil: SoilId) -> Int {
  hauls.sum(haul => change_to_pile(haul, yard, soil))
}

// A cut is dug to exactly its volume, and no haul or share is empty or negative.
pub proof fn cuts_are_emptied(plan: Plan, site: SiteId) {
  claim if role_of(plan.road, site) is :cut(cut) { given(plan.hauls, site) == cut.volume.units }
  claim every haul in plan.hauls {
    dug_in(haul) > 0 and every share in haul.shares { share.dug > 0 }
  }
}

// At no point in the list has more left a pile than has come to it, and at the end it's gone.
pub proof fn piles_are_temporary(plan: Plan, yard: SiteId, soil: SoilId) {
  require role_of(plan.road, yard) is :yard(_)

  claim every done in 0..=plan.hauls.size { piled(plan.hauls[..done], yard, soil) >= 0 }
  claim piled(plan.hauls, yard, soil) == 0

  prove Rule.piles_are_temporary.holds(plan.road, plan.hauls)
}

// Whether a haul is out of a cut, or into a fill, that's after a cut.
pub spec fn is_after(road: Project, haul: Haul, cut: SiteId) -> Bool {
  (road.sites.get(Int(haul.from)) is some(origin) and origin.after.has(cut))
    or (road.sites.get(Int(haul.to)) is some(target) and target.after.has(cut))
}

// The day by which some hauls need a cut to be dug out.
spec fn needed_by(road: Project, hauls: [Haul], cut: SiteId) -> Date {
  claim every haul in hauls {
    if is_after(road, haul, cut) { result <= haul.due }
  }

  claim result == last_day or any haul in hauls { is_after(road, haul, cut) and haul.due == result }

  haul = hauls.last() else return last_day
  others = needed_by(road, hauls[..hauls.size - 1], cut)
  if is_after(road, haul, cut) { min(haul.due, others) } else { others }
}

// Whether one haul brings a share that another takes out of a pile, and is due on the soonest of
// four dates: the last day of each of its own sites, the other's "Finish by", and the day by which
// the hauls of the whole list need its cut to be dug out.
spec fn brings_for(
  road: Project,
  whole: [Haul],
  inward: Haul,
  outward: Haul,
  share: Share,
) -> Bool {
  inward.from == share.source
    and inward.to == outward.from
    and inward.soil == outward.soil
    and road.sites.get(Int(inward.from)) is some(origin)
    and road.sites.get(Int(inward.to)) is some(yard)
    and inward.due == min(
      min(outward.due, needed_by(road, whole, inward.from)),
      min(origin.window.last, yard.window.last),
    )
}

// What one haul takes out of a pile, of the soil that another brought to it.
spec fn passed_on(road: Project, whole: [Haul], inward: Haul, outward: Haul) -> Int {
  outward.shares.sum(share => if brings_for(road, whole, inward, outward, share) {
    share.dug.units
  } else {
    0
  })
}

spec fn taken_out(road: Project, whole: [Haul], hauls: [Haul], inward: Haul) -> Int {
  hauls.sum(outward => passed_on(road, whole, inward, outward))
}

// All the soil in a haul to a pile has that haul's date, and soil with one date is one haul.
pub proof fn piled_soil_is_due_on_time(plan: Plan, at: Size, haul: Haul) {
  require plan.hauls.get(at) == haul

  claim if role_of(plan.road, haul.to) is :yard(_) {
    taken_out(plan.road, plan.hauls, plan.hauls, haul) == dug_in(haul)
  }

  claim if role_of(plan.road, haul.from) is :yard(_) {
    every share in haul.shares {
      plan.hauls.count(inward => brings_for(plan.road, plan.hauls, inward, haul, share)) == 1
        and any earlier in 0..at {
          brings_for(plan.road, plan.hauls, plan.hauls[earlier], haul, share)
        }
    }
  }

  prove Rule.piles_are_stocked_on_time.holds(plan.road, plan.hauls)
}

// No two hauls take the same soil out of the same yard to the same place.
pub proof fn piled_soil_leaves_together(plan: Plan, one: Size, other: Size) {
  require one < plan.hauls.size, other < plan.hauls.size, one != other

  spec a = plan.hauls[one]
  spec b = plan.hauls[other]
  claim if role_of(plan.road, a.from) is :yard(_) {
    a.from != b.from or a.soil != b.soil or a.to != b.to
  }

  prove Rule.piled_soil_leaves_together.holds(plan.road, plan.hauls)
}

// What a haul has to bring to a pile by a day, though both of its sites stay open after that, and
// nothing that waits for its cut is due by then.
spec fn hurried_in(
  road: Project,
  whole: [Haul],
  haul: Haul,
  yard: SiteId,
  soil: SoilId,
  day: Date,
) -> Int {
  could_wait = road.sites.get(Int(haul.from)) is some(origin)
    and road.sites.get(Int(haul.to)) is some(target)
    and day < origin.window.last
    and day < target.window.last
    and not whole.any(other => is_after(road, other, haul.from) and other.due <= day)
  if haul.to == yard and haul.soil == soil and haul.due <= day and could_wait {
    dug_in(haul)
  } else {
    0
  }
}

spec fn due_out(haul: Haul, yard: SiteId, soil: SoilId, day: Date) -> Int {
  if haul.from == yard and haul.soil == soil and haul.due <= day { dug_in(haul) } else { 0 }
}

// By any day, no more soil is hurried into a pile than has to be taken out of it.
pub proof fn piles_are_not_hurried(plan: Plan, yard: SiteId, soil: SoilId, day: Date) {
  require role_of(plan.road, yard) is :yard(_)

  claim plan.hauls.sum(haul => hurried_in(plan.road, plan.hauls, haul, yard, soil, day))
    <= plan.hauls.sum(haul => due_out(haul, yard, soil, day))

  spec road = plan.road
  spec hauls = plan.hauls
  cuts_are_emptied(plan, yard)
  prove every haul in hauls { is_matched_anywhere(road, hauls, haul) }
  in_equals_out(road, hauls, hauls, inward => hurried_in(road, hauls, inward, yard, soil, day) > 0)
  prove every haul in hauls {
    drawn(road, hauls, hauls, inward => hurried_in(road, hauls, inward, yard, soil, day) > 0, haul)
      <= due_out(haul, yard, soil, day)
  } by {
    drawn_is_counted(
      road,
      hauls,
      hauls,
      inward => hurried_in(road, hauls, inward, yard, soil, day) > 0,
      haul,
    )
  }
}

// How much of a soil some sites have in their cuts.
spec fn in_cuts(sites: [Site], soil: SoilId) -> Int {
  sites.sum(site => if site.role is :cut(cut) and cut.soil == soil { cut.volume.units } else { 0 })
}

// This goes by what the pit has, and not by what the haul is said to carry.
spec fn bought(road: Project, haul: Haul, soil: SoilId) -> Int {
  if role_of(road, haul.from) is :pit(pit) and pit.soil == soil { dug_in(haul) } else { 0 }
}

spec fn comes_to_rest(road: Project, haul: Haul, soil: SoilId) -> Bool {
  haul.soil == soil and role_of(road, haul.to) is :layer(_) | :dump(_)
}

spec fn delivered(road: Project, haul: Haul, soil: SoilId) -> Int {
  if comes_to_rest(road, haul, soil) { dug_in(haul) } else { 0 }
}

// Of each soil, exactly what the cuts hold and the pits sell ends up in layers and dumps.
pub proof fn every_cubic_meter_is_accounted_for(plan: Plan, soil: SoilId) {
  claim in_cuts(plan.road.sites, soil) + plan.hauls.sum(haul => bought(plan.road, haul, soil))
    == plan.hauls.sum(haul => delivered(plan.road, haul, soil))

  sites_are_cleared(plan, soil, plan.road.sites.size)
}

// These volumes are in ten-thousandths of a cubic meter, so that a product with a factor is exact.
pub proof fn compaction_is_applied_once(plan: Plan, id: SoilId, soil: Soil) {
  require plan.road.soils.get(Int(id)) == soil

  // Soil isn't compacted in a pile. Where it comes to rest it's compacted by its own factor, and
  // then each cut's or pit's share is rounded up or down to a whole cubic meter.
  claim every haul in plan.hauls {
    if role_of(plan.road, haul.to) is :yard(_) { placed_by(haul) == 0 }
  }

  claim every haul in plan.hauls {
    if comes_to_rest(plan.road, haul, id) {
      every share in haul.shares {
        (share.placed - 1) * 10_000
            < share.dug.units * soil.factor.units
            < (share.placed + 1) * 10_000
          and haul.shares.count(other => other.source == share.source) == 1
      }
    }
  }

  // So however the soil travels, all that's placed is all that's dug times the factor, to within
  // that rounding.
  spec dug = in_cuts(plan.road.sites, id) + plan.hauls.sum(haul => bought(plan.road, haul, id))
  spec placed = plan.hauls.sum(haul => if haul.soil == id { placed_by(haul) } else { 0 })
  spec shares =
    plan.hauls.sum(haul => if comes_to_rest(plan.road, haul, id) { haul.shares.size } else { 0 })
  claim (placed - shares) * 10_000 <= dug * soil.factor.units <= (placed + shares) * 10_000

  prove Rule.compaction_is_applied_once.holds(plan.road, plan.hauls)
  every_cubic_meter_is_accounted_for(plan, id)
  roundings_add_up(plan.road, plan.hauls, id, soil.factor.units)
}

// Every layer ends up with exactly its volume.
pub proof fn layers_are_full(plan: Plan, site: SiteId) {
  claim if role_of(plan.road, site) is :layer(layer) { received(plan.hauls, site) == layer.volume }

  prove Rule.layers_are_full.holds(plan.road, plan.hauls)
}

// A haul waits for those listed before it that fill a layer below its own, that dig a cut that it's
// after, or that add to the pile that it takes from and are due no later. `order_is_safe` shows
// that it needn't wait for any other.
spec fn waits_for(road: Project, later: Haul, earlier: Haul) -> Bool {
  is_beneath(road, earlier.to, later.to)
    or is_after(road, later, earlier.from)
    or (role_of(road, later.from) is :yard(_)
      and earlier.to == later.from
      and earlier.soil == later.soil
      and earlier.due <= later.due)
}

// Whichever of their days a crew has chosen for the hauls so far, it has a day for the next that's
// no sooner than any that it waits for.
pub proof fn deadlines_leave_time(plan: Plan, days: [Date], next: Haul) {
  require plan.hauls.get(days.size) == next
  require every at, day in days { plan.hauls[at].day <= day <= plan.hauls[at].due }

  claim any day: Date {
    next.day <= day <= next.due and every at, chosen in days {
      if waits_for(plan.road, next, plan.hauls[at]) { chosen <= day }
    }
  }

  prove Rule.deadlines_leave_time.holds(plan.road, plan.hauls)
  prove every at, chosen in days {
    if waits_for(plan.road, next, plan.hauls[at]) { chosen <= next.due }
  }
}

// The hauls among the first `count` that a crew has done.
spec fn finished(hauls: [Haul], is_done: [Bool], count: Int) -> [Haul] {
  if count <= 0 { return [] }
  before = finished(hauls, is_done, count - 1)
  if is_done.get(count - 1) == true and hauls.get(count - 1) is some(haul) {
    before + [haul]
  } else {
    before
  }
}

// A crew may work in any order, so long as no haul is done before those that it waits for.
pub proof fn order_is_safe(plan: Plan, is_done: [Bool], site: SiteId, soil: SoilId) {
  require is_done.size == plan.hauls.size
  require every later in 0..is_done.size {
    every earlier in 0..later {
      if is_done[later] and waits_for(plan.road, plan.hauls[later], plan.hauls[earlier]) {
        is_done[earlier]
      }
    }
  }

  spec done = finished(plan.hauls, is_done, is_done.size)

  // No pile is overdrawn, and a layer is complete if one above it has been begun.
  claim if role_of(plan.road, site) is :yard(_) { piled(done, site, soil) >= 0 }
  claim every at, haul in plan.hauls {
    if is_done[at] and is_beneath(plan.road, site, haul.to) {
      role_of(plan.road, site) is :layer(lower) and received(done, site) == lower.volume
    }
  }

  if role_of(plan.road, site) is :yard(_) {
    cuts_are_emptied(plan, site)
    prove Rule.piles_are_stocked_on_time.holds(plan.road, plan.hauls)
    prove every outward in done {
      if outward.from == site {
        every share in outward.shares {
          any inward in done { brings_for(plan.road, plan.hauls, inward, outward, share) }
        }
      }
    } by {
      finished_has(plan.hauls, is_done, is_done.size)
    }

    prove every inward in done {
      if inward.to == site {
        taken_out(plan.road, plan.hauls, done, inward) <= dug_in(inward)
      }
    } by {
      finished_has(plan.hauls, is_done, is_done.size)
      less_is_taken_out(plan.road, plan.hauls, is_done, inward, is_done.size)
    }

    finished_has(plan.hauls, is_done, is_done.size)
    pile_lasts(plan.road, plan.hauls, done, site, soil)
  }

  prove every at, haul in plan.hauls {
    if is_done[at] and is_beneath(plan.road, site, haul.to) {
      role_of(plan.road, site) is :layer(lower) and received(done, site) == lower.volume
    }
  } by {
    lower_layers_come_first(plan, at, site)
    layers_are_full(plan, site)
    all_has_arrived(plan.hauls, is_done, site, is_done.size)
  }
}

// The listed order is one in which the plan can be worked.
pub proof fn cuts_in_the_way_come_first(plan: Plan, at: Size, site: SiteId) {
  require at < plan.hauls.size and is_after(plan.road, plan.hauls[at], site)

  // When a haul is reached, each cut that it's after has already given its whole volume.
  claim if role_of(plan.road, site) is :cut(cut) {
    given(plan.hauls[..at], site) == cut.volume.units
  }

  // Nothing comes out of that cut in this haul or a later one, from a later day, or by a later
  // date.
  claim every position, haul in plan.hauls {
    if haul.from == site {
      position < at and haul.day <= plan.hauls[at].day and haul.due <= plan.hauls[at].due
    }
  }

  cuts_are_emptied(plan, site)
  prove Rule.cuts_in_the_way_come_first.holds(plan.road, plan.hauls)
}

// Whatever else a crew has done, if it has done the hauls that the next one waits for, then every
// cut that either end of that haul is after has been dug out.
pub proof fn nothing_is_begun_over_a_cut(plan: Plan, is_done: [Bool], next: Size, site: SiteId) {
  require next < plan.hauls.size == is_done.size
  require every earlier in 0..next {
    if waits_for(plan.road, plan.hauls[next], plan.hauls[earlier]) { is_done[earlier] }
  }

  spec done = finished(plan.hauls, is_done, is_done.size)
  claim every end in [plan.hauls[next].from, plan.hauls[next].to] {
    if plan.road.sites.get(Int(end)) is some(begun)
        and begun.after.has(site)
        and role_of(plan.road, site) is :cut(cut) {
      given(done, site) == cut.volume.units
    }
  }

  if is_after(plan.road, plan.hauls[next], site) {
    cuts_are_emptied(plan, site)
    all_has_left(plan.hauls, is_done, site, is_done.size)
  }
}
