// The rules that a haul list has to keep. The planner proposes a list, and this module decides
// whether it's a plan. It shares no logic with the planner, so that one slip can't fool both.
part promises, lemmas

import time { Date }
import ./project {
  Dug, Layer, MachineId, Project, Role, Site, SiteId, Soil, SoilId, last_day, product_scale,
}

// Moves one soil with one kind of machine.
pub data Haul {
  from: SiteId,
  to: SiteId,
  soil: SoilId,
  machine: MachineId,
  day: Date,            // the first day on which it can be done
  due: Date,            // and the last
  shares: List<Share>,  // Only a haul out of a pile can have more than one.
}

// The soil in a haul that comes from one cut or pit. It's rounded and charged by itself.
pub data Share {
  source: SiteId,  // where it's dug, which differs from the haul's `from` if it has been piled
  dug: Dug,
  placed: Int,  // the compacted volume, which is 0 on the way to a pile
}

pub fn Haul.dug(self) -> Dug {
  claim result.units == dug_in(self)

  @shares.sum(share => share.dug)
}

pub fn Haul.placed(self) -> Int {
  claim result == placed_by(self)

  @shares.sum(share => share.placed)
}

// The hauls are in the order in which they're to be done.
pub type Plan { pub readonly road: Project, pub readonly hauls: List<Haul> }
  claim every rule in Rule.all { rule.holds(@road, @hauls) }

pub type Rule =
  | all_soil_is_accounted_for
  | piles_are_temporary
  | piles_are_stocked_on_time
  | piled_soil_leaves_together
  | compaction_is_applied_once
  | layers_are_full
  | soil_suits_its_layer
  | bridges_are_open
  | lower_layers_come_first
  | cuts_in_the_way_come_first
  | dates_are_kept
  | deadlines_leave_time
  | limits_are_kept
  | machines_can_reach

// The only way to make a Plan. It fails with the first rule that the hauls break.
pub fn Plan.checked(road: Project, take hauls: List<Haul>) -> Plan fails Rule {
  claim succeeds == Rule.all.all(rule => rule.holds(road, old hauls))
  claim if succeeds { result.road == road and result.hauls == old hauls }

  if Rule.all.first_where(rule => not rule.holds(road, hauls)) is some(broken) { fail broken }
  Plan { road, hauls }
}

fn Rule.holds(self, road: Project, hauls: [Haul]) -> Bool {
  match self {
    :all_soil_is_accounted_for => {
      hauls.all(haul => has_proper_ends(road, haul) and has_proper_shares(haul))
        and are_cuts_emptied(road, hauls)
    }
    :piles_are_temporary => are_piles_temporary(road, hauls)
    :piles_are_stocked_on_time => are_piles_stocked_on_time(road, hauls)
    :piled_soil_leaves_together => does_piled_soil_leave_together(road, hauls)
    :compaction_is_applied_once => hauls.all(haul => is_compacted_once(road, haul))
    :layers_are_full => are_layers_full(road, hauls)
    :soil_suits_its_layer => hauls.all(haul => is_soil_suited(road, haul))
    :bridges_are_open => hauls.all(haul => are_bridges_open(road, haul))
    :lower_layers_come_first => are_layers_in_order(road, hauls)
    :cuts_in_the_way_come_first => is_digging_in_order(road, hauls)
    :dates_are_kept => are_dates_kept(road, hauls)
    :deadlines_leave_time => do_deadlines_leave_time(road, hauls)
    :limits_are_kept => are_limits_kept(road, hauls)
    :machines_can_reach => hauls.all(haul => is_within_reach(road, haul))
  }
}

fn dug_from(hauls: [Haul], site: SiteId) -> Dug {
  hauls.sum(haul => if haul.from == site { haul.dug() } else { Dug(0) })
}

fn placed_in(hauls: [Haul], site: SiteId) -> Int {
  hauls.sum(haul => if haul.to == site { haul.placed() } else { 0 })
}

// How much of a soil is in a yard after these hauls.
fn pile_size(hauls: [Haul], yard: SiteId, soil: SoilId) -> Dug {
  claim result.units == piled(hauls, yard, soil)

  arrived =
    hauls.sum(haul => if haul.to == yard and haul.soil == soil { haul.dug() } else { Dug(0) })
  left =
    hauls.sum(haul => if haul.from == yard and haul.soil == soil { haul.dug() } else { Dug(0) })
  arrived - left
}

// Whether a haul takes some soil from where it's found to where it can be left.
fn has_proper_ends(road: Project, haul: Haul) -> Bool {
  is_dug_there = haul.shares.all(share => share.source == haul.from)
  is_found_there = match road.sites[haul.from].role {
    :cut(cut) => cut.soil == haul.soil and is_dug_there
    :pit(pit) => pit.soil == haul.soil and is_dug_there
    :yard(_) => true
    :layer(_) | :dump(_) => false
  }

  is_found_there and road.sites[haul.to].role is :layer(_) | :dump(_) | :yard(_)
}

// Whether a haul carries something, and has just one share for each cut or pit that it comes from.
fn has_proper_shares(haul: Haul) -> Bool {
  not haul.shares.is_empty() and haul.shares.all(share => {
    share.dug > 0 and haul.shares.count(other => other.source == share.source) == 1
  })
}

fn are_cuts_emptied(road: Project, hauls: [Haul]) -> Bool {
  for id: SiteId, site in road.sites {
    if site.role is :cut(cut) and dug_from(hauls, id) != cut.volume { return false }
  }

  true
}

fn are_piles_temporary(road: Project, hauls: [Haul]) -> Bool {
  claim if result {
    every at in 0..hauls.size { keeps_piles(road, hauls, at) }
  }

  for at, haul in hauls {
    is_overdrawn = road.sites[haul.from].role is :yard(_)
      and pile_size(hauls[..at], haul.from, haul.soil) < haul.dug()
    is_left_behind =
      road.sites[haul.to].role is :yard(_) and pile_size(hauls, haul.to, haul.soil) != 0
    if is_overdrawn or is_left_behind { return false }
  }

  true
}

// Each share of a haul from a pile has one earlier haul that brings it, and that brings nothing but
// such shares.
fn are_piles_stocked_on_time(road: Project, hauls: [Haul]) -> Bool {
  claim if result {
    every at in 0..hauls.size { is_matched(road, hauls, at) }
  }

  for at, haul in hauls {
    if road.sites[haul.from].role is :yard(_) and not is_stocked(road, hauls, at) { return false }

    if road.sites[haul.to].role is :yard(_) {
      taken = hauls.sum(outward => outward.shares.sum(share => {
        if stocks(road, hauls, haul, outward, share) { share.dug } else { Dug(0) }
      }))

      if taken != haul.dug() { return false }
    }
  }

  true
}

fn is_stocked(road: Project, hauls: [Haul], at: Size) -> Bool {
  claim if result {
    is_brought_once(road, hauls, hauls[at]) and is_brought_before(road, hauls, hauls[at], at)
  }

  haul = hauls[at]
  for share in haul.shares {
    if not hauls[..at].any(inward => stocks(road, hauls, inward, haul, share)) { return false }
    if hauls.count(inward => stocks(road, hauls, inward, haul, share)) != 1 { return false }
  }

  true
}

// Whether one haul brings a share that another takes out, and is due just when that has to be in.
fn stocks(road: Project, hauls: [Haul], inward: Haul, outward: Haul, share: Share) -> Bool {
  claim result == brings_for(road, hauls, inward, outward, share)

  if (inward.from, inward.to, inward.soil) != (share.source, outward.from, outward.soil) {
    return false
  }

  sites_allow = min(road.sites[inward.from].window.last, road.sites[inward.to].window.last)
  inward.due == min(sites_allow, min(outward.due, soonest_waiting(road, hauls, inward.from)))
}

// The soonest that any haul that waits for a cut is due.
fn soonest_waiting(road: Project, hauls: [Haul], cut: SiteId) -> Date {
  claim result == needed_by(road, hauls, cut)

  var soonest = last_day
  for haul in hauls {
    if haul.due < soonest and names_cut(road, haul, cut) { soonest = haul.due }
  }

  soonest
}

// Whether the site at either end of a haul is after a cut.
fn names_cut(road: Project, haul: Haul, cut: SiteId) -> Bool {
  claim result == is_after(road, haul, cut)

  road.sites[haul.from].after.has(cut) or road.sites[haul.to].after.has(cut)
}

fn does_piled_soil_leave_together(road: Project, hauls: [Haul]) -> Bool {
  every at, haul in hauls {
    road.sites[haul.from].role is not :yard(_)
      or hauls[..at].all(
        other => (other.from, other.to, other.soil) != (haul.from, haul.to, haul.soil)
      )
  }
}

// Each share's placed volume is rounded, so it may be off by less than a cubic meter.
fn is_compacted_once(road: Project, haul: Haul) -> Bool {
  if road.sites[haul.to].role is :yard(_) { return haul.shares.all(share => share.placed == 0) }
  factor = road.soils[haul.soil].factor
  haul.shares.all(share => {
    (share.placed * product_scale - share.dug.units * factor.units).abs() < product_scale
  })
}

fn are_layers_full(road: Project, hauls: [Haul]) -> Bool {
  claim if result {
    every id: SiteId {
      if role_of(road, id) is :layer(layer) { received(hauls, id) == layer.volume }
    }
  }

  for id: SiteId, site in road.sites {
    if site.role is :layer(layer) and placed_in(hauls, id) != layer.volume { return false }
  }

  true
}

fn is_soil_suited(road: Project, haul: Haul) -> Bool {
  :layer(layer) = road.sites[haul.to].role else return true
  if not road.soils[haul.soil].is_suitable and bears_road(road, layer) { return false }
  layer.only.is_empty() or layer.only.has(haul.soil)
}

// Whether a layer, or any above it, carries the road.
fn bears_road(road: Project, layer: Layer) -> Bool {
  layer.carries_road or road.sites.any(site => {
    site.role is :layer(upper)
      and upper.fill == layer.fill
      and upper.level > layer.level
      and upper.carries_road
  })
}

fn are_bridges_open(road: Project, haul: Haul) -> Bool {
  origin = road.sites[haul.from].stretch
  target = road.sites[haul.to].stretch
  low = min(origin.from, target.from)
  high = max(origin.to, target.to)
  not road.bridges.any(bridge => low < bridge.station < high and haul.day < bridge.opens)
}

fn are_layers_in_order(road: Project, hauls: [Haul]) -> Bool {
  claim if result { is_bottom_up(road, hauls) }

  var top_levels = Map<Int, Int>()  // the highest level that each fill has reached
  for at, haul in hauls {
    invariant every done in hauls[..at] {
      if role_of(road, done.to) is :layer(laid) {
        top_levels.get(laid.fill) is some(top) and laid.level <= top
      }
    }

    :layer(layer) = road.sites[haul.to].role else continue
    if top_levels.get(layer.fill) is some(top) and layer.level < top { return false }
    top_levels[layer.fill] = layer.level
  }

  true
}

// Once a haul that waits for a cut is reached, nothing more comes out of that cut, even in that
// haul.
fn is_digging_in_order(road: Project, hauls: [Haul]) -> Bool {
  claim if result { is_dug_in_order(road, hauls) }

  var dug_out = Set<SiteId>()
  for at, haul in hauls {
    invariant is_dug_in_order(road, hauls[..at])
    invariant every done in hauls[..at] {
      every cut: SiteId {
        if is_after(road, done, cut) { dug_out.has(cut) }
      }
    }

    dug_out.extend(road.sites[haul.from].after)
    dug_out.extend(road.sites[haul.to].after)
    if dug_out.has(haul.from) { return false }
  }

  true
}

// The list has to be in order of its days too, since other rules go by its order.
fn are_dates_kept(road: Project, hauls: [Haul]) -> Bool {
  claim if result { is_in_order_of_days(hauls) }
  claim if result {
    every haul in hauls { is_on_open_days(road, haul) }
  }

  var today = road.start
  for at, haul in hauls {
    invariant is_in_order_of_days(hauls[..at]) and every done in hauls[..at] { done.day <= today }

    windows = [road.sites[haul.from].window, road.sites[haul.to].window]
    is_in_time = windows.all(window => window.first <= haul.day <= haul.due <= window.last)
    if haul.day < today or not is_in_time { return false }
    today = haul.day
  }

  true
}

// A haul may be left until it's due, so it can't be due after one to a layer above it, or one that
// waits for its cut.
fn do_deadlines_leave_time(road: Project, hauls: [Haul]) -> Bool {
  every at, later in hauls {
    hauls[..at].all(earlier => earlier.due <= later.due or not must_follow(road, later, earlier))
  }
}

fn must_follow(road: Project, later: Haul, earlier: Haul) -> Bool {
  if names_cut(road, later, earlier.from) { return true }
  road.sites[earlier.to].role is :layer(lower)
    and road.sites[later.to].role is :layer(upper)
    and upper.fill == lower.fill
    and upper.level > lower.level
}

fn are_limits_kept(road: Project, hauls: [Haul]) -> Bool {
  for id: SiteId, site in road.sites {
    if site.role is :pit(pit) and pit.limit is some(limit) and dug_from(hauls, id) > limit {
      return false
    }

    if site.role is :dump(dump) and dump.limit is some(limit) and placed_in(hauls, id) > limit {
      return false
    }
  }

  true
}

fn is_within_reach(road: Project, haul: Haul) -> Bool {
  reach = road.machines[haul.machine].reach else return true
  origin = road.sites[haul.from]
  target = road.sites[haul.to]
  along =
    (origin.stretch.from + origin.stretch.to) / 2 - (target.stretch.from + target.stretch.to) / 2
  origin.offset + along.abs() + target.offset <= reach
}
