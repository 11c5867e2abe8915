// What lies between the checks in rules.stet and the claims in promises.stet. Nothing here is
// needed to understand what's promised.
part of rules

spec fn is_bottom_up(road: Project, hauls: [Haul]) -> Bool {
  every later in 0..hauls.size {
    every earlier in 0..later { not is_beneath(road, hauls[later].to, hauls[earlier].to) }
  }
}

spec fn is_in_order_of_days(hauls: [Haul]) -> Bool {
  every later in 0..hauls.size {
    every earlier in 0..later { hauls[earlier].day <= hauls[later].day }
  }
}

spec fn is_on_open_days(road: Project, haul: Haul) -> Bool {
  road.sites.get(Int(haul.from)) is some(origin)
    and road.sites.get(Int(haul.to)) is some(target)
    and road.start <= haul.day <= haul.due
    and origin.window.first <= haul.day
    and haul.due <= origin.window.last
    and target.window.first <= haul.day
    and haul.due <= target.window.last
}

// A pile that this haul takes from has enough by then, and one that it adds to ends up empty.
spec fn keeps_piles(road: Project, hauls: [Haul], at: Int) -> Bool {
  Haul { from, to, soil, dug, .. } = hauls.get(at) else return true
  (role_of(road, from) is not :yard(_) or piled(hauls[..at], from, soil) >= dug.units)
    and (role_of(road, to) is not :yard(_) or piled(hauls, to, soil) == 0)
}

// What a haul takes from the cuts and yards among the first `count` sites, less what it brings.
spec fn outflow(road: Project, haul: Haul, soil: SoilId, count: Int) -> Int {
  leaves = Int(haul.from) < count and role_of(road, haul.from) is :cut(_) | :yard(_)
  arrives = Int(haul.to) < count and role_of(road, haul.to) is :yard(_)
  if haul.soil != soil or leaves == arrives {
    0
  } else if leaves {
    haul.dug.units
  } else {
    -haul.dug.units
  }
}

// Adds up the cuts and the yards one site at a time.
proof fn sites_are_cleared(plan: Plan, soil: SoilId, count: Int) {
  require 0 <= count <= plan.road.sites.size
  claim plan.hauls.sum(haul => outflow(plan.road, haul, soil, count))
    == in_cuts(plan.road.sites[..count], soil)

  if count > 0 {
    sites_are_cleared(plan, soil, count - 1)
    site = SiteId(count - 1)
    road = plan.road

    if role_of(road, site) is :yard(_) {
      piles_are_temporary(plan, site, soil)

      sum_of_parts(
        plan.hauls,
        haul => outflow(road, haul, soil, count - 1),
        haul => outflow(road, haul, soil, count),
        haul => change_to_pile(haul, site, soil),
      )
    } else if role_of(road, site) is :cut(cut) and cut.soil == soil {
      cuts_are_emptied(plan, site)
      prove every haul in plan.hauls {
        outflow(road, haul, soil, count)
          == outflow(road, haul, soil, count - 1)
            + if haul.from == site { haul.dug.units } else { 0 }
      }
    }
  }
}

proof fn sum_of_parts(
  hauls: [Haul],
  whole: fn(Haul) -> Int,
  a: fn(Haul) -> Int,
  b: fn(Haul) -> Int,
) {
  require every haul in hauls { whole(haul) == a(haul) + b(haul) }
  claim hauls.sum(whole) == hauls.sum(a) + hauls.sum(b)
}

proof fn roundings_add_up(road: Project, hauls: [Haul], soil: SoilId, factor: Int) {
  require every haul in hauls {
    if comes_to_rest(road, haul, soil) {
      (haul.placed - 1) * 10_000 < haul.dug.units * factor < (haul.placed + 1) * 10_000
    } else {
      haul.soil != soil or haul.placed == 0
    }
  }

  spec dug = hauls.sum(haul => delivered(road, haul, soil))
  spec placed = hauls.sum(haul => if haul.soil == soil { haul.placed } else { 0 })
  spec deliveries = hauls.count(haul => comes_to_rest(road, haul, soil))
  claim (placed - deliveries) * 10_000 <= dug * factor <= (placed + deliveries) * 10_000

  if hauls.size > 0 {
    roundings_add_up(road, hauls[..hauls.size - 1], soil, factor)
  }
}

// While every haul to a pile is done, leaving out hauls from it only makes it larger.
proof fn pile_lasts(hauls: [Haul], is_done: [Bool], yard: SiteId, soil: SoilId, count: Int) {
  require 0 <= count <= hauls.size == is_done.size
  require every haul in hauls { haul.dug > 0 }
  require every end in 0..=hauls.size { piled(hauls[..end], yard, soil) >= 0 }
  require every later in 0..hauls.size {
    every earlier in 0..later {
      if is_done[later]
          and hauls[later].from == yard
          and hauls[later].soil == soil
          and hauls[earlier].to == yard
          and hauls[earlier].soil == soil {
        is_done[earlier]
      }
    }
  }

  spec size = piled(finished(hauls, is_done, count), yard, soil)
  claim size >= 0
  claim size >= piled(hauls[..count], yard, soil) or any at in 0..count {
    not is_done[at] and hauls[at].to == yard and hauls[at].soil == soil
  }

  if count > 0 { pile_lasts(hauls, is_done, yard, soil, count - 1) }
}

proof fn all_has_arrived(hauls: [Haul], is_done: [Bool], site: SiteId, count: Int) {
  require 0 <= count <= hauls.size == is_done.size
  require every at, haul in hauls {
    if haul.to == site { is_done[at] }
  }

  claim received(finished(hauls, is_done, count), site) == received(hauls[..count], site)

  if count > 0 { all_has_arrived(hauls, is_done, site, count - 1) }
}
