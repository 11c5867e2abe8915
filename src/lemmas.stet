// What lies between the checks in rules.stet and the claims in promises.stet. Nothing here is
// needed to understand what's promised.
part of rules

spec fn is_bottom_up(road: Project, hauls: [Haul]) -> Bool {
  every later in 0..hauls.size {
    every earlier in 0..later { not is_beneath(road, hauls[later].to, hauls[earlier].to) }
  }
}

spec fn is_dug_in_order(road: Project, hauls: [Haul]) -> Bool {
  every later in 0..hauls.size {
    every earlier in 0..=later { not is_after(road, hauls[earlier], hauls[later].from) }
  }
}

spec fn is_in_order_of_days(hauls: [Haul]) -> Bool {
  every later in 0..hauls.size {
    every earlier in 0..later { hauls[earlier].day <= hauls[later].day }
  }
}

spec fn is_on_open_days(road: Project, haul: Haul) -> Bool {
  road.sites.get(Int(haul.from)) is some(origin)
    and road.sites.get(Int(haul.to)) is some(target)
    and road.start <= haul.day <= haul.due
    and origin.window.first <= haul.day
    and haul.due <= origin.window.last
    and target.window.first <= haul.day
    and haul.due <= target.window.last
}

// A pile that this haul takes from has enough by then, and one that it adds to ends up empty.
spec fn keeps_piles(road: Project, hauls: [Haul], at: Int) -> Bool {
  haul = hauls.get(at) else return true
  Haul { from, to, soil, .. } = haul
  (role_of(road, from) is not :yard(_) or piled(hauls[..at], from, soil) >= dug_in(haul))
    and (role_of(road, to) is not :yard(_) or piled(hauls, to, soil) == 0)
}

// What a haul takes from the cuts and yards among the first `count` sites, less what it brings.
spec fn outflow(road: Project, haul: Haul, soil: SoilId, count: Int) -> Int {
  leaves = Int(haul.from) < count and role_of(road, haul.from) is :cut(_) | :yard(_)
  arrives = Int(haul.to) < count and role_of(road, haul.to) is :yard(_)
  if haul.soil != soil or leaves == arrives {
    0
  } else if leaves {
    dug_in(haul)
  } else {
    -dug_in(haul)
  }
}

// Adds up the cuts and the yards one site at a time.
proof fn sites_are_cleared(plan: Plan, soil: SoilId, count: Int) {
  require 0 <= count <= plan.road.sites.size
  claim plan.hauls.sum(haul => outflow(plan.road, haul, soil, count))
    == in_cuts(plan.road.sites[..count], soil)

  if count > 0 {
    sites_are_cleared(plan, soil, count - 1)
    site = SiteId(count - 1)
    road = plan.road

    if role_of(road, site) is :yard(_) {
      piles_are_temporary(plan, site, soil)

      sum_of_parts(
        plan.hauls,
        haul => outflow(road, haul, soil, count - 1),
        haul => outflow(road, haul, soil, count),
        haul => change_to_pile(haul, site, soil),
      )
    } else if role_of(road, site) is :cut(cut) and cut.soil == soil {
      cuts_are_emptied(plan, site)
      prove every haul in plan.hauls {
        outflow(road, haul, soil, count)
          == outflow(road, haul, soil, count - 1) + if haul.from == site { dug_in(haul) } else { 0 }
      }
    }
  }
}

proof fn sum_of_parts(
  hauls: [Haul],
  whole: fn(Haul) -> Int,
  a: fn(Haul) -> Int,
  b: fn(Haul) -> Int,
) {
  require every haul in hauls { whole(haul) == a(haul) + b(haul) }
  claim hauls.sum(whole) == hauls.sum(a) + hauls.sum(b)
}

proof fn roundings_add_up(road: Project, hauls: [Haul], soil: SoilId, factor: Int) {
  require every haul in hauls {
    if comes_to_rest(road, haul, soil) {
      every share in haul.shares {
        (share.placed - 1) * 10_000 < share.dug.units * factor < (share.placed + 1) * 10_000
      }
    } else {
      haul.soil != soil or placed_by(haul) == 0
    }
  }

  spec dug = hauls.sum(haul => delivered(road, haul, soil))
  spec placed = hauls.sum(haul => if haul.soil == soil { placed_by(haul) } else { 0 })
  spec shares =
    hauls.sum(haul => if comes_to_rest(road, haul, soil) { haul.shares.size } else { 0 })
  claim (placed - shares) * 10_000 <= dug * factor <= (placed + shares) * 10_000

  if hauls.size > 0 {
    roundings_add_up(road, hauls[..hauls.size - 1], soil, factor)
    last = hauls[hauls.size - 1]
    if comes_to_rest(road, last, soil) { shares_add_up(last.shares, factor) }
  }
}

proof fn shares_add_up(shares: [Share], factor: Int) {
  require every share in shares {
    (share.placed - 1) * 10_000 < share.dug.units * factor < (share.placed + 1) * 10_000
  }

  spec dug = shares.sum(share => share.dug.units)
  spec placed = shares.sum(share => share.placed)
  claim (placed - shares.size) * 10_000 <= dug * factor <= (placed + shares.size) * 10_000

  if shares.size > 0 { shares_add_up(shares[..shares.size - 1], factor) }
}

// If this haul takes from a pile, one earlier haul brings each share. If it adds to one, all that
// it brings is taken out again.
spec fn is_matched(road: Project, hauls: [Haul], at: Int) -> Bool {
  haul = hauls.get(at) else return true
  is_matched_anywhere(road, hauls, haul)
    and (role_of(road, haul.from) is not :yard(_) or is_brought_before(road, hauls, haul, at))
}

spec fn is_brought_before(road: Project, hauls: [Haul], haul: Haul, at: Int) -> Bool {
  every share in haul.shares {
    any earlier in 0..min(at, hauls.size) { brings_for(road, hauls, hauls[earlier], haul, share) }
  }
}

spec fn is_brought_once(road: Project, hauls: [Haul], haul: Haul) -> Bool {
  every share in haul.shares {
    hauls.count(inward => brings_for(road, hauls, inward, haul, share)) == 1
  }
}

spec fn is_matched_anywhere(road: Project, hauls: [Haul], haul: Haul) -> Bool {
  (role_of(road, haul.from) is not :yard(_) or is_brought_once(road, hauls, haul))
    and (role_of(road, haul.to) is not :yard(_)
      or taken_out(road, hauls, hauls, haul) == dug_in(haul))
}

// What a haul takes out of a pile, of the soil that the chosen hauls bring.
spec fn drawn(
  road: Project,
  whole: [Haul],
  hauls: [Haul],
  is_chosen: fn(Haul) -> Bool,
  outward: Haul,
) -> Int {
  hauls.sum(inward => if is_chosen(inward) { passed_on(road, whole, inward, outward) } else { 0 })
}

proof fn drawn_is_counted(
  road: Project,
  whole: [Haul],
  hauls: [Haul],
  is_chosen: fn(Haul) -> Bool,
  outward: Haul,
) {
  require every share in outward.shares { share.dug > 0 }

  spec amount = drawn(road, whole, hauls, is_chosen, outward)
  claim amount >= 0
  claim if every share in outward.shares {
    hauls.count(inward => brings_for(road, whole, inward, outward, share)) <= 1
  } {
    amount <= dug_in(outward)
  }

  claim if every share in outward.shares {
    hauls.any(inward => is_chosen(inward) and brings_for(road, whole, inward, outward, share))
  } {
    amount >= dug_in(outward)
  }

  claim if every share in outward.shares {
    not hauls.any(inward => is_chosen(inward) and brings_for(road, whole, inward, outward, share))
  } {
    amount == 0
  }

  sum_by_rows_or_columns(
    hauls,
    outward.shares,
    (inward, share) => if is_chosen(inward) and brings_for(road, whole, inward, outward, share) {
      share.dug.units
    } else {
      0
    },
    inward => if is_chosen(inward) { passed_on(road, whole, inward, outward) } else { 0 },
    share => share_drawn(road, whole, hauls, is_chosen, outward, share),
  )
}

// The same for one share, which counts once for each chosen haul that brings it.
spec fn share_drawn(
  road: Project,
  whole: [Haul],
  hauls: [Haul],
  is_chosen: fn(Haul) -> Bool,
  outward: Haul,
  share: Share,
) -> Int {
  claim if share.dug > 0 { result >= 0 }
  claim if share.dug > 0
      and hauls.count(inward => brings_for(road, whole, inward, outward, share)) <= 1 {
    result <= share.dug.units
  }

  claim if hauls.any(
    inward => is_chosen(inward) and brings_for(road, whole, inward, outward, share)
  ) {
    share.dug <= 0 or result >= share.dug.units
  } else {
    result == 0
  }

  hauls.sum(inward => if is_chosen(inward) and brings_for(road, whole, inward, outward, share) {
    share.dug.units
  } else {
    0
  })
}

// The soil that some hauls bring to piles can be added up as it goes in, or as it comes out.
proof fn in_equals_out(road: Project, whole: [Haul], hauls: [Haul], is_chosen: fn(Haul) -> Bool) {
  claim hauls.sum(inward => if is_chosen(inward) {
    taken_out(road, whole, hauls, inward)
  } else {
    0
  }) == hauls.sum(outward => drawn(road, whole, hauls, is_chosen, outward))

  sum_by_rows_or_columns(
    hauls,
    hauls,
    (inward, outward) => if is_chosen(inward) {
      passed_on(road, whole, inward, outward)
    } else {
      0
    },
    inward => if is_chosen(inward) { taken_out(road, whole, hauls, inward) } else { 0 },
    outward => drawn(road, whole, hauls, is_chosen, outward),
  )
}

// Each haul from the pile has its soil brought, and no haul to it is counted on for too much.
proof fn pile_lasts(road: Project, whole: [Haul], done: [Haul], yard: SiteId, soil: SoilId) {
  require every haul in done {
    every share in haul.shares { share.dug > 0 }
  }

  require every outward in done {
    if outward.from == yard {
      every share in outward.shares {
        any inward in done { brings_for(road, whole, inward, outward, share) }
      }
    }
  }

  require every inward in done {
    if inward.to == yard { taken_out(road, whole, done, inward) <= dug_in(inward) }
  }

  claim piled(done, yard, soil) >= 0

  in_equals_out(road, whole, done, inward => adds_to(inward, yard, soil))
  prove every haul in done {
    drawn(road, whole, done, inward => adds_to(inward, yard, soil), haul)
      >= if haul.from == yard and haul.soil == soil { dug_in(haul) } else { 0 }
  } by {
    drawn_is_counted(road, whole, done, inward => adds_to(inward, yard, soil), haul)
  }

  sums_compare(
    done,
    haul => if adds_to(haul, yard, soil) { taken_out(road, whole, done, haul) } else { 0 },
    haul => drawn(road, whole, done, inward => adds_to(inward, yard, soil), haul),
    haul => change_to_pile(haul, yard, soil),
  )
}

spec fn adds_to(haul: Haul, yard: SiteId, soil: SoilId) -> Bool {
  haul.to == yard and haul.soil == soil
}

proof fn sums_compare(
  hauls: [Haul],
  less: fn(Haul) -> Int,
  a: fn(Haul) -> Int,
  b: fn(Haul) -> Int,
) {
  require every haul in hauls { less(haul) <= a(haul) + b(haul) }
  claim hauls.sum(less) <= hauls.sum(a) + hauls.sum(b)
}

proof fn finished_has(hauls: [Haul], is_done: [Bool], count: Int) {
  require 0 <= count <= hauls.size == is_done.size

  spec done = finished(hauls, is_done, count)
  claim every at in 0..count {
    if is_done[at] { done.has(hauls[at]) }
  }

  claim every haul in done {
    any at in 0..count { is_done[at] and hauls[at] == haul }
  }

  if count > 0 { finished_has(hauls, is_done, count - 1) }
}

proof fn less_is_taken_out(
  road: Project,
  hauls: [Haul],
  is_done: [Bool],
  inward: Haul,
  count: Int,
) {
  require 0 <= count <= hauls.size == is_done.size
  require every haul in hauls {
    every share in haul.shares { share.dug > 0 }
  }

  claim taken_out(road, hauls, finished(hauls, is_done, count), inward)
    <= taken_out(road, hauls, hauls[..count], inward)

  if count > 0 { less_is_taken_out(road, hauls, is_done, inward, count - 1) }
}

proof fn all_has_arrived(hauls: [Haul], is_done: [Bool], site: SiteId, count: Int) {
  require 0 <= count <= hauls.size == is_done.size
  require every at, haul in hauls {
    if haul.to == site { is_done[at] }
  }

  claim received(finished(hauls, is_done, count), site) == received(hauls[..count], site)

  if count > 0 { all_has_arrived(hauls, is_done, site, count - 1) }
}

proof fn all_has_left(hauls: [Haul], is_done: [Bool], site: SiteId, count: Int) {
  require 0 <= count <= hauls.size == is_done.size
  require every at, haul in hauls {
    if haul.from == site { is_done[at] }
  }

  claim given(finished(hauls, is_done, count), site) == given(hauls[..count], site)

  if count > 0 { all_has_left(hauls, is_done, site, count - 1) }
}
