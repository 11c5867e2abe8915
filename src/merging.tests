// Compares a plan's hauls out of a pile with the same plan, listed cut by cut and merged by hand.
import random
import time { Date }
import ./costs
import ./model { World }
import ./planner
import ./project { Project, SoilId }
import ./reader
import ./routes
import ./rules { Haul }
import ./samples { Stripping, stripped_road }
import ./waits { has_soil_of, own_days }
import ./worlds { next_seed }

// The list with a haul for each cut's or pit's soil. It plans the road as if each of them had a
// soil of its own, which differs from the real one only in its id.
fn listed_apart(road: Project) -> List<Haul> {
  var apart = copy road, real = Map<SoilId, SoilId>()
  for at, site in road.sites {
    if site.role is not :cut(_) | :pit(_) { continue }
    soil = routes.soil_of(site)
    apart.soils.push(road.soils[soil])
    own = SoilId.at(apart.soils, apart.soils.size - 1)
    real[own] = soil
    if edit apart.sites[at].role is :cut(cut) { cut.soil = own }
    if edit apart.sites[at].role is :pit(pit) { pit.soil = own }
    for edit other in apart.sites {
      if edit other.role is :layer(layer) and layer.only.has(soil) { layer.only.push(own) }
    }
  }

  planner.plan(apart, 100).plan.hauls.map(haul => Haul { ..haul, soil: real[haul.soil] })
}

fn can_go_direct(road: Project, haul: Haul, day: Date) -> Bool {
  open = own_days(road, Haul { ..haul, from: haul.shares[0].source })
  open.first <= day <= open.last
}

// Compares a plan with that list, merged by hand. Returns whether some soil reached its pile after
// the first of the hauls that it's merged with, or none if nothing was merged.
fn compare_with_listed_apart(road: Project) -> Bool? {
  list = planner.plan(road, 100).plan.hauls
  apart = listed_apart(road)
  var in_place = List<Haul>(), held_up = List<Haul>()
  for at, haul in apart {
    parts = if road.sites[haul.from].role is :yard(_) {
      apart.filter(other => (other.from, other.soil, other.to) == (haul.from, haul.soil, haul.to))
    } else {
      List.filled(1, haul)
    }

    if haul != parts[0] { continue }
    expect parts.all(part => (part.machine, part.due) == (haul.machine, haul.due))
    whole = Haul {
      ..haul,
      day: parts[parts.size - 1].day,
      shares: parts.flat_map(part => part.shares).sorted_by(share => Int(share.source)),
    }

    expect costs.charges(road, whole).total()
      == parts.sum(part => costs.charges(road, part).total())
    is_held_up = apart[at..].any(later => {
      later.to == haul.from and later.due <= haul.due and has_soil_of(whole, later.from)
    })

    if is_held_up { held_up.push(whole) } else { in_place.push(whole) }
  }

  // Waiting opens no way to go direct that wasn't there before, so no pile becomes needless.
  for whole in held_up {
    for part in apart.filter(
      haul => (haul.from, haul.soil, haul.to) == (whole.from, whole.soil, whole.to)
    ) {
      if can_go_direct(road, part, whole.day) { expect can_go_direct(road, part, part.day) }
    }
  }

  expect list.filter(haul => not held_up.has(haul)) == in_place
  expect list.size == in_place.size + held_up.size and held_up.all(haul => list.has(haul))
  expect list.map(haul => (haul.day, haul.due)).is_sorted()
  if list.size == apart.size { none } else { not held_up.is_empty() }
}

// With this, much of a world's soil goes through one pile, on whichever day it's dug.
const cheap_relay = "\nmachine belt load=0 per_km=0 reach=400\nyard Hub at=500 price=0"

// Few worlds merge any hauls, so this goes on to one that does.
test "hauls out of a pile are merged in the place of the first, unless soil is still to come" (
  seed: u64,
) {
  var rng = random.new(seed)
  (has_order, has_late_soil) = (rng.chance(0.5), rng.chance(0.5))
  loop {
    next = next_seed(edit rng)
    world = if has_order { World.random_with_order(next) } else { World.random(next) }
    road = reader.read(world.project_file() + if has_late_soil { cheap_relay } else { "" })
    _ = planner.plan(road, 100) catch _ { continue }
    if compare_with_listed_apart(road) == has_late_soil { return }
  }
}

// Unlike a world's, these costs aren't whole cents.
test "merging a stripped road's topsoil changes no volume or cost" (seed: u64) {
  _ = compare_with_listed_apart(stripped_road(seed, each(Stripping.all)))
}
