import time { Date }
import ./planner
import ./project { Site }
import ./rules { Haul }
import ./waits { has_soil_of, own_days, waits_in_order }
import ./worlds { ordered_world_with_a_clash, road_of }

// Whether a crew can do all of some hauls, if it does each as soon as it may.
fn can_be_worked(road: Project, take left: List<Haul>) -> Bool {
  for day in 1..=4 {
    today = road.start.with_day(day)
    while left.find_where(haul => can_do(road, left, haul, today)) is some(at) {
      _ = left.remove(at)
    }
  }

  left.is_empty()
}

fn can_do(road: Project, left: [Haul], haul: Haul, day: Date) -> Bool {
  open = own_days(road, haul)
  open.first <= day <= open.last and not left.any(other => {
    waits_in_order(road, haul, other) or (other.to == haul.from and has_soil_of(haul, other.from))
  })
}

// Loading and piling are free here, so that a pile on the way costs just what going direct does.
test "no soil is piled that could go direct for no more, and keep the order" (seed: u64) {
  var road = road_of(ordered_world_with_a_clash(seed))
  if not road.has_digging_order() { return }

  road.machines = [project.Machine { name: "truck", load: 0, per_km: 1, reach: none }]
  for edit site in road.sites {
    if site.role is :yard(_) {
      site = Site { ..site, offset: 0, role: :yard(project.Yard { price: 0 }) }
    }
  }

  outcome = planner.plan(road, each(0, 1000)) catch _ { return }
  deliveries = outcome.plan.hauls
    .filter(haul => haul.placed() > 0)
    .flat_map(haul => haul.shares.map(share => Haul { ..haul, shares: [share] }))
  expect can_be_worked(road, outcome.plan.hauls)
  for at, delivery in deliveries {
    if delivery.from == delivery.shares[0].source { continue }

    var list = copy deliveries
    list[at].from = delivery.shares[0].source
    to_piles = list
      .filter(haul => haul.from != haul.shares[0].source)
      .map(haul => Haul { ..haul, from: haul.shares[0].source, to: haul.from })
    expect not can_be_worked(road, list + to_piles)
  }
}
