// What a plan costs. Each charge on each share of a haul is rounded to the cent, so every total
// adds up exactly.
import ./project { Dug, Project, rate_per_cent }
import ./routes
import ./rules { Haul }

// In cents. `purchase` is paid where a haul begins, and `fee` at the dump or yard where it ends.
pub data Charges { machine: i128, purchase: i128, fee: i128 }

pub fn Charges.total(self) -> i128 { @machine + @purchase + @fee }

pub fn charges(road: Project, haul: Haul) -> Charges {
  origin = road.sites[haul.from]
  target = road.sites[haul.to]
  Charges {
    machine: charge(haul, road.machines[haul.machine].rate(routes.distance(origin, target))),
    // A yard is paid once, as the soil goes in.
    purchase: if origin.role is :pit(_) { charge(haul, routes.site_rate(origin)) } else { 0 },
    fee: charge(haul, routes.site_rate(target)),
  }
}

fn charge(haul: Haul, rate: Int) -> i128 { haul.shares.sum(share => cents(share.dug, rate)) }

fn cents(volume: Dug, rate: Int) -> i128 {
  (i128(volume.units) * rate).div_round(10 * rate_per_cent, :half_up)
    else panic("the divisor isn't zero")
}

test cents {
  100, 250_000                         => 25_000
  0.1, 4_999                           => 0
  0.1, 5_000                           => 1
  1_000_000_000, 3_000_000_000_000_000 => 3_000_000_000_000_000_000_000
}
