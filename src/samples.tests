// Roads and helpers that the planner's tests share.
import random
import ./costs
import ./planner { Outcome }
import ./project { Project }
import ./reader
import ./rules { Haul }

pub const header = """
  start 2027-03-01
  soil clay factor=0.9 suitable=yes
  soil loam factor=0.8 suitable=no
  machine truck load=3 per_km=1

  """

// The hauls of the cheapest plan, or the obstacle and its gaps.
pub fn planned(lines: Str, max_tries: Size = 100) -> List<Text> {
  road = reader.read("{header}{lines}") catch e { panic("line {e.line_number}: {e.message}") }
  outcome = planner.plan(road, max_tries) catch e {
    return e.gaps.map(gap => "{e.obstacle.name}: {road.sites[gap.site].name} {gap.volume}")
  }

  outcome.plan.hauls.map(haul => describe(road, haul))
}

pub fn describe(road: Project, haul: Haul) -> Text {
  "{haul.day} {road.sites[haul.from].name} {road.sites[haul.to].name} {haul.dug()} {haul.placed()}"
}

pub fn total_cents(outcome: Outcome) -> i128 {
  outcome.plan.hauls.sum(haul => costs.charges(outcome.plan.road, haul).total())
}

// How a file says that each section has to wait for its strip. With dates, it waits for them all.
pub type Stripping = by_dates | by_after

// Strips and sections in a row, with a yard, a dump and pits.
pub fn stripped_road(seed: u64, stripping: Stripping) -> Project {
  var rng = random.new(seed)
  var text = header + """
    yard Depot at={rng.below(1000)} price={rng.below(3)}
    dump Tip at={rng.below(1000)} price={rng.below(9)}
    pit Quarry at=0 soil=clay price={rng.below(9)}
    pit Farm at=0 soil=loam price={rng.below(30)}

    """
  for n in 0..rng.between(2, 8) {
    stretch = "from={n * 100} to={n * 100 + 100}"
    (deadline, wait): (Text, Text) = match stripping {
      :by_dates => ("by=2027-03-14", "ready=2027-03-15")
      :by_after => ("", "after=Strip{n}")
    }

    text.add("cut Strip{n} {stretch} soil=loam volume={rng.between(1, 9)}0 {deadline}\n")
    if rng.chance(0.4) {
      text.add("cut Hill{n} {stretch} soil=clay volume={rng.between(1, 9)}00 {wait}\n")
    } else {
      text.add("fill Flat{n} {stretch} {wait}\n")
      text.add("layer core volume={rng.between(1, 9) * 90} carries_road=yes\n")
      text.add("layer cover volume={rng.between(1, 9) * 8} carries_road=no only=loam\n")
    }
  }

  reader.read(text)
}

pub const stripped_4km: [u8] = embed "cases/stripped-4km.road"
