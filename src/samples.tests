// Roads and helpers that the planner's tests share.
import ./costs
import ./planner { Outcome }

pub const header = """
  start 2027-03-01
  soil clay factor=0.9 suitable=yes
  soil loam factor=0.8 suitable=no
  machine truck load=3 per_km=1

  """

pub fn total_cents(outcome: Outcome) -> i128 {
  outcome.plan.hauls.sum(haul => costs.charges(outcome.plan.road, haul).total())
}
