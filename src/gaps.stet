// Lists what's short or left over when there's no plan.
import ./project { Project, SiteId, compacted }
import ./schedule { Move }

// A cut's soil that has nowhere to go, or a layer's volume that nothing fills, in compacted m³.
pub data Gap { site: SiteId, volume: Int }

// What some moves leave in the cuts, and short in the layers.
pub fn left_by(road: Project, moves: [Move]) -> List<Gap> {
  var gaps = List<Gap>()
  for id: SiteId, site in road.sites {
    required = road.required_volume(site) else continue
    volume = required - moved_at(moves, id)
    if volume > 0 { gaps.push(Gap { site: id, volume }) }
  }

  gaps
}

// What's missing from moves that have no conflict. With that taken off the road, it has a plan.
pub fn of_nearest_attempt(road: Project, moves: [Move]) -> List<Gap> {
  _ = schedule.first_days(road, moves) catch _ { panic("the nearest attempt has no conflict") }

  // No road has a cut of less than 1 m³ dug.
  kept = moves.filter(move => {
    :cut(cut) = road.sites[move.source].role else return true
    moved_at(moves, move.source) >= compacted(1, road.soils[cut.soil].factor)
  })

  left_by(road, kept)
}

fn moved_at(moves: [Move], site: SiteId) -> Int {
  moves.sum(move => if move.source == site or move.sink == site { move.placed } else { 0 })
}
