// Takes needless piles out of a plan. The search leaves some, since its choice about one clash may
// rule out a route that later choices make possible again.
import ./project { Project, SiteId, Window, always }
import ./routes { Allowed }
import ./schedule { Days, Move }

// Gives each move the cheapest route for its day, until that brings no more days forward. It ends
// because a route is only ever changed for one that `routes.cheapest` prefers.
pub fn rerouted(road: Project, found: [Move]) -> (List<Move>, List<Days>) {
  claim piles_are_needed(road, result.0, result.1)

  yards = routes.yards(road)
  awaited = road.awaited_cuts()
  var moves = copy found
  loop {
    days = schedule.first_days(road, moves) catch _ { panic("the moves had no clash") }
    cheapest = List.filled_by(moves.size, at => {
      // If something waits for a move's cut, another route might hold that up, so it keeps its own.
      move = moves[at]
      if awaited.has(Int(move.source)) { move } else { cheapest_on(road, yards, move, days[at]) }
    })

    if cheapest != moves {
      moves = cheapest
    } else {
      moves = with_fewer_piles(road, moves) else return (moves, days)
    }
  }
}

// Sends piled soil direct wherever that costs no more and keeps the order of digging, even if it
// holds other hauls up. It returns none if there's no such soil.
fn with_fewer_piles(road: Project, found: [Move]) -> List<Move>? {
  if not road.has_digging_order() { return none }

  var moves = copy found
  for at, move in found {
    if move.route.detour is none { continue }
    direct = routes.cheapest(road, [], road.sites[move.source], road.sites[move.sink], Allowed {})
      else continue
    if direct.rate > move.route.rate { continue }

    moves[at].route = direct
    _ = schedule.first_days(road, moves) catch _ { moves[at] = move }
  }

  if moves == found { none } else { moves }
}

fn cheapest_on(road: Project, yards: [SiteId], move: Move, days: Days) -> Move {
  source = road.sites[move.source]
  sink = road.sites[move.sink]
  allowed = Allowed {
    digging: Window { ..always, first: days.cleared },
    delivery: Window { first: days.delivered, last: days.delivered },
  }

  route = routes.cheapest(road, yards, source, sink, allowed)
    else panic("the move's own route delivers on its day")
  Move { ..move, route }
}

pub spec fn piles_are_needed(road: Project, moves: [Move], days: [Days]) -> Bool {
  every at, move in moves {
    road.sites.get(Int(move.source)) is some(source)
      and road.sites.get(Int(move.sink)) is some(sink)
      and days.get(at) is some(own)
      and ((any site in road.sites { site.after.has(move.source) })
        or routes.has_no_needless_pile(road, source, sink, move.route, own.delivered))
  }
}
