import ./model { World }
import ./worlds { road_of }

// A move for each source and sink, if it has a route under the terms that `allowed` gives.
fn every_move(road: Project, allowed: fn(SiteId, SiteId) -> Allowed?) -> List<Move> {
  var moves = List<Move>()
  for source: SiteId, from in road.sites {
    for sink: SiteId, to in road.sites {
      if from.role is not :cut(_) | :pit(_) or to.role is not :layer(_) | :dump(_) { continue }
      terms = allowed(source, sink) else continue
      route = routes.cheapest(road, routes.yards(road), from, to, terms) else continue
      moves.push(Move { source, sink, placed: 1, route })
    }
  }

  moves
}

fn Timetable.moves(self, road: Project) -> List<Move> {
  every_move(road, (source, sink) => @allowed(source, sink))
}

fn Timetable.allows(self, road: Project, move: Move) -> Bool {
  @moves(road).any(other => {
    (other.source, other.sink) == (move.source, move.sink) and other.route.rate <= move.route.rate
  })
}

fn drawn_road(seed: u64) -> Project {
  world = if seed % 3 == 0 { World.random(seed) } else { World.random_with_order(seed) }
  road_of(world)
}

test "all the moves that a timetable allows can be made together, however it came about" (
  seed: u64,
) {
  var rng = random.new(seed)
  road = drawn_road(seed)
  wishes = every_move(road, (_, _) => Allowed {})
  var timetable = Timetable.around(road, wishes.filter(_ => rng.chance(0.4)), edit rng)
  for _ in 0..20 {
    moves = timetable.moves(road)
    expect schedule.first_days(road, moves) succeeds

    wish = rng.choice(wishes) else return
    timetable = timetable.with_room_for(road, wish, moves.filter(_ => rng.chance(0.3)), edit rng)
  }
}

test "a timetable around moves that have no conflict allows them all" (seed: u64) {
  var rng = random.new(seed)
  road = drawn_road(seed)
  var moves = List<Move>()
  for move in every_move(road, (_, _) => Allowed {}).filter(_ => rng.chance(0.5)) {
    moves.push(move)
    _ = schedule.first_days(road, moves) catch _ { _ = moves.pop() }
  }

  timetable = Timetable.around(road, moves, edit rng)
  expect moves.all(move => timetable.allows(road, move))
}

test "room is made for any direct move that could be made by itself" (seed: u64) {
  var rng = random.new(seed)
  road = drawn_road(seed)
  timetable = Timetable.around(road, [], edit rng)
  for wish in every_move(road, (_, _) => Allowed {}) {
    if wish.route.detour is not none { continue }
    _ = schedule.first_days(road, [wish]) catch _ { continue }
    expect timetable.with_room_for(road, wish, [], edit rng).allows(road, wish)
  }
}
