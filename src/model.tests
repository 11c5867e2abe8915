// Tiny projects, and their least cost by trying everything. It's written from SPEC.md and
// README.md, and calls none of the program's code.
//
// Soil moves in loads of 10 compacted m³, work happens on days 1 to 4 of March, and places are in
// hundreds of meters. So every cost is a whole number of cents.
import random

const last_day = 4

data Spot { name: Text, at: Int, off: Int, ready: Int, by: Int, price: Int, after: List<Text> = [] }
data Ground { name: Text, factor: Text, dug_per_load: Int, is_suitable: Bool }
data Vehicle { load: Int, per_km: Int, reach: Int }
data River { after: Int, opens: Int }  // It's 50 m past a place.
data Supply { spot: Spot, ground: Ground, loads: Int, is_cut: Bool }
data Course { loads: Int, carries_road: Bool, only: List<Text> }
data Bank { spot: Spot, courses: List<Course> }
data Waste { spot: Spot, loads: Int }

pub type World {
  vehicles: List<Vehicle>,
  rivers: List<River>,
  supplies: List<Supply>,
  banks: List<Bank>,
  wastes: List<Waste>,
  yards: List<Spot>,
}

fn grounds() -> List<Ground> {
  [
    Ground { name: "clay", factor: "0.5", dug_per_load: 20, is_suitable: true },
    Ground { name: "rock", factor: "2", dug_per_load: 5, is_suitable: true },
    Ground { name: "loam", factor: "1", dug_per_load: 10, is_suitable: false },
  ]
}

// Most cuts have to be dug on one day, so that the order of the layers often matters.
fn random_spot(edit rng: random.Rng, name: Str, is_cut: Bool) -> Spot {
  ready = if rng.chance(if is_cut { 0.8 } else { 0.15 }) { rng.between(1, last_day) } else { 1 }
  Spot {
    name,
    at: rng.between(1, 9),
    off: if is_cut { 0 } else { rng.below(3) },
    ready,
    by: if rng.chance(if is_cut { 0.8 } else { 0.05 }) { ready } else { last_day },
    price: if is_cut { 0 } else { rng.below(9) },
  }
}

fn random_supply(edit rng: random.Rng, name: Str, is_cut: Bool) -> Supply {
  spot = random_spot(edit rng, name, is_cut)
  loads = rng.between(1, if is_cut { 2 } else { 4 })
  Supply { spot, ground: grounds()[rng.below(3)], loads, is_cut }
}

fn random_bank(edit rng: random.Rng, number: Int) -> Bank {
  spot = Spot {
    ..random_spot(edit rng, "fill{number}", false),
    at: 1 + number + 2 * rng.below(4),
    off: 0,
    price: 0,
  }

  // Above a layer that doesn't carry the road, another can only ask for suitable soil by name.
  var carries_road = true
  courses = List.filled_by(rng.between(2 - number, 3), _ => {
    wants_suitable = rng.chance(0.4)
    carries_road = carries_road and wants_suitable
    only: List<Text> = if rng.chance(0.3) {
      [grounds()[rng.below(if wants_suitable { 2 } else { 3 })].name]
    } else if wants_suitable and not carries_road {
      ["clay", "rock"]
    } else {
      []
    }

    Course { loads: if rng.chance(0.2) { 2 } else { 1 }, carries_road, only }
  })

  Bank { spot, courses }
}

pub fn World.random(seed: u64) -> World {
  var rng = random.new(seed)
  cuts = List.filled_by(rng.between(3, 5), n => random_supply(edit rng, "cut{n}", true))
  pits = List.filled_by(rng.below(3), n => random_supply(edit rng, "pit{n}", false))
  World {
    vehicles: [
      Vehicle { load: rng.below(2), per_km: rng.below(20), reach: rng.below(4) },
      Vehicle { load: rng.below(5), per_km: rng.below(5), reach: rng.between(6, 20) },
    ],
    rivers: List.filled_by(rng.below(3), _ => River {
      after: rng.between(1, 8),
      opens: rng.between(1, last_day),
    }),
    supplies: cuts + pits,
    banks: List.filled_by(rng.between(1, 2), n => random_bank(edit rng, n)),
    wastes: List.filled_by(rng.between(1, 2), n => Waste {
      spot: random_spot(edit rng, "dump{n}", false),
      loads: rng.between(2, 6),
    }),
    yards: List.filled_by(rng.below(3), n => random_spot(edit rng, "yard{n}", false)),
  }
}

// A smaller world, in which most fills and some cuts are after other cuts. It has fewer dates, so
// that the order of digging often matters.
pub fn World.random_with_order(seed: u64) -> World {
  var world = World.random(seed), rng = random.new(seed +% 1)
  world.supplies = List.filled_by(rng.between(3, 4), n => random_supply(edit rng, "cut{n}", true))
  names = world.supplies.map(each => each.spot.name)
  for n, edit cut in world.supplies {
    cut.spot.after = names[..n].filter(_ => rng.chance(0.25))
    if rng.chance(0.7) { cut.spot = Spot { ..cut.spot, ready: 1, by: last_day } }
  }

  world.banks = List.filled_by(2, n => random_bank(edit rng, n))
  for edit bank in world.banks {
    bank.spot.after = names.filter(_ => rng.chance(0.35))
    bank.courses.truncate(2)
  }

  world.vehicles[1].reach += 8
  world.supplies.push(random_supply(edit rng, "pit", false))
  world.wastes.truncate(1)
  world.wastes[0].loads += 2
  world.yards =
    List.filled_by(rng.between(0, 4).ceil_div(3), n => random_spot(edit rng, "yard{n}", false))
  world
}

pub fn World.with_vehicles_of(self, other: World) -> World {
  World { ..self, vehicles: other.vehicles }
}

// Adds a world further along the road than any vehicle reaches, so neither affects the other.
pub fn World.add_section(edit self, section: World) {
  require section.vehicles == @vehicles

  shift = 40 + (@supplies.map(each => each.spot.at).max() else 0)
  for each in section.rivers { @rivers.push(River { ..each, after: each.after + shift }) }
  for each in section.supplies {
    @supplies.push(Supply { ..each, spot: each.spot.moved(shift) })
  }

  for each in section.banks { @banks.push(Bank { ..each, spot: each.spot.moved(shift) }) }
  for each in section.wastes { @wastes.push(Waste { ..each, spot: each.spot.moved(shift) }) }
  for each in section.yards { @yards.push(each.moved(shift)) }
}

// Takes loads off cuts and layers, by their names, and leaves out any that come to nothing.
pub fn World.less(self, loads: Map<Text, Int>) -> World {
  var world = copy self
  for edit each in world.supplies { each.loads -= loads.get(each.spot.name) else 0 }
  for edit bank in world.banks {
    for n, edit course in bank.courses { course.loads -= loads.get("{bank.spot.name}/l{n}") else 0 }

    bank.courses.retain(course => course.loads != 0)
  }

  world.supplies.retain(each => each.loads != 0)
  world.banks.retain(bank => not bank.courses.is_empty())
  names = world.supplies.map(each => each.spot.name)
  for edit each in world.supplies { each.spot.after.retain(name => names.has(name)) }
  for edit bank in world.banks { bank.spot.after.retain(name => names.has(name)) }
  world
}

fn Spot.moved(self, shift: Int) -> Spot {
  after = @after.map(name => "{name}+{shift}")
  Spot { ..self, name: "{@name}+{shift}", at: @at + shift, after }
}

fn yes_or_no(is_so: Bool) -> Str {
  if is_so { "yes" } else { "no" }
}

fn Spot.dates(self) -> Text { "ready=2027-03-0{@ready} by=2027-03-0{@by}" }

fn Spot.stretch(self) -> Text {
  after = if @after.is_empty() { "" } else { "after={@after.join(",")}" }
  "{@name} from={@at * 100 - 10} to={@at * 100 + 10} {@dates()} {after}"
}

fn Spot.point(self) -> Text {
  "{@name} at={@at * 100} off={@off * 100} price={@price} {@dates()}"
}

pub fn World.project_file(self) -> Text {
  var lines: List<Text> = ["start 2027-03-01"]
  for each in grounds() {
    lines.push("soil {each.name} factor={each.factor} suitable={yes_or_no(each.is_suitable)}")
  }

  for n, each in @vehicles {
    lines.push("machine m{n} load={each.load} per_km={each.per_km} reach={each.reach * 100}")
  }

  for n, each in @rivers {
    lines.push("bridge b{n} at={each.after}50 opens=2027-03-0{each.opens}")
  }

  for each in @supplies {
    dug = each.loads * each.ground.dug_per_load
    site = if each.is_cut {
      "cut {each.spot.stretch()} volume"
    } else {
      "pit {each.spot.point()} limit"
    }

    lines.push("{site}={dug} soil={each.ground.name}")
  }

  for bank in @banks {
    lines.push("fill {bank.spot.stretch()}")
    for n, each in bank.courses {
      only = if each.only.is_empty() { "" } else { "only={each.only.join(",")}" }
      lines.push(
        "layer l{n} volume={each.loads}0 carries_road={yes_or_no(each.carries_road)} {only}"
      )
    }
  }

  for each in @wastes { lines.push("dump {each.spot.point()} limit={each.loads}0") }
  for each in @yards { lines.push("yard {each.point()}") }
  lines.join("\n")
}

fn least(a: Int?, b: Int?) -> Int? {
  if a is some(x) and b is some(y) { min(x, y) } else { a else b }
}

// Cents for each cubic meter dug, on one day.
fn World.trip(self, from: Spot, to: Spot, day: Int) -> Int? {
  if not (from.ready <= day <= from.by and to.ready <= day <= to.by) { return none }
  if @rivers.any(
    river => (from.at <= river.after) != (to.at <= river.after) and day < river.opens
  ) {
    return none
  }

  length = from.off + (from.at - to.at).abs() + to.off
  @vehicles
    .filter(each => length <= each.reach)
    .map(each => each.load * 100 + each.per_km * length * 10)
    .min()
}

// Cents for one load that arrives on a day.
fn World.load_cost(self, supply: Supply, to: Spot, day: Int) -> Int? {
  var best = @trip(supply.spot, to, day)
  for yard in @yards {
    for earlier in 1..=day {
      if @trip(supply.spot, yard, earlier) is some(inward)
          and @trip(yard, to, day) is some(outward) {
        best = least(best, inward + yard.price * 100 + outward)
      }
    }
  }

  ((try best) + (supply.spot.price + to.price) * 100) * supply.ground.dug_per_load
}

// Room for one load, in a layer or, if it has no course, in a dump.
data Slot { spot: Spot, course: Course?, begins_fill: Bool, begins_layer: Bool }

// How far the slots have been filled: the loads left at each supply, the last day of work on the
// lower layers of the current fill, and the last day on any of its layers.
data Progress { left: List<Int>, lower_done: Int, latest: Int }

// The least cost in cents, or none if there's no plan. It fills one slot after another in every
// way.
pub fn World.least_cost(self) -> Int? {
  spots = @supplies.map(each => each.spot) + @banks.map(each => each.spot)
  if spots.any(spot => not spot.after.is_empty()) { return @least_cost_by_working() }

  var slots = List<Slot>()
  for bank in @banks {
    for level, course in bank.courses {
      for n in 0..course.loads {
        slots.push(Slot {
          spot: bank.spot,
          course,
          begins_fill: level == 0 and n == 0,
          begins_layer: n == 0,
        })
      }
    }
  }

  for waste in @wastes {
    slots.grow_by(waste.loads, Slot {
      spot: waste.spot,
      course: none,
      begins_fill: true,
      begins_layer: true,
    })
  }

  var costs = Map<Progress, Int>()
  costs[Progress { left: @supplies.map(each => each.loads), lower_done: 1, latest: 1 }] = 0
  for slot in slots { costs = @fill_slot(slot, costs) }

  var best: Int? = none
  for progress, cost in costs {
    is_cleared = every n, each in @supplies { not each.is_cut or progress.left[n] == 0 }
    if is_cleared { best = least(best, cost) }
  }

  best
}

fn World.fill_slot(self, slot: Slot, costs: Map<Progress, Int>) -> Map<Progress, Int> {
  // A dump may go unused.
  var next = if slot.course is none { copy costs } else { Map<Progress, Int>() }
  for n, supply in @supplies {
    if slot.course is some(course) {
      if course.carries_road and not supply.ground.is_suitable { continue }
      if not course.only.is_empty() and not course.only.has(supply.ground.name) { continue }
    }

    for day in 1..=last_day {
      price = @load_cost(supply, slot.spot, day) else continue
      for progress, cost in costs {
        var after = copy progress
        if slot.begins_fill { after.latest = 1 }
        if slot.begins_layer { after.lower_done = after.latest }
        if after.left[n] == 0 or day < after.lower_done { continue }

        after.left[n] -= 1
        if slot.course is not none { after.latest = max(after.latest, day) }
        next[after] = min(cost + price, next.get(after) else cost + price)
      }
    }
  }

  next
}

// How a crew has left the road, in loads. A pile is kept for each yard and each supply.
data Works { day: Int, left: List<Int>, piled: List<Int>, filled: List<Int>, dumped: List<Int> }

// The same as `least_cost`, by trying each load that a crew could haul next. It's much slower, but
// it can tell when a cut is dug out.
pub fn World.least_cost_by_working(self) -> Int? {
  var known = Map<Works, Int?>()
  @cost_to_finish(edit known, Works {
    day: 1,
    left: @supplies.map(each => each.loads),
    piled: List.filled(@yards.size * @supplies.size, 0),
    filled: @banks.map(_ => 0),
    dumped: @wastes.map(_ => 0),
  })
}

fn World.cost_to_finish(self, edit known: Map<Works, Int?>, works: Works) -> Int? {
  is_finished = works.piled.sum() == 0
    and (every n, each in @supplies { not each.is_cut or works.left[n] == 0 })
    and (every n, each in @banks { each.next_course(works.filled[n]) is none })
  if is_finished { return 0 }
  if known.get(works) is some(cost) { return cost }

  var best: Int? = none
  for (next, cost) in @next_steps(works) {
    best = least(best, @cost_to_finish(edit known, next).map(rest => cost + rest))
  }

  known[works] = best
  best
}

// The lowest layer that isn't full once some loads are in.
fn Bank.next_course(self, loads: Int) -> Course? {
  var room = 0
  for course in @courses {
    room += course.loads
    if loads < room { return course }
  }

  none
}

fn World.may_begin(self, works: Works, spot: Spot) -> Bool {
  every n, each in @supplies { works.left[n] == 0 or not spot.after.has(each.spot.name) }
}

// A crew can wait a day, or haul one load from a supply or a pile.
fn World.next_steps(self, works: Works) -> List<(Works, Int)> {
  var steps = List<(Works, Int)>()
  if works.day < last_day { steps.push((Works { ..works, day: works.day + 1 }, 0)) }
  for n, supply in @supplies {
    if works.left[n] > 0 and @may_begin(works, supply.spot) {
      for (to, next) in @places_for(works, n, may_pile: true) {
        cost = @trip(supply.spot, to, works.day) else continue
        var after = copy next
        after.left[n] -= 1
        steps.push(
          (after, (cost + (supply.spot.price + to.price) * 100) * supply.ground.dug_per_load)
        )
      }
    }

    for y, yard in @yards {
      if works.piled[y * @supplies.size + n] == 0 { continue }
      for (to, next) in @places_for(works, n, may_pile: false) {
        cost = @trip(yard, to, works.day) else continue
        var after = copy next
        after.piled[y * @supplies.size + n] -= 1
        steps.push((after, (cost + to.price * 100) * supply.ground.dug_per_load))
      }
    }
  }

  steps
}

// Where a load of a supply's soil may be put now, and the works once it's there.
fn World.places_for(self, works: Works, n: Size, may_pile: Bool) -> List<(Spot, Works)> {
  Supply { ground, is_cut, .. } = @supplies[n]
  var places = List<(Spot, Works)>()
  for b, bank in @banks {
    course = bank.next_course(works.filled[b]) else continue
    if course.carries_road and not ground.is_suitable { continue }
    if not course.only.is_empty() and not course.only.has(ground.name) { continue }
    if not @may_begin(works, bank.spot) { continue }
    var next = copy works
    next.filled[b] += 1
    places.push((bank.spot, next))
  }

  for w, waste in @wastes {
    if not is_cut or works.dumped[w] == waste.loads { continue }
    var next = copy works
    next.dumped[w] += 1
    places.push((waste.spot, next))
  }

  for y, yard in @yards {
    if not may_pile { continue }
    var next = copy works
    next.piled[y * @supplies.size + n] += 1
    places.push((yard, next))
  }

  places
}
