import ./project { site_named }
import ./reader

const road_text = """
  start 2027-03-01
  soil clay factor=0.9 suitable=yes
  soil peat factor=0.9 suitable=no
  machine truck load=3 per_km=1
  machine dozer load=1 per_km=9 reach=100
  bridge Mill at=500 opens=2027-06-01
  cut Hill from=0 to=100 soil=clay volume=200
  cut Bog from=100 to=200 soil=peat volume=100 by=2027-04-01
  fill Flat from=600 to=700
    layer core volume=90 carries_road=yes
    layer cover volume=90 carries_road=no
  yard Depot at=250 price=1
  dump Tip at=0 price=1 limit=90
  pit Quarry at=900 soil=clay price=5 limit=50
  """

const march = Date { year: 2027, month: 3, day: 1 }
const april = Date { year: 2027, month: 4, day: 1 }
const june = Date { year: 2027, month: 6, day: 1 }

// A haul by truck.
fn haul(road: Project, from: Str, to: Str, soil: Size, day: Date, dug: Dug, placed: Int) -> Haul {
  Haul {
    from: site_named(road, from),
    to: site_named(road, to),
    soil: SoilId.at(road.soils, soil),
    machine: MachineId.at(road.machines, 0),
    day,
    due: day,
    shares: [Share { source: site_named(road, from), dug, placed }],
  }
}

// The same haul, of soil that was dug somewhere else.
fn Haul.dug_at(self, source: SiteId) -> Haul {
  Haul { ..self, shares: [Share { ..@shares[0], source }] }
}

// The rules that a sound plan breaks once it has been changed.
fn broken_by(change: fn(edit Project, edit List<Haul>)) -> List<Rule> {
  var road = reader.read(road_text) catch e { panic("the sample is valid: {e.message}") }
  var hauls: List<Haul> = [
    Haul { ..haul(road, "Bog", "Depot", 1, march, 100, 0), due: april },
    haul(road, "Hill", "Tip", 0, march, 100, 90),
    haul(road, "Hill", "Flat/core", 0, june, 100, 90),
    haul(road, "Depot", "Flat/cover", 1, june, 100, 90).dug_at(site_named(road, "Bog")),
  ]
  change(edit road, edit hauls)
  Rule.all.filter(rule => not rule.holds(road, hauls))
}

test "a sound plan is accepted, and no hauls at all are not" {
  expect broken_by((_, _) => {}) == []
  expect Plan.checked(reader.read(road_text), []) fails :all_soil_is_accounted_for
}

test "soil can't vanish, appear or change its kind" {
  expect broken_by((_, hauls) => _ = hauls.remove(1)) == [:all_soil_is_accounted_for]
  expect broken_by((_, hauls) => hauls[1].shares[0].dug += 0.1) == [:all_soil_is_accounted_for]
  expect broken_by((_, hauls) => hauls[1].soil = hauls[0].soil) == [:all_soil_is_accounted_for]
  expect broken_by((_, hauls) => hauls[1].to = hauls[0].from) == [:all_soil_is_accounted_for]
}

test "a pit's peat can't pass as clay" {
  broken = broken_by((road, hauls) => {
    hauls[1].shares[0].dug += 10
    hauls[1].shares[0].placed += 9
    hauls[2].shares[0].dug -= 10
    hauls[2].shares[0].placed -= 9
    hauls.insert(3, haul(road, "Quarry", "Flat/core", 0, june, 10, 9))
    if edit road.sites[hauls[1].to].role is :dump(tip) { tip.limit = none }
    if edit road.sites[hauls[3].from].role is :pit(pit) { pit.soil = hauls[0].soil }
  })

  expect broken == [:all_soil_is_accounted_for]
}

test "soil that has been dumped can't be dug up again" {
  expect broken_by((road, hauls) => hauls.push(haul(road, "Tip", "Flat/cover", 0, june, 1, 1)))
    .has(:all_soil_is_accounted_for)
}

test "a pile can't be left behind, or used before it's made" {
  expect broken_by((_, hauls) => hauls[3].shares[0].dug -= 0.1)
    == [:piles_are_temporary, :piles_are_stocked_on_time]
  expect broken_by((_, hauls) => hauls.push(hauls.remove(0))).has(:piles_are_temporary)
}

test "peat can't go into a pile and come out as clay" {
  expect broken_by((_, hauls) => hauls[3].soil = hauls[1].soil)
    == [:piles_are_temporary, :piles_are_stocked_on_time]
}

test "compaction can't be skipped, doubled or applied in a pile" {
  expect broken_by((_, hauls) => hauls[1].shares[0].placed = 100).has(:compaction_is_applied_once)
  expect broken_by((_, hauls) => hauls[1].shares[0].placed = each(81, 89))
    == [:compaction_is_applied_once]
  expect broken_by((_, hauls) => hauls[0].shares[0].placed = 90) == [:compaction_is_applied_once]
}

test "a layer can't be short or overfull" {
  expect broken_by((_, hauls) => hauls[2].shares[0].placed += each(-1, 1)).has(:layers_are_full)
}

test "peat can't carry the road, even by way of a pile" {
  expect broken_by((_, hauls) => {
    core = hauls[2].to
    hauls[2].to = hauls[3].to
    hauls[3].to = core
    hauls.swap(2, 3)
  }) == [:soil_suits_its_layer]
}

test "a layer that asks for a soil gets no other" {
  expect broken_by((road, hauls) => {
    if edit road.sites[hauls[3].to].role is :layer(cover) { cover.only.push(hauls[1].soil) }
  }) == [:soil_suits_its_layer]
}

test "a river can't be crossed a day early, in either direction" {
  eve = Date { year: 2027, month: 5, day: 31 }
  expect broken_by((_, hauls) => hauls[2].day = eve) == [:bridges_are_open]
  expect broken_by((road, hauls) => hauls.insert(2, haul(road, "Quarry", "Tip", 0, eve, 1, 1)))
    .has(:bridges_are_open)
}

test "an upper layer can't come first" {
  expect broken_by((_, hauls) => hauls.swap(2, 3)) == [:lower_layers_come_first]
}

const two_fills = """
  start 2027-03-01
  soil clay factor=1 suitable=yes
  machine truck load=3 per_km=1
  pit Quarry at=0 soil=clay price=5
  fill A from=0 to=100
    layer 1 volume=1 carries_road=yes
    layer 2 volume=1 carries_road=yes
    layer 3 volume=1 carries_road=no
  fill B from=100 to=200
    layer 1 volume=1 carries_road=yes
  """

// The reader refuses such a fill, but the check doesn't rely on that.
test "unsuitable soil can't go anywhere beneath a layer that carries the road" {
  var road = reader.read(
    two_fills.replace("suitable=yes", "suitable=no").replace("carries_road=yes", "carries_road=no")
  )
  carrier = each("A/2", "A/3")
  if edit road.sites[site_named(road, carrier)].role is :layer(layer) { layer.carries_road = true }
  layers: [Str] = ["A/1", "A/2", "A/3", "B/1"]
  expect layers.map(to => is_soil_suited(road, haul(road, "Quarry", to, 0, march, 1, 1)))
    == [false, false, carrier == "A/2", true]
}

test "three layers can only be laid from the bottom up, whenever another fill is built" {
  road = reader.read(two_fills)
  order = each("123", "132", "213", "231", "312", "321")
  var hauls = order.char_list().map(level => haul(road, "Quarry", "A/{level}", 0, march, 1, 1))
  hauls.insert(each(0..4), haul(road, "Quarry", "B/1", 0, march, 1, 1))
  if order == "123" {
    expect Plan.checked(road, hauls) succeeds
  } else {
    expect Plan.checked(road, hauls) fails :lower_layers_come_first
  }
}

const july = Date { year: 2027, month: 7, day: 1 }

test "a layer can't be due after the one above it" {
  expect broken_by((_, hauls) => hauls[2].due = july) == [:deadlines_leave_time]
  expect broken_by((_, hauls) => hauls[3].due = july) == []
}

test "a pile can't be due after a haul that takes from it" {
  expect broken_by((road, hauls) => {
    road.sites[hauls[0].from].window.last = july
    hauls[0].due = july
  }) == [:piles_are_stocked_on_time]
}

test "a pile can't be due sooner than its sites and the haul that takes from it demand" {
  expect broken_by((_, hauls) => hauls[0].due = march) == [:piles_are_stocked_on_time]
}

test "soil that's due in a pile on one date can't be split into two hauls" {
  expect broken_by((_, hauls) => {
    hauls[0].shares[0].dug = 50
    hauls.insert(0, hauls[0])
  }) == [:piles_are_stocked_on_time]
}

// A second cut's peat joins the bog's in the pile, and one haul takes both out. Each share makes
// half a cubic meter more than it should, so together they make a whole one.
fn add_second_share(edit road: Project, edit hauls: List<Haul>) {
  var fen = Site { ..road.sites[hauls[0].from], name: "Fen" }
  if edit fen.role is :cut(cut) { cut.volume = 5 }
  if edit road.sites[hauls[0].from].role is :cut(bog) { bog.volume = 105 }
  if edit road.sites[hauls[3].to].role is :layer(cover) { cover.volume = 100 }
  road.sites.push(fen)
  hauls[0].shares[0].dug = 105
  hauls[3].shares = [
    Share { source: site_named(road, "Bog"), dug: 105, placed: 95 },
    Share { source: site_named(road, "Fen"), dug: 5, placed: 5 },
  ]
  hauls.insert(1, Haul { ..haul(road, "Fen", "Depot", 1, march, 5, 0), due: april })
}

test "each share of a haul is compacted and rounded by itself" {
  expect broken_by((road, hauls) => add_second_share(edit road, edit hauls)) == []
  expect broken_by((road, hauls) => {
    add_second_share(edit road, edit hauls)
    hauls[4].shares[0].placed -= 1
    hauls[4].shares[1].placed += 1
  }) == [:compaction_is_applied_once]
}

test "each share of a haul has to be brought to the pile, and before it" {
  expect broken_by((road, hauls) => {
    add_second_share(edit road, edit hauls)
    hauls[4].shares[0].dug -= 0.1
    hauls[4].shares[1].dug += 0.1
  }) == [:piles_are_stocked_on_time]

  expect broken_by((road, hauls) => {
    add_second_share(edit road, edit hauls)
    hauls.push(hauls.remove(each(0, 1)))
  }).has(:piles_are_stocked_on_time)
}

test "a haul has one share for each source, and only a pile has another site's soil" {
  expect broken_by((_, hauls) => {
    half = Share { ..hauls[3].shares[0], dug: 50, placed: 45 }
    hauls[3].shares = [half, half]
  }) == [:all_soil_is_accounted_for]

  expect broken_by((_, hauls) => hauls.insert(1, Haul { ..hauls[1], shares: [] }))
    == [:all_soil_is_accounted_for]
  expect broken_by((_, hauls) => hauls[1].shares[0].source = hauls[0].from)
    == [:all_soil_is_accounted_for]
}

test "two hauls can't take the same soil out of a yard to the same place, even on different days" {
  day = each(june, july)
  expect broken_by((road, hauls) => {
    add_second_share(edit road, edit hauls)
    fen = hauls[4].shares.remove(1)
    hauls.push(Haul { ..hauls[4], day, due: day, shares: [fen] })
  }) == [:piled_soil_leaves_together]
}

// In the listed order the pile is never short. But the second haul to it is listed after one haul
// from it and is due after the other, so neither waits for it.
test "two hauls from a pile can't count on the same soil" {
  expect broken_by((road, hauls) => {
    road.sites[hauls[0].from].window.last = july
    hauls[0].shares[0].dug = 50
    hauls[0].due = june
    hauls[3].shares[0].dug = 50
    hauls[3].shares[0].placed = 45
    hauls.insert(3, Haul { ..hauls[3], due: july })
    hauls.insert(4, Haul { ..hauls[0], day: june, due: july })
  }) == [:piles_are_stocked_on_time, :piled_soil_leaves_together]
}

test "a haul can be due after those that don't wait for it" {
  expect broken_by((_, hauls) => hauls[1].due = july) == []
  expect broken_by((road, hauls) => {
    hauls[1].to = hauls[0].to
    hauls[1].shares[0].placed = 0
    hauls[1].due = july
    hauls.push(haul(road, "Depot", "Tip", 0, july, 100, 90).dug_at(hauls[1].from))
  }) == []

  road = reader.read(two_fills)
  var hauls = ["B/1", "A/1", "A/2", "A/3"].map(to => haul(road, "Quarry", to, 0, march, 1, 1))
  hauls[0].due = july
  expect Plan.checked(road, hauls) succeeds
}

test "dates, limits and reaches have to be kept" {
  expect broken_by((_, hauls) => for edit each in hauls { each.day = june }) == [:dates_are_kept]
  expect broken_by((_, hauls) => hauls[0].due = june)
    == [:piles_are_stocked_on_time, :dates_are_kept]
  expect broken_by((_, hauls) => hauls.swap(1, 2)) == [:dates_are_kept]
  expect broken_by((road, hauls) => road.sites[hauls[1].to].window.first = june)
    == [:dates_are_kept]
  expect broken_by((road, hauls) => hauls.push(haul(road, "Quarry", "Tip", 0, june, 1, 1)))
    == [:limits_are_kept]
  expect broken_by((road, hauls) => hauls[2].from = site_named(road, "Quarry"))
    .has(:limits_are_kept)
  expect broken_by((road, hauls) => hauls[0].machine = MachineId.at(road.machines, 1)) == []
  expect broken_by((road, hauls) => hauls[2].machine = MachineId.at(road.machines, 1))
    == [:machines_can_reach]
}

// The bog's middle is 100 m from the depot, which is all of the dozer's reach.
test "the track at either end counts against a machine's reach" {
  expect broken_by((road, hauls) => {
    hauls[0].machine = MachineId.at(road.machines, 1)
    road.sites[each(hauls[0].from, hauls[0].to)].offset = 1
  }) == [:machines_can_reach]
}

fn put_after(edit road: Project, name: Str, cut: Str) {
  id = site_named(road, cut)
  road.sites[site_named(road, name)].after.push(id)
}

test "a cut or a fill can't be begun until the cuts that it's after are dug out" {
  expect broken_by((road, _) => put_after(edit road, each("Flat/core", "Flat/cover"), "Bog")) == []
  expect broken_by((road, _) => put_after(edit road, "Bog", "Hill"))
    .has(:cuts_in_the_way_come_first)
  expect broken_by((road, hauls) => {
    put_after(edit road, "Hill", "Bog")
    hauls[1].due = april
  }) == []

  expect broken_by((road, hauls) => {
    put_after(edit road, "Hill", "Bog")
    hauls[1].due = april
    hauls.swap(0, 1)
  }) == [:cuts_in_the_way_come_first]
}

test "a cut can't go straight into a fill that's after it" {
  expect broken_by((road, _) => put_after(edit road, "Flat/core", "Hill"))
    == [:cuts_in_the_way_come_first]
}

test "a haul can't be due after one that waits for its cut" {
  expect broken_by((road, hauls) => {
    put_after(edit road, "Flat/cover", "Hill")
    hauls[1].due = each(march, june)
  }) == []

  expect broken_by((road, hauls) => {
    put_after(edit road, "Flat/cover", "Hill")
    hauls[1].due = july
  }) == [:deadlines_leave_time]
}

test "a pile is due just in time for what waits for its cut" {
  due = each(march, march.with_day(9), march.with_day(10), march.with_day(11), april)
  broken = broken_by((road, hauls) => {
    put_after(edit road, "Hill", "Bog")
    hauls[0].due = due
    hauls[1].due = march.with_day(10)
  })

  expect broken.has(:piles_are_stocked_on_time) == (due != march.with_day(10))
  expect broken.has(:deadlines_leave_time) == (due > march.with_day(10))
}
