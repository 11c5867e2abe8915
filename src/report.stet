// Words a plan, or the lack of one, for the engineer.
import decimal
import time { Date }
import unicode { Align }
import ./chart
import ./costs
import ./planner { NoPlan, Outcome }
import ./project { Dug, Project, Site, SiteId, SoilId, last_day, rate_per_cent }
import ./routes
import ./rules { Haul, Plan }

// `tries` is how many the search was allowed.
pub fn plan_text(outcome: Outcome, tries: Size) -> Text {
  sections = [
    haul_list(outcome.plan),
    digging_order(outcome.plan),
    piles(outcome.plan),
    cost_summary(outcome, tries),
    chart.draw(outcome.plan),
  ]
  sections.filter(section => not section.is_empty()).join("\n")
}

fn volume_text(volume: Dug) -> Text { volume.text().with_commas() }

fn money_text(cents: i128) -> Text { decimal.text(cents, 2).with_commas() }

table Column | heading: Str | alignment: Align {
  number     | "No."        | :right
  from       | "From"       | :left
  to         | "To"         | :left
  soil       | "Soil"       | :left
  dug        | "Dug m³"     | :right
  placed     | "Placed m³"  | :right
  meters     | "Haul m"     | :right
  direction  | "Way"        | :left
  machine    | "Machine"    | :left
  due        | "Finish by"  | :left
  cost       | "Cost"       | :right
}

fn haul_list(plan: Plan) -> Text {
  if plan.hauls.is_empty() { return "HAUL LIST\nThere's nothing to haul.\n" }

  var rows: List<List<Text>> = [Column.all.map(column => Text(column.heading))]
  for at, haul in plan.hauls {
    rows.push(Column.all.map(column => cell(plan.road, column, at + 1, haul)))
  }

  // It's laid out as one table, so that the columns line up from one day to the next.
  table = unicode.format_table(rows, Column.all.map(column => column.alignment))
  lines = table.lines()
  var text = "HAUL LIST\n{lines[0]}\n"
  for at, haul in plan.hauls {
    if at == 0 or plan.hauls[at - 1].day != haul.day {
      text.add("\nFrom {haul.day}, when {events(plan.road, haul.day).join(" and ")}:\n")
    }

    text.add("{lines[at + 1]}\n")
  }

  text
}

fn cell(road: Project, column: Column, number: Int, haul: Haul) -> Text {
  origin = road.sites[haul.from]
  target = road.sites[haul.to]
  match column {
    :number => "{number}"
    :from => origin.name
    :to => target.name
    :soil => road.soils[haul.soil].name
    :dug => volume_text(haul.dug())
    :placed => if target.role is :yard(_) { "piled" } else { haul.placed().with_commas() }
    :meters => routes.distance(origin, target).with_commas()
    :direction => direction(routes.middle(target.stretch) - routes.middle(origin.stretch))
    :machine => road.machines[haul.machine].name
    :due => if haul.due == last_day { "-" } else { "{haul.due}" }
    :cost => money_text(costs.charges(road, haul).total())
  }
}

fn direction(meters_ahead: Int) -> Str {
  if meters_ahead > 0 { "ahead" } else if meters_ahead < 0 { "back" } else { "across" }
}

// What makes new hauls possible on a day.
fn events(road: Project, day: Date) -> List<Text> {
  if day == road.start { return ["work starts"] }

  var found = List<Text>()
  for bridge in road.bridges {
    if bridge.opens == day { found.push("the {bridge.name} bridge opens") }
  }

  ready = Set.of(road.sites.filter(site => site.window.first == day).map(whole_name))
  if not ready.is_empty() {
    found.push("{ready.keys().join(", ")} {if ready.size == 1 { "is" } else { "are" }} ready")
  }

  found
}

// A layer goes by the name of its fill, whose dates and order it has.
fn whole_name(site: Site) -> Text { site.name.cut('/').0 }

fn digging_order(plan: Plan) -> Text {
  road = plan.road
  if not road.has_digging_order() { return "" }

  var rows: List<List<Text>> = [["Site", "After", "Waits for hauls"]]
  for site in road.sites {
    if site.after.is_empty() or (site.role is :layer(layer) and layer.level > 0) { continue }

    var numbers = List<Text>()
    for at, haul in plan.hauls {
      if site.after.has(haul.from) { numbers.push("{at + 1}") }
    }

    names = site.after.map(cut => road.sites[cut].name)
    rows.push([whole_name(site), names.join(", "), numbers.join(", ")])
  }

  "ORDER OF DIGGING\n{unicode.format_table(rows, [])}"
}

data Pile { size: Dug = 0, largest: Dug = 0, first_haul: Int, last_haul: Int = 0 }

fn piles(plan: Plan) -> Text {
  road = plan.road
  var found = Map<(SiteId, SoilId), Pile>()
  for at, haul in plan.hauls {
    if road.sites[haul.to].role is :yard(_) {
      edit pile = found.get_or_insert((haul.to, haul.soil), Pile { first_haul: at + 1 })
      pile.size += haul.dug()
      pile.largest = max(pile.largest, pile.size)
    } else if edit found.get((haul.from, haul.soil)) is some(pile) {
      pile.size -= haul.dug()
      pile.last_haul = at + 1
    }
  }

  if found.is_empty() { return "" }

  var rows: List<List<Text>> = [["Yard", "Soil", "Largest, dug m³", "Begun by", "Cleared by"]]
  for (yard, soil), pile in found {
    rows.push([
      road.sites[yard].name,
      road.soils[soil].name,
      volume_text(pile.largest),
      "haul {pile.first_haul}",
      "haul {pile.last_haul}",
    ])
  }

  "PILES\n{unicode.format_table(rows, [:left, :left, :right])}"
}

table Expense | label: Str {
  hauling     | "Hauling by"
  buying      | "Buying from"
  dumping     | "Dumping at"
  piling      | "Piling at"
}

data Subtotal { dug: Dug = 0, cents: i128 = 0 }

fn Subtotal.add(edit self, haul: Haul, cents: i128) {
  @dug += haul.dug()
  @cents += cents
}

fn cost_summary(outcome: Outcome, tries: Size) -> Text {
  road = outcome.plan.road
  var subtotals = Map<(Expense, Text), Subtotal>(), total: i128 = 0
  for haul in outcome.plan.hauls {
    charges = costs.charges(road, haul)
    origin = road.sites[haul.from]
    target = road.sites[haul.to]
    total += charges.total()
    subtotals.get_or_insert((:hauling, road.machines[haul.machine].name), Subtotal {})
      .add(haul, charges.machine)
    if origin.role is :pit(_) {
      subtotals.get_or_insert((:buying, origin.name), Subtotal {}).add(haul, charges.purchase)
    }

    if target.role is :dump(_) | :yard(_) {
      expense: Expense = if target.role is :dump(_) { :dumping } else { :piling }
      subtotals.get_or_insert((expense, target.name), Subtotal {}).add(haul, charges.fee)
    }
  }

  var rows: List<List<Text>> = [["Item", "Dug m³", "Cost"]]
  for entry in subtotals.entry_list().sorted_by(entry => (Int(entry.key.0), entry.key.1[..])) {
    (expense, name) = entry.key
    rows.push([
      "{expense.label} {name}",
      volume_text(entry.value.dug),
      money_text(entry.value.cents),
    ])
  }

  rows.push(["Total", "", money_text(total)])
  "COSTS\n{unicode.format_table(rows, [:left, :right, :right])}{verdict(outcome, tries)}\n"
}

fn verdict(outcome: Outcome, tries: Size) -> Text {
  if outcome.possible_saving == 0 { return "No plan is cheaper, apart from rounding." }

  cents = (outcome.possible_saving + rate_per_cent - 1) / rate_per_cent
  "Another plan might save up to {money_text(cents)}. To search further, raise {tries_text(tries)}."
}

// The number has no commas, since the option takes none.
fn tries_text(tries: Size) -> Text { "--tries (this run allowed {tries})" }

pub fn no_plan_text(road: Project, no_plan: NoPlan, tries: Size) -> Text {
  var lines: List<Text> = [
    match no_plan.obstacle {
      :soil => "no plan is possible. At best:"
      :order_of_work if road.has_digging_order() => {
        "no plan can fill lower layers first, dig in order and keep the dates. The nearest attempt:"
      }
      :order_of_work =>
        "no plan can fill lower layers first and keep the dates. The nearest attempt:"
      :out_of_tries => {
        "no plan was found, but raising {tries_text(tries)} might find one. The nearest attempt:"
      }
    },
  ]

  for gap in no_plan.gaps {
    site = road.sites[gap.site]
    volume = "{gap.volume.with_commas()} m³ (compacted)"
    lines.push(
      if site.role is :cut(cut) {
        "  {site.name} has {volume} of {road.soils[cut.soil].name} with nowhere to go"
      } else {
        "  {site.name} is short of {volume}"
      }
    )
  }

  lines.push(
    "Add a dump, a pit, a yard or a machine that reaches further, or ease a limit or a date."
  )
  if road.has_digging_order() {
    lines.push("The order of digging (after=) may also be a cause.")
  }

  lines.join("\n")
}
