// Reads a project file. README.md describes the format.
import time { Date }
import ./fields { Fields, Mistake }
import ./project {
  Bridge, Cut, Dump, Layer, Machine, Pit, Project, Role, Site, SiteId, Soil, SoilId, Stretch,
  Window, Yard, first_day, last_day,
}

pub data BadLine { line_number: Int, message: Text }

// A fill has no site of its own. It gives its stretch, its dates and its `after` to each layer.
data Fill {
  name: Text,
  line_number: Int,
  stretch: Stretch,
  window: Window,
  after: List<SiteId>,
  layer_count: Size = 0,
}

type Reader {
  project: Project,
  fills: List<Fill> = [],
  is_in_fill: Bool = false,  // whether the line before was a fill or a layer
  names: Set<Text> = Set(),
}

pub fn read(text: Str) -> Project {
  var reader: Reader? = none
  with_line_feeds = text.replace("\r\n", "\n").replace("\r", "\n")  // A lone CR ends a line too.
  for index, line in with_line_feeds.trim_prefix("\u{feff}").lines() {
    line_number = index + 1
    (content, comment) = line.cut('#')
    if (comment else "").chars.filter_map(line_break_name).first() is some(name) {
      message = "the comment has {name}, which some editors show as a line break"
      fail BadLine { line_number, message }
    }

    words = content.words().list()
    if words.is_empty() { continue }

    {
      if edit reader is some(started) {
        started.read_line(words, line_number)
      } else {
        reader = Reader { project: Project { start: read_start(words) } }
      }
    } catch e {
      fail BadLine { line_number, message: e.message }
    }
  }

  finished = reader else fail BadLine { line_number: 1, message: start_message }
  if finished.fills.first_where(fill => fill.layer_count == 0) is some(fill) {
    fail BadLine { line_number: fill.line_number, message: "{fill.name} has no layers" }
  }

  finished.project
}

// These don't end a line here, so in a comment they would hide what looks like the next one.
table line_break_name(c: Char) -> Str? {
  '\u{b}'    => "a vertical tab (U+000B)"
  '\u{c}'    => "a form feed (U+000C)"
  '\u{85}'   => "a next-line character (U+0085)"
  '\u{2028}' => "a line separator (U+2028)"
  '\u{2029}' => "a paragraph separator (U+2029)"
  else       => none
}

const start_message = "a project begins with its first day, as in \"start 2027-03-01\""

fn read_start(words: [Str]) -> Date {
  ["start", date] = words else fail Mistake { message: start_message }
  Date.parse(date) else fail Mistake { message: start_message }
}

type Keyword = soil | machine | bridge | cut | fill | layer | pit | dump | yard

fn Reader.read_line(edit self, words: [Str], line_number: Int) {
  keyword = Keyword.from_name(words[0]) else {
    known = Keyword.all.map(each => each.name).join(", ")
    fail Mistake { message: "\"{words[0]}\" isn't one of {known}" }
  }

  name = words.get(1) else fail Mistake { message: "the {keyword.name} needs a name" }
  if name.chars.any(c => c is '=' | ',' | '/' or c.is_unsafe_to_print()) {
    fail Mistake { message: "the {keyword.name} needs a name, with no = , / or control character" }
  }

  var fields = Fields.read(words[2..])
  match keyword {
    :soil => @add_soil(name, edit fields)
    :machine => @add_machine(name, edit fields)
    :bridge => @add_bridge(name, edit fields)
    :cut => @add_cut(name, edit fields)
    :fill => @add_fill(name, edit fields, line_number)
    :layer => @add_layer(name, edit fields)
    :pit => @add_roadside(name, :pit(@read_pit(edit fields)), edit fields)
    :dump => @add_roadside(name, :dump(read_dump(edit fields)), edit fields)
    :yard => @add_roadside(name, :yard(Yard { price: fields.price("price") }), edit fields)
  }

  fields.finish()
  @is_in_fill = keyword is :fill | :layer
}

fn Reader.add_soil(edit self, name: Str, edit fields: Fields) {
  if @project.soils.any(soil => soil.name == name) { fail name_taken(name) }
  @project.soils.push(Soil {
    name,
    factor: fields.factor("factor"),
    is_suitable: fields.yes_or_no("suitable"),
  })
}

fn Reader.add_machine(edit self, name: Str, edit fields: Fields) {
  if @project.machines.any(machine => machine.name == name) { fail name_taken(name) }
  @project.machines.push(Machine {
    name,
    load: fields.price("load"),
    per_km: fields.price("per_km"),
    reach: if fields.has("reach") { fields.meters("reach") } else { none },
  })
}

fn Reader.add_bridge(edit self, name: Str, edit fields: Fields) {
  if @project.bridges.any(bridge => bridge.name == name) { fail name_taken(name) }
  bridge = Bridge { name, station: fields.station("at"), opens: fields.date("opens") }
  for site in @project.sites { check_bank(site, bridge) }
  @project.bridges.push(bridge)
}

fn Reader.add_cut(edit self, name: Str, edit fields: Fields) {
  stretch = read_stretch(edit fields)
  window = @read_window(edit fields)
  cut = Cut { soil: @soil_named(fields.text("soil")), volume: fields.dug("volume") }
  @add_site(Site { name, stretch, window, after: @read_after(edit fields), role: Role.cut(cut) })
}

fn Reader.add_fill(edit self, name: Str, edit fields: Fields, line_number: Int) {
  @take_name(name)
  stretch = read_stretch(edit fields)

  // Nothing would say which of two fills in one place is the lower.
  for other in @fills {
    if other.stretch.from < stretch.to and stretch.from < other.stretch.to {
      fail Mistake { message: "{name} overlaps {other.name}: make it a layer of that fill" }
    }
  }

  window = @read_window(edit fields)
  @fills.push(Fill { name, line_number, stretch, window, after: @read_after(edit fields) })
}

fn Reader.add_layer(edit self, name: Str, edit fields: Fields) {
  if not @is_in_fill { fail Mistake { message: "a layer has to follow its fill" } }
  fill_number = @fills.size - 1
  fill = @fills[fill_number]
  carries_road = fields.yes_or_no("carries_road")
  var only = List<SoilId>()
  if fields.has("only") {
    for soil_name in fields.text("only").split(',') {
      soil = @soil_named(soil_name)
      if carries_road and not @project.soils[soil].is_suitable {
        fail Mistake { message: "{soil_name} is unsuitable for a layer that carries the road" }
      }

      only.push(soil)
    }
  }

  volume = fields.compacted("volume")
  layer = Layer { fill: fill_number, level: fill.layer_count, volume, carries_road, only }
  site = Site {
    name: "{fill.name}/{name}",
    stretch: fill.stretch,
    window: fill.window,
    after: fill.after,
    role: :layer(layer),
  }

  if carries_road {
    check_support(site, @project.sites.last_items(fill.layer_count))
  }

  @add_site(site)
  @fills[fill_number].layer_count += 1
}

// Whatever is under the road carries it.
fn check_support(carrier: Site, beneath: [Site]) {
  weak = beneath.filter(site => site.role is :layer(layer) and not layer.carries_road)
  if weak.is_empty() { return }

  names = weak.map(site => site.name).join(" and ")
  fail Mistake {
    message: "{carrier.name} carries the road, so it can't lie above {names}, with carries_road=no",
  }
}

fn Reader.read_pit(self, edit fields: Fields) -> Pit {
  Pit {
    soil: @soil_named(fields.text("soil")),
    price: fields.price("price"),
    limit: if fields.has("limit") { fields.dug("limit") } else { none },
  }
}

fn read_dump(edit fields: Fields) -> Dump {
  Dump {
    price: fields.price("price"),
    limit: if fields.has("limit") { fields.compacted("limit") } else { none },
  }
}

// Adds a pit, a dump or a yard, which is reached from one point on the road.
fn Reader.add_roadside(edit self, name: Str, take role: Role, edit fields: Fields) {
  station = fields.station("at")
  @add_site(Site {
    name,
    stretch: Stretch { from: station, to: station },
    offset: if fields.has("off") { fields.meters("off") } else { 0 },
    window: @read_window(edit fields),
    role,
  })
}

fn Reader.add_site(edit self, take site: Site) {
  @take_name(site.name)
  for bridge in @project.bridges { check_bank(site, bridge) }
  @project.sites.push(site)
}

fn check_bank(site: Site, bridge: Bridge) {
  if bridge.divides(site.stretch) {
    fail Mistake { message: "{site.name} has to be on one side of the bridge {bridge.name}" }
  }
}

fn Reader.take_name(edit self, name: Str) {
  if @names.has(name) { fail name_taken(name) }
  @names.add(name)
}

fn name_taken(name: Str) -> Mistake { Mistake { message: "the name {name} is already taken" } }

fn Reader.soil_named(self, name: Str) -> SoilId {
  index = @project.soils.find_where(soil => soil.name == name)
    else fail Mistake { message: "no soil named \"{name}\" comes before this line" }
  SoilId.at(@project.soils, index)
}

// Only an earlier cut can be named, so the order can't go round in a circle.
fn Reader.read_after(self, edit fields: Fields) -> List<SiteId> {
  var cuts = List<SiteId>()
  if not fields.has("after") { return cuts }

  for name in fields.text("after").split(',') {
    index = @project.sites.find_where(site => site.role is :cut(_) and site.name == name)
      else fail Mistake { message: "no cut named \"{name}\" comes before this line" }
    cut = SiteId.at(@project.sites, index)
    if cuts.has(cut) { fail Mistake { message: "after= names \"{name}\" twice" } }
    cuts.push(cut)
  }

  cuts
}

fn read_stretch(edit fields: Fields) -> Stretch {
  from = fields.station("from")
  to = fields.station("to")
  if to <= from {
    fail Mistake { message: "to= has to be further along than from=" }
  }

  Stretch { from, to }
}

fn Reader.read_window(self, edit fields: Fields) -> Window {
  ready = if fields.has("ready") { fields.date("ready") } else { first_day }
  first = max(ready, @project.start)
  last = if fields.has("by") { fields.date("by") } else { last_day }
  if last < first {
    fail Mistake { message: "by={last} is before work can begin, on {first}" }
  }

  Window { first, last }
}
