// Draws the running surplus along the road, which engineers call a mass haul diagram.
import ./project { Project, Site, Stretch, compacted, station_text }
import ./rules { Plan }

const width = 64
const max_rows = 14      // Rounding up above and below the axis can add one more.
const max_intervals = 6  // between the labeled stations

// A cut's compacted volume, or the negative of a layer's, spread evenly over its stretch.
data Earthwork { stretch: Stretch, volume: Int }

fn earthwork(road: Project, site: Site) -> Earthwork? {
  volume = match site.role {
    :cut(cut) => compacted(cut.volume, road.soils[cut.soil].factor)
    :layer(layer) => -layer.volume
    :pit(_) | :dump(_) | :yard(_) => return none
  }

  Earthwork { stretch: site.stretch, volume }
}

// All that's dug less all that's filled, from the start of the road to a station.
fn surplus_at(works: [Earthwork], station: Int) -> Int {
  works.sum(work => {
    Stretch { from, to } = work.stretch
    if station >= to {
      work.volume
    } else if station <= from {
      0
    } else {
      work.volume * (station - from) / (to - from)
    }
  })
}

data Point { station: Int, surplus: Int }

// Returns nothing if the road has no cuts or fills.
pub fn draw(plan: Plan) -> Text {
  road = plan.road
  works = road.sites.filter_map(site => earthwork(road, site))

  // The curve is straight between these, so its highest and lowest points are among them.
  corners = Set.of(works.flat_map(work => [work.stretch.from, work.stretch.to]))
    .keys()
    .sorted()
    .map(station => Point { station, surplus: surplus_at(works, station) })
  [first, .., last] = corners else return ""
  highest = corners.max_by(point => point.surplus) else panic("there are corners")
  lowest = corners.min_by(point => point.surplus) else panic("there are corners")

  span = Stretch { from: first.station, to: last.station }
  bridges = road.bridges
    .filter(bridge => span.from <= bridge.station <= span.to)
    .sorted_by(bridge => bridge.station)
  rivers = bridges.map(bridge => column_at(span, bridge.station))
  var text = "RUNNING SURPLUS, in compacted m³ (rising through cuts, falling through fills)\n"
  text.add(plot(samples(works, corners, span), rivers, lowest.surplus, highest.surplus, span))
  if not bridges.is_empty() {
    names = bridges.map(bridge => "{bridge.name} at {station_text(bridge.station)}")
    text.add("Bridges (┊): {names.join(", ")}.\n")
  }

  text.add("Highest: {point_text(highest)}. Lowest: {point_text(lowest)}.\n")
  dumped =
    plan.hauls.sum(haul => if road.sites[haul.to].role is :dump(_) { haul.placed() } else { 0 })
  bought = dumped - last.surplus  // Every cut is emptied and every layer is filled.
  text.add("It ends at {signed(last.surplus)}: the plan dumps {dumped.with_commas()} ")
  text.add("and buys {bought.with_commas()}.\n")
  text
}

fn signed(volume: Int) -> Text { "{if volume > 0 { "+" } else { "" }}{volume.with_commas()}" }

fn point_text(point: Point) -> Text { "{signed(point.surplus)} at {station_text(point.station)}" }

// The first column is at the start of the span, and the last is at its end.
fn station_at(span: Stretch, column: Int) -> Int {
  span.from + (span.to - span.from) * column / (width - 1)
}

fn column_at(span: Stretch, station: Int) -> Int {
  length = span.to - span.from
  ((station - span.from) * (width - 1) + length / 2) / length
}

// Each column shows its largest surplus or shortage, so that a narrow peak isn't missed.
fn samples(works: [Earthwork], corners: [Point], span: Stretch) -> List<Int> {
  var heights = List.filled_by(width, column => surplus_at(works, station_at(span, column)))
  for corner in corners {
    edit height = heights[column_at(span, corner.station)]
    if corner.surplus.abs() > height.abs() { height = corner.surplus }
  }

  heights
}

// The least of 1, 2, 5, 10, 20 and so on that covers a range in a number of steps.
fn round_step(range: Int, max_steps: Int) -> Int {
  var power = 1
  loop {
    for digit in [1, 2, 5] {
      if digit * power * max_steps >= range { return digit * power }
    }

    power *= 10
  }
}

// Each row is labeled with the volume at its edge that's further from the axis.
fn plot(heights: [Int], rivers: [Int], lowest: Int, highest: Int, span: Stretch) -> Text {
  step = round_step(highest - lowest, max_rows)
  top = highest.ceil_div(step)
  bottom = lowest.floor_div(step)
  margin = max(signed(top * step).size, signed(bottom * step).size)
  var text = ""
  for row in reverse bottom..top + 1 {
    var line = "{signed(row * step).pad_start(margin)} {if row == 0 { "┼" } else { "┤" }}"
    for column, height in heights {
      background = if rivers.has(column) { "┊" } else if row == 0 { "─" } else { " " }
      line.add(block(height, row, step) else background)
    }

    text.add("{line.trim_end()}\n")
  }

  text + station_labels(span, margin + 2)
}

// The part of a column's bar that's in one row, to the nearest half.
fn block(height: Int, row: Int, step: Int) -> Str? {
  if row == 0 or height.sign() != row.sign() { return none }
  halves = (4 * height.abs() + step) / (2 * step) - 2 * (row.abs() - 1)
  if halves >= 2 { "█" } else if halves <= 0 { none } else if row > 0 { "▄" } else { "▀" }
}

// Marks round stations under the chart, far enough apart for their labels.
fn station_labels(span: Stretch, indent: Size) -> Text {
  var ticks = "", labels = ""
  interval = round_step(span.to - span.from, max_intervals)
  for station in span.from.round_up(interval)..=span.to by interval {
    column = indent + column_at(span, station)
    ticks = "{ticks.pad_end(column)}|"
    labels = "{labels.pad_end(column)}{station_text(station)}"
  }

  "{ticks}\n{labels}\n"
}
