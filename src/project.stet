// What the engineer supplies: the soils, the machines, the bridges, and the sites where soil is dug
// or put.
import bitset { BitSet }
import time { Date }

// The upper limits are far beyond any road. They keep every sum and product exact.
pub const max_meters = 10_000_000
pub const max_volume = 1_000_000_000

pub type Meters = Int where 0 <= it <= max_meters

// Soil is measured in two ways, and each has its own type so that they can't be mixed up. Dug is
// cubic meters as they lay in the ground, to a tenth. Compacted is whole cubic meters once placed.
pub type Dug = Decimal(1)
pub type DugVolume = Dug where 1 <= it <= 1_000_000_000
pub type Compacted = Int where 1 <= it <= max_volume

// The compacted volume that one cubic meter dug makes. The range covers real soils, and refuses a
// shrinkage (0.1) or a percentage (90) that was typed in place of a factor.
pub type Ratio = Decimal(3)
pub type Factor = Ratio where 0.5 <= it <= 2

// The number of a Dug's units times a Factor's in one cubic meter.
pub const product_scale = 10_000

pub type Money = Decimal(2)
pub type Price = Money where 0 <= it <= 1_000_000  // for each cubic meter dug

// A rate is in thousandths of a cent for each cubic meter dug, so a price per km is exact per
// meter.
pub const rate_per_cent = 1000

pub type Distance = Int where 0 <= it <= 3 * max_meters

pub type MachineId = index of Project.machines
pub type SoilId = index of Project.soils
pub type SiteId = index of Project.sites

pub data Project {
  start: Date,
  soils: List<Soil> = [],
  machines: List<Machine> = [],
  bridges: List<Bridge> = [],
  sites: List<Site> = [],
}

pub data Soil { name: Text, factor: Factor, is_suitable: Bool }

// `load` is paid once for each haul, whatever its length. `reach` is the longest haul, if any is.
pub data Machine { name: Text, load: Price, per_km: Price, reach: Meters? }

// A river's crossing. It can be used on the day that it opens.
pub data Bridge { name: Text, station: Meters, opens: Date }

// A stretch of the road, or a single point on it.
pub data Stretch { from: Meters, to: Meters } where from <= to

// The first and the last day on which something can be done.
pub data Window { first: Date, last: Date }

pub data Site {
  name: Text,
  stretch: Stretch,
  offset: Meters = 0,  // the length of the track from the road to the site
  window: Window,
  after: List<SiteId> = [],  // the earlier cuts that have to be dug out before it's begun
  role: Role,
}

pub type Role = cut(Cut) | pit(Pit) | layer(Layer) | dump(Dump) | yard(Yard)

pub data Cut { soil: SoilId, volume: DugVolume }

// Where soil can be bought.
pub data Pit { soil: SoilId, price: Price, limit: DugVolume? }

// Where soil can be left for good. It's compacted there, so that's how its room is measured.
pub data Dump { price: Price, limit: Compacted? }

// Where soil can wait, in a pile for each kind.
pub data Yard { price: Price }

// The layers of a fill are next to each other among the sites, from level 0 upward.
pub data Layer {
  fill: Size,
  level: Size,
  volume: Compacted,
  carries_road: Bool,
  only: List<SoilId>,  // If this is empty, the layer doesn't ask for particular soils.
}

// Visits each site that has to be finished just before this one is begun. An upper layer only waits
// for the one below, since that has waited for the rest.
pub fn Project.each_prerequisite(self, id: SiteId, visit: fn(SiteId)) {
  site = @sites[id]
  if site.role is :layer(layer) and layer.level > 0 {
    visit(SiteId.at(@sites, Int(id) - 1))
  } else {
    for cut in site.after { visit(cut) }
  }
}

pub fn Project.has_digging_order(self) -> Bool { @sites.any(site => not site.after.is_empty()) }

// The positions of the cuts that some site is after.
pub fn Project.awaited_cuts(self) -> BitSet {
  claim every cut: SiteId {
    result.has(Int(cut)) == any site in @sites { site.after.has(cut) }
  }

  var cuts = BitSet()
  for site in @sites {
    for cut in site.after { cuts.add(Int(cut)) }
  }

  cuts
}

// The compacted volume that a cut has to give, or a layer has to get. No other site has one.
pub fn Project.required_volume(self, site: Site) -> Size? {
  match site.role {
    :cut(cut) => compacted(cut.volume, @soils[cut.soil].factor)
    :layer(layer) => layer.volume
    :pit(_) | :dump(_) | :yard(_) => none
  }
}

// The most compacted m³ that can come from a site or end up in it, or none if it has no limit.
pub fn Project.capacity(self, site: Site) -> Size? {
  match site.role {
    :cut(_) | :layer(_) => @required_volume(site)
    :pit(pit) => pit.limit.map(limit => limit.units * @soils[pit.soil].factor.units / product_scale)
    :dump(dump) => dump.limit
    :yard(_) => 0
  }
}

// Stands for "no date" at either end of a window.
pub const first_day = Date { year: 0, month: 1, day: 1 }
pub const last_day = Date { year: 9999, month: 12, day: 31 }

pub const always = Window { first: first_day, last: last_day }

// What a volume makes once it's compacted, to the nearest cubic meter.
pub fn compacted(volume: DugVolume, factor: Factor) -> Int {
  claim 2 * (result * product_scale - volume.units * factor.units).abs() <= product_scale
  claim result >= 1  // No cut is rounded away.

  (volume.units * factor.units + product_scale / 2) / product_scale
}

test compacted {
  1000, 0.9   => 900
  1111, 0.9   => 1000
  100.4, 1.25 => 126
  1, 0.5      => 1
}

pub fn Machine.rate(self, meters: Distance) -> Int {
  @load.units * rate_per_cent + @per_km.units * meters
}

pub fn Machine.can_reach(self, meters: Distance) -> Bool { meters <= (@reach else meters) }

pub fn Layer.accepts(self, id: SoilId, soil: Soil) -> Bool {
  claim if result and @carries_road { soil.is_suitable }
  claim if soil.is_suitable and @only.is_empty() { result }

  // It only refuses a soil for one of two reasons.
  claim if not result {
    (@carries_road and not soil.is_suitable) or (@only.size > 0 and not @only.has(id))
  }

  (soil.is_suitable or not @carries_road) and (@only.is_empty() or @only.has(id))
}

pub fn Window.overlaps(self, other: Window) -> Bool {
  @first <= other.last and other.first <= @last
}

// The days that are in both, if there are any.
pub fn Window.shared_with(self, other: Window) -> Window? {
  both = Window { first: max(@first, other.first), last: min(@last, other.last) }
  if both.first <= both.last { both } else { none }
}

// Whether the river would leave it unclear which bank a site is on.
pub fn Bridge.divides(self, stretch: Stretch) -> Bool {
  stretch.from < @station < stretch.to or stretch.from == @station == stretch.to
}

// Writes a station as kilometers and meters, as in 2+050.
pub fn station_text(station: Meters) -> Text { "{station / 1000}+{(station % 1000).zero_pad(3)}" }

test station_text {
  0      => "0+000"
  12_050 => "12+050"
}
