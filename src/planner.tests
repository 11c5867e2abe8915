// Small roads whose plans were worked out by hand.
import ./reader
import ./samples { describe, header, planned }

const hill_and_flat = """
  cut Hill from=0 to=100 soil=clay volume=1000
  fill Flat from=2000 to=2100
    layer core volume=900 carries_road=yes

  """

test "a road with no earthwork has no hauls" { expect planned("") == [] }

test "soil that's needed further on isn't dumped, unless that and buying more cost less" {
  sites = hill_and_flat + "dump Tip at=50 price=0\npit Quarry at=2050 soil=clay price=0 "
  expect planned(sites) == ["2027-03-01 Hill Flat/core 1000.0 900"]
  expect planned(sites.replace("from=2000 to=2100", "from=9000 to=9100").replace("2050", "9050"))
    == ["2027-03-01 Hill Tip 1000.0 900", "2027-03-01 Quarry Flat/core 1000.0 900"]
}

test "unsuitable soil is dumped, and the cheapest pit is used up to its limit" {
  sites = hill_and_flat.replace("clay", "loam") + """
    dump Tip at=50 price=1
    pit Cheap at=2000 soil=clay price=1 limit=501
    pit Dear at=2000 soil=clay price=9
    """
  expect planned(sites) == [
    "2027-03-01 Hill Tip 1000.0 800",
    "2027-03-01 Cheap Flat/core 500.0 450",
    "2027-03-01 Dear Flat/core 500.0 450",
  ]
}

test "a project with no plan says what's left over and what's short" {
  expect planned(hill_and_flat.replace("=1000", "=1100")) == ["soil: Hill 90"]
  expect planned(hill_and_flat.replace("clay", "loam")) == ["soil: Hill 800", "soil: Flat/core 900"]
}

// The topsoil has to be stripped before the bridge opens, but the core under it can't be built yet.
const stripped_early = """
  bridge Mill at=1000 opens=2027-06-01
  cut Hill from=0 to=100 soil=clay volume=1000
  cut Strip from=2100 to=2200 soil=loam volume=100 by=2027-04-01
  fill Flat from=2000 to=2100
    layer core volume=900 carries_road=yes
    layer cover volume=80 carries_road=no

  """

test "topsoil waits in a pile for the layer below it" {
  expect planned(stripped_early + "yard Depot at=2300 price=1") == [
    "2027-03-01 Strip Depot 100.0 0",
    "2027-06-01 Hill Flat/core 1000.0 900",
    "2027-06-01 Depot Flat/cover 100.0 80",
  ]
}

test "the lower layer is bought early instead, if that's cheaper than a pile" {
  sites = """
    yard Depot at=2300 price=90
    dump Tip at=50 price=0
    pit Quarry at=2000 soil=clay price=1
    """
  expect planned(stripped_early + sites) == [
    "2027-03-01 Quarry Flat/core 1000.0 900",
    "2027-03-01 Strip Flat/cover 100.0 80",
    "2027-03-01 Hill Tip 1000.0 900",
  ]
}

test "with no yard, the order of the layers can rule out every plan" {
  expect planned(stripped_early) == ["order_of_work: Strip 80", "order_of_work: Flat/cover 80"]
}

// The search first has the strip wait for the hill. Then East needs the hill, so West's core comes
// from the knoll, and there's nothing to wait for.
test "soil isn't piled to wait for a layer that's built early after all" {
  // With no charge for loading, the pile costs the same.
  (load, max_tries) = each((3, 0), (0, 100))
  road = reader.read(
    header.replace("load=3", "load={load}") + """
      soil rock factor=1 suitable=yes
      cut Strip from=0 to=100 soil=loam volume=100 by=2027-04-01
      yard Depot at=100 price=0
      fill West from=100 to=200
        layer core volume=900 carries_road=yes
        layer cover volume=80 carries_road=no
      cut Hill from=200 to=300 soil=clay volume=1000 ready=2027-06-01
      cut Knoll from=900 to=1000 soil=clay volume=1000 by=2027-04-01
      fill East from=1000 to=1100
        layer core volume=500 carries_road=yes only=rock
        layer cap volume=900 carries_road=yes
      cut Crag from=1100 to=1200 soil=rock volume=500 ready=2027-06-01
      """
  )
  outcome = plan(road, max_tries)
  expect outcome.possible_saving == 0
  expect outcome.plan.hauls.map(haul => describe(road, haul)) == [
    "2027-03-01 Knoll West/core 1000.0 900",
    "2027-03-01 Strip West/cover 100.0 80",
    "2027-06-01 Crag East/core 500.0 500",
    "2027-06-01 Hill East/cap 1000.0 900",
  ]
}

test "a pile is a relay if nothing else reaches, even for a fill that's due before its cut" {
  sites = hill_and_flat.replace("to=2100", "to=2100 by=2027-04-01") + "yard Depot at=1050 price=0"
  road = reader.read(header.replace("per_km=1", "per_km=1 reach=1000") + sites)
  expect plan(road, 0).plan.hauls.map(haul => "{road.sites[haul.to].name} {haul.day} {haul.due}")
    == ["Depot 2027-03-01 2027-04-01", "Flat/core 2027-03-01 2027-04-01"]
}

test "a cut and a fill that both touch a bridge, on one bank, don't wait for it" {
  stretch = each("from=900 to=1000", "from=1000 to=1100")
  expect planned("""
    bridge Mill at=1000 opens=2027-06-01
    cut Hill {stretch} soil=clay volume=1000
    fill Flat {stretch}
      layer core volume=900 carries_road=yes
    """)
    == ["2027-03-01 Hill Flat/core 1000.0 900"]
}

test "the largest volumes, prices and distances don't overflow" {
  sites = """
    soil fluff factor=0.5 suitable=yes
    bridge Mill at=5000+000 opens=9999-12-31
    cut Hill from=0 to=1 soil=fluff volume=1000000000 by=9999-12-30
    yard Depot at=0 off=10000000 price=1000000
    dump Tip at=10000+000 off=10000000 price=1000000
    """
  road = reader.read(header.replace("load=3 per_km=1", "load=1000000 per_km=1000000") + sites)
  expect plan(road, 0).plan.hauls.map(haul => haul.placed()) == [0, 500_000_000]
}

test default_tries {
  0       => 100_000
  100     => 100_000
  101     => 98_029
  200     => 25_000
  707     => 2000
  1000    => 2000
  1 << 56 => 2000
}
