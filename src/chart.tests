import ./planner
import ./reader

fn chart_of(lines: Str) -> Text {
  road = reader.read("""
    start 2027-03-01
    soil clay factor=0.9 suitable=yes
    machine truck load=3 per_km=1
    dump Tip at=0 price=1
    pit Quarry at=0 soil=clay price=1
    {lines}
    """)
  draw(planner.plan(road, 0).plan)
}

test "the surplus rises through a cut and falls through a fill" {
  expect chart_of("""
    bridge Mill at=315 opens=2027-03-01
    cut Hill from=0 to=180 soil=clay volume=10
    fill Flat from=400 to=630
      layer core volume=15 carries_road=yes
    """)
    == """
      RUNNING SURPLUS, in compacted m³ (rising through cuts, falling through fills)
      +10 ┤                  ▄▄▄▄▄▄▄▄▄▄▄▄▄▄▄▄▄▄▄▄▄▄▄▄
       +8 ┤              ▄▄████████████████████████████▄
       +6 ┤          ▄▄███████████████████████████████████▄
       +4 ┤      ▄▄██████████████████████████████████████████▄
       +2 ┤  ▄▄█████████████████████████████████████████████████▄
        0 ┼────────────────────────────────┊───────────────────────────────
       -2 ┤                                ┊                       ▀███████
       -4 ┤                                ┊                          ▀████
       -6 ┤                                ┊                             ▀█
           |                   |                   |                   |
           0+000               0+200               0+400               0+600
      Bridges (┊): Mill at 0+315.
      Highest: +9 at 0+180. Lowest: -6 at 0+630.
      It ends at -6: the plan dumps 0 and buys 6.

      """
}

test "a road that doesn't begin at 0+000 has the same chart, apart from its stations" {
  [near, far] = [0, 50_000].map(origin => chart_of("""
    bridge Mill at={origin + 315} opens=2027-03-01
    cut Hill from={origin} to={origin + 180} soil=clay volume=10
    fill Flat from={origin + 400} to={origin + 630}
      layer core volume=15 carries_road=yes
    """))
    else panic("there are two charts")
  expect far.lines()[..11] == near.lines()[..11]
  expect far.lines()[11].words().list() == ["50+000", "50+200", "50+400", "50+600"]
}

test "the bridges on the chart are listed along the road, and those beyond it are left out" {
  chart = chart_of("""
    bridge Beyond at=201 opens=2027-03-01
    bridge End at=200 opens=2027-03-01
    bridge Start at=100 opens=2027-03-01
    bridge Before at=99 opens=2027-03-01
    cut Hill from=100 to=200 soil=clay volume=10
    """)
  expect chart.lines().has("Bridges (┊): Start at 0+100, End at 0+200.")
}

test "a road with no earthwork has no chart" { expect chart_of("") == "" }

test "a cut and a fill that cancel out leave just the axis" {
  chart = chart_of("""
    cut Hill from=0 to=1 soil=clay volume=10
    fill Flat from=0 to=1
      layer core volume=9 carries_road=yes
    """)
  expect chart.lines()[1] == "0 ┼{"─".repeat(64)}"
}

test "a peak that's narrower than a column still shows" {
  chart = chart_of("""
    cut Start from=0 to=1 soil=clay volume=1
    cut Spike from=5000 to=5001 soil=clay volume=1000
    fill Hole from=5001 to=5002
      layer core volume=901 carries_road=yes
    cut End from=99000 to=99001 soil=clay volume=1
    """)
  expect chart.lines()[2] == "  +900 ┤   █"
  expect chart.contains("Highest: +901 at 5+001.")
}

test "a shortage that's narrower than a column still shows" {
  chart = chart_of("""
    cut Start from=0 to=1 soil=clay volume=1
    fill Hole from=5000 to=5001
      layer core volume=901 carries_road=yes
    cut Spike from=5001 to=5002 soil=clay volume=1000
    cut End from=99000 to=99001 soil=clay volume=1
    """)
  expect chart.lines().has("-900 ┤   █")
}

test "the largest volume over the longest road doesn't overflow" {
  chart = chart_of("cut Hill from=0 to=10000+000 soil=clay volume=1000000000")
  expect chart.contains("It ends at +900,000,000: the plan dumps 900,000,000 and buys 0.")
}
