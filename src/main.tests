// These tests run the real main on a simulated machine.
import server/scenarios { CommandResult, run_command }
import ./model { World }

const small_road = """
  start 2027-03-01
  soil clay factor=0.9 suitable=yes
  machine truck load=3 per_km=1
  cut Hill from=0+000 to=0+200 soil=clay volume=1000
  fill Flat from=1+000 to=1+200
    layer core volume=900 carries_road=yes
  """

const example: [u8] = embed "../examples/mill-valley.road"
const example_plan: [u8] = embed "../examples/mill-valley.plan"

fn with_tool(scene: fn()) {
  scenarios.run(main, autostart: false, files: [("small.road", small_road)], scene)
}

test "reads a file or standard input" with scenarios {
  with_tool(() => {
    run = run_command("small.road")
    expect run.exit_code == 0 and run.stderr == ""
    expect run.stdout.contains("  1  Hill  Flat/core  clay  1,000.0        900   1,000  ahead")
    expect run_command("- --tries 0", input: small_road) == run
  })
}

test "a project with no plan exits with 1, and prints no hauls" with scenarios {
  with_tool(() => {
    expect run_command("-", input: small_road.replace("=900", "=2000")) == CommandResult {
      exit_code: 1,
      stderr: """
        masshaul: no plan is possible. At best:
          Flat/core is short of 1,100 m³ (compacted)
        Add a dump, a pit, a yard or a machine that reaches further, or ease a limit or a date.

        """,
    }
  })
}

const clay_and_truck = """
  start 2027-03-01
  soil clay factor=0.9 suitable=yes
  machine truck load=3 per_km=1

  """

test "each cut is rounded by itself, so a road that balances exactly may have no plan"
    with scenarios {
  input = clay_and_truck + """
    cut West from=0 to=100 soil=clay volume=105
    cut East from=100 to=200 soil=clay volume=105
    fill Flat from=200 to=300
      layer core volume=189 carries_road=yes
    """
  with_tool(() => {
    expect run_command("-", input: input) == CommandResult {
      exit_code: 1,
      stderr: """
        masshaul: no plan is possible. At best:
          West has 1 m³ (compacted) of clay with nowhere to go
        Add a dump, a pit, a yard or a machine that reaches further, or ease a limit or a date.

        """,
    }
  })
}

test "a cut can't span a bridge" with scenarios {
  input = clay_and_truck + """
    bridge Mill at=100 opens=2027-06-01
    cut Hill from=50 to=150 soil=clay volume=100
    dump Tip at=0 price=1
    """
  with_tool(() => {
    expect run_command("-", input: input) == CommandResult {
      exit_code: 2,
      stderr: "masshaul: line 5: Hill has to be on one side of the bridge Mill\n",
    }
  })
}

test "a misspelled field is refused" with scenarios {
  input = clay_and_truck + """
    cut Hill from=0 to=100 soil=clay volume=100 bye=2027-04-01
    dump Tip at=200 price=1
    """
  with_tool(() => {
    expect run_command("-", input: input) == CommandResult {
      exit_code: 2,
      stderr: "masshaul: line 4: bye= doesn't belong on this line\n",
    }
  })
}

test "input that can't be read exits with 2" with scenarios {
  with_tool(() => {
    expect run_command("x")
      == CommandResult { exit_code: 2, stderr: "masshaul: \"x\": no such file or folder\n" }
    expect run_command("-", input: [0xff])
      == CommandResult { exit_code: 2, stderr: "masshaul: the project file isn't UTF-8\n" }
    expect run_command("-", input: "start 2027-03-01\nsoil clay")
      == CommandResult { exit_code: 2, stderr: "masshaul: line 2: factor= is missing\n" }
    expect run_command("").exit_code == 2
  })
}

test "the example gives the plan that's kept beside it" with scenarios {
  with_tool(() => {
    expect run_command("-", input: example) == CommandResult { stdout: example_plan.utf8_lossy() }
  })
}

const readme: [u8] = embed "../README.md"
const readme_example: [u8] = embed "../examples/one-hill.road"

fn is_shown_in_readme(text: Str) -> Bool {
  indented = text.lines().map(line => if line.is_empty() { Text("") } else { "    {line}" })
  readme.contains(indented.join("\n"))
}

test "README.md shows its example, and what that prints before the chart" with scenarios {
  with_tool(() => {
    run = run_command("-", input: readme_example)
    expect run.exit_code == 0
    expect is_shown_in_readme(readme_example.utf8_lossy())
    expect is_shown_in_readme(run.stdout.cut_text("RUNNING SURPLUS").0)
  })
}

test "a layer that doesn't carry the road can't lie beneath one that does" with scenarios {
  input = """
    start 2027-03-01
    soil clay factor=0.9 suitable=yes
    soil peat factor=0.6 suitable=no
    machine truck load=3 per_km=1
    cut Bog from=0 to=100 soil=peat volume=1000
    cut Hill from=100 to=200 soil=clay volume=1000
    fill Flat from=200 to=300
      layer base volume=600 carries_road=no
      layer core volume=900 carries_road=yes
    """
  with_tool(() => {
    expect run_command("-", input: input) == CommandResult {
      exit_code: 2,
      stderr: "masshaul: line 9: Flat/core carries the road, so it can't lie above Flat/base, "
        + "with carries_road=no\n",
    }
  })
}

const cases = embed "cases/"

fn case_file(name: Str) -> Text {
  (_, bytes) = cases.first_where(file => file.0 == name) else panic("no such case")
  bytes.utf8_lossy()
}

// The plan for cases/NAME.road is cases/NAME.plan.
fn expect_case(name: Str, arguments: Str = "-") {
  expect run_command(arguments, input: case_file("{name}.road"))
    == CommandResult { stdout: case_file("{name}.plan") }
}

test "a project in a file fills its cheap pit and dump to their limits" with scenarios {
  with_tool(() => {
    scenarios.write_file("bog.road", case_file("limits-on-pits-and-dumps.road"))
    expect run_command("bog.road")
      == CommandResult { stdout: case_file("limits-on-pits-and-dumps.plan") }
  })
}

test "a machine is used up to its reach, and the first of two that tie beyond it" with scenarios {
  with_tool(() => expect_case("reach-and-tied-machines"))
}

test "a pile that saves nothing isn't made" with scenarios {
  with_tool(() => expect_case("pile-that-saves-nothing", "--tries 0 -"))
}

test "a day's heading names all that happens on it" with scenarios {
  with_tool(() => expect_case("several-events-on-a-day"))
}

test "a road with no earthwork has nothing to haul" with scenarios {
  with_tool(() => expect_case("no-earthwork"))
}

test "one urgent load from a pile doesn't hurry the rest of the hill" with scenarios {
  with_tool(() => expect_case("urgent-culvert"))
}

test "soil that's due in a pile on the same date stays one haul" with scenarios {
  with_tool(() => expect_case("two-dates"))
}

test "a short road gets its cheapest plan without --tries" with scenarios {
  with_tool(() => expect_case("short-road"))
}

test "advice to raise --tries says how many were allowed" with scenarios {
  with_tool(() => {
    dear = run_command("- --tries 2000", input: case_file("short-road.road")).stdout
    expect dear.contains("108,791.00\nAnother plan might save up to 12,019.26.")
    expect dear.contains("To search further, raise --tries (this run allowed 2000).\n")

    missed = run_command("- --tries 1", input: World.random(1943).project_file())
    expect missed.exit_code == 1 and missed.stderr.contains("--tries (this run allowed 1) might")
  })
}

test "a volume with a point between its thousands is refused" with scenarios {
  fill = """
    pit Quarry at=0 soil=clay price=9.50
    fill Flat from=100 to=200
      layer core volume=12.000 carries_road=yes
    """
  cut = "cut Hill from=0 to=100 soil=clay volume=1.200\ndump Tip at=200 price=1"
  why = "has more than two digits after its point: write thousands with no separator\n"
  with_tool(() => {
    expect run_command("-", input: clay_and_truck + fill)
      == CommandResult { exit_code: 2, stderr: "masshaul: line 6: volume=12.000 {why}" }
    expect run_command("-", input: clay_and_truck + cut)
      == CommandResult { exit_code: 2, stderr: "masshaul: line 4: volume=1.200 {why}" }
  })
}

test "a comment ends at a carriage return" with scenarios {
  expect not case_file("carriage-returns.road").has('\n')
  with_tool(() => expect_case("carriage-returns"))
}

test "first days and deadlines pass along the order of digging" with scenarios {
  with_tool(() => expect_case("strip-waits-for-bridge"))
}

test "soil is due in its pile in time for what waits for its cut" with scenarios {
  with_tool(() => expect_case("strip-piled-in-time"))
}

const clay_and_loam = """
  start 2027-03-01
  soil clay factor=0.90 suitable=yes
  soil loam factor=0.80 suitable=no
  machine truck load=2.00 per_km=1.00

  """

test "a cut that closes before the one that it's after opens has no plan" with scenarios {
  input = clay_and_loam + """
    cut Strip from=0 to=200 soil=loam volume=250 ready=2027-04-02
    cut Hill from=0 to=200 soil=clay volume=1000 after=Strip by=2027-04-01
    dump Tip at=800 price=1.00
    yard Depot at=150 off=50 price=0.50
    """
  with_tool(() => {
    expect run_command("-", input: input) == CommandResult {
      exit_code: 1,
      stderr: """
        masshaul: no plan can fill lower layers first, dig in order and keep the dates. The nearest attempt:
          Strip has 200 m³ (compacted) of loam with nowhere to go
        Add a dump, a pit, a yard or a machine that reaches further, or ease a limit or a date.
        The order of digging (after=) may also be a cause.

        """,
    }

    expect run_command("-", input: input.replace("04-01", "04-02")).exit_code == 0
  })
}

test "a cut can't be after one on a later line" with scenarios {
  input = clay_and_loam + """
    cut Hill from=0 to=200 soil=clay volume=1000 after=Strip
    cut Strip from=0 to=200 soil=loam volume=250
    dump Tip at=800 price=1.00
    """
  with_tool(() => {
    expect run_command("-", input: input) == CommandResult {
      exit_code: 2,
      stderr: "masshaul: line 5: no cut named \"Strip\" comes before this line\n",
    }
  })
}

test "topsoil from under a fill waits in a pile for its cover, and has no plan without one"
    with scenarios {
  with_tool(() => {
    expect_case("strip-piled-for-its-cover")
    run = run_command("-", input: case_file("strip-piled-for-its-cover.road").cut_text("yard").0)
    expect run.exit_code == 1 and run.stdout == "" and run.stderr.contains("order of digging")
    expect run.stderr.contains("Strip has 200 m³")
      and run.stderr.contains("cover is short of 200 m³")
  })
}

test "one section's topsoil goes straight onto the fill that's built first" with scenarios {
  with_tool(() => expect_case("one-section-first"))
}

test "with no yard, topsoil is dumped and bought, and a cut beside the fill isn't waited for"
    with scenarios {
  with_tool(() => expect_case("strip-dumped-and-bought"))
}

test "soil from several cuts leaves its pile in one haul, in the place of the first"
    with scenarios {
  with_tool(() => expect_case(each("pile-from-two-cuts", "pile-before-a-direct-haul")))
}

test "hauls of other soils, from other yards, to other layers or into a pile stay apart"
    with scenarios {
  with_tool(() => expect_case(each("piles-of-two-soils-and-yards", "pile-for-two-fills")))
}

test "a haul out of a pile has the sums of its shares, with no new rounding" with scenarios {
  with_tool(() => expect_case("pile-of-rounded-shares"))
}

test "dug and bought soil leave a pile together, and the tables go by the new numbers"
    with scenarios {
  with_tool(() => expect_case("pile-dug-and-bought"))
}

const one_river = """
  start 2027-03-01
  soil clay factor=1 suitable=yes
  machine truck load=3 per_km=1
  bridge Mill at=1000 opens=2027-06-01
  cut Hill from=0 to=100 soil=clay volume=500
  fill Flat from=2000 to=2100
  layer core volume=500 carries_road=yes

  """

test "a comment can't hide a bridge behind what looks like a line break" with scenarios {
  (comment, ending, problem) = each(
    ("\n# The river\u{b}", "\n", "line 4: the comment has a vertical tab (U+000B)"),
    ("  # hired\u{2028}", "\n", "line 3: the comment has a line separator (U+2028)"),
    ("\n# The river\u{85}", "\r\n", "line 4: the comment has a next-line character (U+0085)"),
  )
  input = one_river.replace("\nbridge", "{comment}bridge").replace("\n", ending)
  with_tool(() => {
    expect run_command("-", input: input) == CommandResult {
      exit_code: 2,
      stderr: "masshaul: {problem}, which some editors show as a line break\n",
    }
  })
}

test "a form feed outside a comment, or other signs in one, change nothing" with scenarios {
  input = one_river.replace("bridge", "\u{c}\n# The river – 500 m³ must cross it\nbridge")
  with_tool(() => {
    run = run_command("-", input: input)
    expect run == run_command("-", input: one_river)
    expect run.stdout.contains("From 2027-06-01, when the Mill bridge opens:\n  1  Hill")
  })
}

const loam_and_rock = """
  start 2027-03-01
  soil loam factor=1 suitable=no
  soil rock factor=1 suitable=yes

  """

// The lines that list what's missing, if there's no plan.
fn nearest_attempt(input: Str, options: Str) -> List<Text> {
  run = run_command("- {options}", input: input)
  expect run.exit_code == 1 and run.stdout == "" and run.stderr.contains("The nearest attempt:")
  run.stderr.lines().filter(line => line.starts_with("  ")).map(line => Text(line.trim()))
}

test "with no plan, a sound site isn't blamed for the trouble on the other bank" with scenarios {
  input = loam_and_rock + """
    machine truck load=3 per_km=1
    dump Tip at=500 price=5
    fill Near from=0 to=100
    layer core volume=100 carries_road=yes
    layer cover volume=100 carries_road=no
    cut Sod from=100 to=200 soil=loam volume=300 by=2027-04-01
    cut Top from=200 to=300 soil=rock volume=100 ready=2027-05-01
    cut Base from=300 to=400 soil=rock volume=100 after=Top
    bridge Mill at=2000 opens=2027-09-01
    cut Knoll from=2000 to=2100 soil=loam volume=5000 by=2027-03-10
    cut Crag from=2100 to=2200 soil=rock volume=500 ready=2027-04-01
    fill Far from=2200 to=2300
    layer core volume=500 carries_road=yes
    layer berm volume=5000 carries_road=no
    """
  with_tool(() => {
    expect nearest_attempt(input, each("", "--tries 0"))
      == ["Far/core is short of 500 m³ (compacted)"]
  })
}

test "two fills that can't be built are both named" with scenarios {
  input = loam_and_rock + """
    machine truck load=3 per_km=1 reach=1000
    cut WestKnoll from=0 to=100 soil=loam volume=1000 by=2027-03-10
    cut WestCrag from=100 to=200 soil=rock volume=100 ready=2027-04-01
    fill WestFlat from=200 to=300
    layer core volume=100 carries_road=yes
    layer berm volume=1000 carries_road=no
    cut EastKnoll from=5000 to=5100 soil=loam volume=5000 by=2027-03-10
    cut EastCrag from=5100 to=5200 soil=rock volume=500 ready=2027-04-01
    fill EastFlat from=5200 to=5300
    layer core volume=500 carries_road=yes
    layer berm volume=5000 carries_road=no
    """
  with_tool(() => {
    expect nearest_attempt(input, each("", "--tries 0")) == [
      "WestKnoll has 100 m³ (compacted) of loam with nowhere to go",
      "WestFlat/core is short of 100 m³ (compacted)",
      "EastKnoll has 500 m³ (compacted) of loam with nowhere to go",
      "EastFlat/core is short of 500 m³ (compacted)",
    ]
  })
}

test "two strips that are ready too late are both named" with scenarios {
  input = loam_and_rock + """
    machine truck load=3 per_km=1 reach=1000
    cut WestStrip from=0 to=200 soil=loam volume=200 ready=2027-04-02
    cut WestHill from=0 to=200 soil=rock volume=1000 after=WestStrip by=2027-04-01
    dump WestTip at=500 price=1
    cut EastStrip from=5000 to=5200 soil=loam volume=300 ready=2027-04-02
    cut EastHill from=5000 to=5200 soil=rock volume=1000 after=EastStrip by=2027-04-01
    dump EastTip at=5500 price=1
    """
  with_tool(() => {
    expect nearest_attempt(input, each("", "--tries 0")) == [
      "WestStrip has 200 m³ (compacted) of loam with nowhere to go",
      "EastStrip has 300 m³ (compacted) of loam with nowhere to go",
    ]
  })
}
