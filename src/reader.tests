const header = """
  start 2027-03-01
  soil clay factor=0.9 suitable=yes
  soil peat factor=0.7 suitable=no

  """

// The message for a project whose fourth and later lines are these.
fn complaint(lines: Str) -> Text {
  _ = read("{header}{lines}") catch e { return "{e.line_number}: {e.message}" }
  "accepted"
}

test "reads cuts, and fills with their layers" {
  road = read(
    header + """
      cut Hill from=0+000 to=400 soil=peat volume=1200.5 by=2027-04-30  # a comment

      fill Flat from=0+400 to=0+900 ready=2027-05-01
        layer core volume=900 carries_road=yes
        layer cover volume=60 carries_road=no only=peat,clay
      """
  )
  expect road.sites.map(site => site.name) == ["Hill", "Flat/core", "Flat/cover"]
  expect road.sites[0].role is :cut(cut) and cut.volume == 1200.5 and Int(cut.soil) == 1
  expect "{road.sites[0].window.first} {road.sites[0].window.last}" == "2027-03-01 2027-04-30"
  expect road.sites[2].stretch == Stretch { from: 400, to: 900 }
  expect "{road.sites[2].window.first}" == "2027-05-01" and road.sites[2].window.last == last_day
  expect road.sites[2].role is :layer(layer)
    and layer.level == 1
    and not layer.carries_road
    and layer.only.size == 2
}

test "reads a file that was saved on Windows" {
  expect read("\u{feff}start 2027-03-01\r\nsoil clay factor=1 suitable=yes\r\n").soils.size == 1
}

type Ending = lf | cr | cr_lf

table Ending.text(self) -> Str {
  :lf    => "\n"
  :cr    => "\r"
  :cr_lf => "\r\n"
}

type Content = blank | comment | soil | soil_and_comment

test "any mix of line endings gives the same lines, with the same numbers" (
  lines: List<(Content, Ending)>,
) {
  var text = "start 2027-03-01 # the first day\r", soils = 0
  for at, (content, ending) in lines {
    // An empty line between a CR and an LF can't be written.
    if content is :blank and ending is :lf and text.ends_with("\r") { text.add(" ") }
    if content is :soil | :soil_and_comment {
      text.add("soil s{at} factor=1 suitable=yes")
      soils += 1
    }

    if content is :comment | :soil_and_comment { text.add("# note") }
    text.add(ending.text())
  }

  expect read(text).soils.size == soils
  expect read("{text}oops") fails BadLine { line_number, .. } and line_number == lines.size + 2
}

// Apart from LF and CR, Unicode has these five characters that break a line.
const other_breaks: List<Char> = ['\u{b}', '\u{c}', '\u{85}', '\u{2028}', '\u{2029}']

test "a comment is ignored unless it has a line break, wherever it is" (
  words: Text,
  other: Char,
  ending: Ending,
) {
  sign = each(other_breaks + [other])
  if sign is '\n' | '\r' { return }

  var plain = ""
  for c in words.chars {
    if c is not '\n' | '\r' and not other_breaks.has(c) { plain.push_char(c) }
  }

  lines: List<Text> = [" ", "start 2027-03-01", " ", "soil clay factor=1 suitable=yes"]
  at = each(0..lines.size)
  var commented = copy lines
  commented[at].add(each("#{sign}{plain}", "#{plain}{sign}", "# a # {sign}{plain}"))
  text = commented.join(ending.text())
  if other_breaks.has(sign) {
    expect read(text) fails BadLine { line_number, message }
      and line_number == at + 1
      and message.contains("U+{Int(sign).hex(4).upper_ascii()}")
  } else {
    expect read(text) == read(lines.join("\n"))
  }
}

test "a project begins with its start" {
  expect read(each("", "soil clay", "start 2027-02-30", "start")) fails BadLine {
    line_number: 1,
    ..,
  }
}

test "refuses a mistake in a line's fields" {
  expect complaint("soil") == "4: the soil needs a name"
  expect complaint("soil factor=1").starts_with("4: the soil needs a name, with no =")
  expect complaint("soil a\u{1b}b").starts_with("4: the soil needs a name, with no =")
  expect complaint("hill A").starts_with(`4: "hill" isn't one of soil, `)
  expect complaint("soil sand factor=1") == "4: suitable= is missing"
  expect complaint("soil sand factor 1") == `4: expected key=value, but found "factor"`
  expect complaint("soil sand factor=1 factor=1") == "4: factor= is given twice"
  expect complaint("soil sand factor=1 suitable=y") == "4: suitable=y should be yes or no"
  expect complaint("soil sand factor=90").starts_with("4: factor=90 should be a factor from 0.5")
  expect complaint("cut A from=0 to=9 soil=clay volume=5 bye=2027-04-01")
    == "4: bye= doesn't belong on this line"
  expect complaint("cut A from=0 to=9 soil=clay volume=-5").starts_with("4: volume=-5 should be")
}

// Each has a ? for its amount.
const lines_with_amounts: List<Text> = [
  "machine A load=? per_km=1",
  "machine A load=1 per_km=?",
  "cut A from=0 to=9 soil=clay volume=?",
  "fill A from=0 to=9\nlayer core carries_road=yes volume=?",
  "pit A at=0 soil=clay price=?",
  "pit A at=0 soil=clay price=1 limit=?",
  "dump A at=0 price=?",
  "dump A at=0 price=1 limit=?",
  "yard A at=0 price=?",
]

test "zeros after a point leave any volume, limit or price as it was, until there are three" {
  line = each(lines_with_amounts)
  (zeros, exponent) = (each(0..6), each("", "e1", "E+001"))
  amount = "12.{"0".repeat(zeros)}{exponent}"
  if zeros < 3 {
    expect read(header + line.replace("?", amount))
      == read(header + line.replace("?", "12{exponent}"))
  } else {
    expect complaint(line.replace("?", amount)).contains("={amount} has more than two digits")
  }
}

test "no volume, limit or price has three digits after its point" (whole: u16, thousandths: u16) {
  amount = "{whole}.{Int(thousandths).zero_pad(3)}"
  for line in lines_with_amounts {
    expect complaint(line.replace("?", amount)).contains("={amount} has more than two digits")
  }
}

test "a factor may have three decimals" {
  soil = read("{header}soil sand factor={each("0.9", "0.900", "0.9000")} suitable=yes").soils[2]
  expect soil.factor == 0.9
}

test "refuses a project that contradicts itself" {
  fill = "fill A from=0 to=100\n"
  layer = "layer core volume=5 carries_road=yes"
  expect complaint("soil clay factor=1 suitable=no") == "4: the name clay is already taken"
  expect complaint("cut A from=9 to=9") == "4: to= has to be further along than from="
  expect complaint("cut A from=0 to=9 soil=sand")
    == `4: no soil named "sand" comes before this line`
  expect complaint("cut A from=0 to=9 by=2027-02-28")
    == "4: by=2027-02-28 is before work can begin, on 2027-03-01"
  expect complaint(layer) == "4: a layer has to follow its fill"
  expect complaint(fill) == "4: A has no layers"
  expect complaint("{fill}{layer}\n{layer}") == "6: the name A/core is already taken"
  expect complaint("{fill}{layer} only=clay,peat")
    == "5: peat is unsuitable for a layer that carries the road"
  expect complaint("{fill}{layer}\nfill B from=99 to=200")
    == "6: B overlaps A: make it a layer of that fill"
  expect complaint("{fill}{layer}\nfill B from=100 to=200\n{layer}") == "accepted"
}

test "two fills are refused just if they share some of the road" {
  (a, b) = (each(0..4), each(0..4))
  (a_end, b_end) = (each(a + 1..5), each(b + 1..5))
  layer = "layer core volume=5 carries_road=yes"
  is_shared = [0, 1, 2, 3].any(meter => a <= meter < a_end and b <= meter < b_end)
  expect complaint("fill A from={a} to={a_end}\n{layer}\nfill B from={b} to={b_end}\n{layer}")
    == if is_shared { "6: B overlaps A: make it a layer of that fill" } else { "accepted" }
}

// The fill before it ends in a cover, which has no bearing on this one.
test "a fill is refused just if the road would rest on a layer that doesn't carry it" {
  carries = List.filled_by(each(1..=5), _ => each(true, false))
  only = each("", "only=clay")
  var text = "fill A from=0 to=9\nlayer cover volume=5 carries_road=no\nfill B from=9 to=20\n"
  var weak = List<Text>(), expected: Text? = none
  for level, is_carrying in carries {
    text.add(
      "layer l{level} volume=5 carries_road={if is_carrying { "yes" } else { "no" }} {only}\n"
    )
    if not is_carrying {
      weak.push("B/l{level}")
    } else if expected is none and not weak.is_empty() {
      expected = "{7 + level}: B/l{level} carries the road, so it can't lie above "
        + "{weak.join(" and ")}, with carries_road=no"
    }
  }

  expect complaint(text) == (expected else "accepted")
}

test "a fill can't have the name of another site" {
  expect complaint("dump A at=0 price=1\nfill A from=0 to=9") == "5: the name A is already taken"
}

// The check on a plan goes by these numbers, so it can't notice if they're wrong.
test "each layer knows its fill, its level and whether it carries the road" {
  road = read(
    header + """
      fill A from=100 to=200
        layer core volume=1000000000 carries_road=yes
        layer cap volume=2 carries_road=yes
        layer cover volume=3 carries_road=no
      fill B from=0 to=100
        layer core volume=4 carries_road=yes
        layer cover volume=5 carries_road=no
      """
  )
  expect road.soils.map(soil => soil.is_suitable) == [true, false]
  layers = road.sites.map(site => {
    :layer(layer) = site.role else panic("there are only layers")
    "{layer.fill} {layer.level} {layer.volume} {layer.carries_road}"
  })

  expect layers == ["0 0 1000000000 true", "0 1 2 true", "0 2 3 false", "1 0 4 true", "1 1 5 false"]
}

test "reads machines, bridges, pits, dumps and yards" {
  road = read(
    header + """
      machine dozer load=0.90 per_km=14 reach=120
      machine truck load=3 per_km=0.75
      bridge Mill at=2+400 opens=2027-06-14
      pit Quarry at=3+000 off=1500 soil=clay price=9.50 limit=5000
      dump Tip at=100 price=3 ready=2027-04-01
      yard Depot at=200 price=0.60
      """
  )
  expect road.machines[0] == Machine { name: "dozer", load: 0.9, per_km: 14, reach: 120 }
  expect road.machines[1].reach is none
  expect road.bridges[0].station == 2400 and "{road.bridges[0].opens}" == "2027-06-14"
  expect road.sites.map(site => site.offset) == [1500, 0, 0]
  expect road.sites[0].role is :pit(pit) and pit.price == 9.5 and pit.limit == 5000
  expect road.sites[1].role == :dump(Dump { price: 3, limit: none })
  expect road.sites[2].role == :yard(Yard { price: 0.6 })
  twice = each("machine A load=1 per_km=1\n", "bridge A at=0 opens=2027-06-14\n").repeat(2)
  expect complaint(twice) == "5: the name A is already taken"
  expect complaint("yard A at=0 price=-1").starts_with("4: price=-1 should be a price from 0")
}

test "every site is on one bank of each river, whichever line comes first" {
  bridge = "bridge Mill at=100 opens=2027-06-14"
  site = each("cut A from=99 to=101 soil=clay volume=5", "dump A at=100 price=1")
  expect complaint(each("{bridge}\n{site}", "{site}\n{bridge}"))
    == "5: A has to be on one side of the bridge Mill"
  expect complaint("{bridge}\ncut A from=100 to=101 soil=clay volume=5") == "accepted"
}

const two_cuts = """
  cut Strip from=0 to=100 soil=peat volume=5
  cut Muck from=500 to=600 soil=peat volume=5 after=Strip

  """

test "a cut, and each layer of a fill, knows the cuts that it's after, as they're written" {
  road = read(
    header + two_cuts + """
      fill A from=0 to=100 after=Muck,Strip
        layer core volume=5 carries_road=yes
        layer cover volume=5 carries_road=no
      fill B from=500 to=600
        layer core volume=5 carries_road=yes
      """
  )
  expect road.sites.map(site => site.after.map(id => Int(id))) == [[], [0], [1, 0], [1, 0], []]
}

test "after= only names cuts on earlier lines, once each" {
  before = two_cuts + """
    dump Tip at=0 price=1
    pit Farm at=0 soil=clay price=1
    fill Flat from=0 to=100
      layer core volume=5 carries_road=yes

    """
  line = before + each("cut A from=100 to=200 soil=clay volume=5", "fill A from=100 to=200")
  later = "\ncut Later from=0 to=9 soil=clay volume=5"
  for name in ["A", "Later", "Tip", "Farm", "Flat", "Flat/core", "clay", "strip", ""] {
    message = "10: no cut named \"{name}\" comes before this line"
    expect complaint("{line} after={name}{later}") == message
    expect complaint("{line} after=Strip,{name}{later}") == message
  }

  expect complaint("{line} after=Strip,Muck,Strip") == `10: after= names "Strip" twice`
}

test "no other kind of line takes after=" {
  line = each(
    "soil A factor=1 suitable=yes",
    "machine A load=1 per_km=1",
    "bridge A at=900 opens=2027-06-14",
    "fill A from=0 to=9\nlayer core volume=5 carries_road=yes",
    "pit A at=0 soil=clay price=1",
    "dump A at=0 price=1",
    "yard A at=0 price=1",
  )
  expect complaint("{two_cuts}{line} after=Strip").ends_with("after= doesn't belong on this line")
}
