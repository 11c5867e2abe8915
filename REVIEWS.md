# Reviews

## 2027-01-09, a second review, at 12ac77d
**One bug found,** in the message that's given when there's no plan. No printed plan was wrong.

### Bug: with no plan, the message can blame a sound site and leave out the real cause
    start 2027-03-01
    soil loam factor=1 suitable=no
    soil rock factor=1 suitable=yes
    machine truck load=3 per_km=1
    dump Tip at=500 price=5
    fill Near from=0 to=100
    layer core volume=100 carries_road=yes
    layer cover volume=100 carries_road=no
    cut Sod from=100 to=200 soil=loam volume=300 by=2027-04-01
    cut Top from=200 to=300 soil=rock volume=100 ready=2027-05-01
    cut Base from=300 to=400 soil=rock volume=100 after=Top
    bridge Mill at=2000 opens=2027-09-01
    cut Knoll from=2000 to=2100 soil=loam volume=5000 by=2027-03-10
    cut Crag from=2100 to=2200 soil=rock volume=500 ready=2027-04-01
    fill Far from=2200 to=2300
    layer core volume=500 carries_road=yes
    layer berm volume=5000 carries_road=no

**The right answer** is exit 1, with what's short or left over at Knoll or Far. Knoll has to be dug by
10 March, but the berm can't take its soil before April, and that bank has no yard and no dump.
README.md promises to say "what's short or left over". Without lines 5 to 11, the near bank, the
program does name Knoll and Far/core, with 500 m³ each.

**The program** exits with 1, and names one site, on the other bank, even with `--tries 1000000000`:

    no plan can fill lower layers first, dig in order and keep the dates. The nearest attempt:
      Top has 100 m³ (compacted) of rock with nowhere to go
    Add a dump, a pit, a yard or a machine that reaches further, or ease a limit or a date.
    The order of digging (after=) may also be a cause.

That's false. Top has no deadline, Tip is 250 m away with no limit, and the first 11 lines alone get a
plan. The engineer is told that the road is 100 m³ from working, and sent to the wrong place:
- Adding `dump Tip2 at=250 price=0` or `yard Y at=250 price=0`, right at Top, gives the same message.
- Adding `yard Y at=2150 price=1`, or dropping Knoll's `by=`, gives a plan, with no change near Top.

A far bank like this one was added to 557 random roads that each had a plan. For 47 of them, all with
`after=`, the message named only sites on the part that had a plan.

### What was tried
- 6,000 random roads of 21 to 158 sites, each with three values of `--tries`, and also mirrored,
  shuffled and with its dates moved. No run contradicted another's "No plan is cheaper" or "might save
  up to" by more than 13.00, which rounding explains. None called a road impossible that another planned.
- A new audit of each of those plans, which also covered the chart's bars, labels and totals, each row
  of the costs, the two tables and the dates' headings. Nothing was wrong, and nothing panicked.
- 240 stripped 8 km roads with peat, benches, dear yards, dated fills, and too little or too much
  topsoil. Each got a plan no dearer than stripping first by dates, within 16 seconds, four at once.
- Long `after=` lists, 50 machines, a bridge every 200 m, and prices of zero.
- Links, named pipes, slow input, closed streams, a full output file, other encodings, terminal
  escapes and odd uses of `--tries`. The given cases all pass.

### For the owner to decide
These follow the first review's eight, below.

9. **Long `after=` lists make gap 2 appear on much smaller roads.** Take `make_road(40, 1, True)` from
   test/stripped_road.py (1,256 sites), list its strips first, and put each hill and fill after every
   strip within 500 m. With `--tries 0` that took 228 seconds, against 19 with one strip each and 1
   with dates (timed three at once). A made-up 20 km road of 626 sites took 107. README.md says that
   40 km takes 10 to 20 seconds, and only warns of minutes for "thousands of sites".
10. **Raising `--tries`, as advised, can give a dearer plan.** It did on 25 of the 6,000 roads, between
    0, 100 and 1,500 tries, by up to 0.7%. Nothing tells the engineer to keep the earlier plan.
11. **Gap 1 also happens on a short road, where raising `--tries` may not help.** One of the 6,000, with
    88 sites and no yard, got "no plan was found" even with 1,000,000 tries (85 seconds). The same road
    mirrored, shuffled and with its dates spread out in the same order got a plan with 5,000.

## 2027-01-09, at 9f4996f
**No bug found.** The gaps that could hurt a user are listed below, for the owner to decide.

### What was tried
- About 290,000 random roads of up to 25 cuts and fills, with bridges, dates, `after=`, limits, short
  reaches, tied prices and odd factors. A separate script audited each printed plan's volumes, soils,
  order, first days, "Finish by" dates, machines, piles and totals. None was wrong, and none panicked.
- On 67,000 small ones, the cost was compared with a separate solver that tries every order of work.
  "No plan is cheaper", "might save up to" and "no plan is possible" always held.
- 77,000 roads were compared with the program from before hauls out of a pile were merged. Volumes,
  costs, chart and messages all matched. A merged haul only moved if some of its soil came later.
- Made-up roads of 3 to 80 km, with chains of `after=`, no yard, a yard every 100 m, ten layers to a
  fill, and dates and limits drawn around a known plan.
- Odd numbers, dates, names and line ends, the largest values, a file given twice or cut short, a
  folder, and the program piped into itself.

### For the owner to decide
1. **A road that has a plan may get none, even with some slack.** Take `make_road(8, 3, True)` from
   test/stripped_road.py, remove its yards and plan it. Give each cut and fill that has no `by=` one
   that's 14 days after its last haul's date, and each pit and dump a limit of 110% of what it
   handled, plus 100. The first plan still fits, but the program now says "no plan was found" and
   "fill4100/cover is short of 1 m³". That happened for 8 of the seeds 0 to 19, and for none without
   the limits. It does advise raising `--tries`, and on four similar roads 200,000 found a plan in
   about 75 seconds. README.md only warns of "very tight dates".
2. **`--tries` can't make a large stripped road quick.** With `--tries 0`, `make_road(80, 0, True)`
   (2,450 sites) took 74 seconds, and a stripped 20 km road with a section every 20 m (2,960 sites)
   took 224. With dates in place of `after=` they took 4 and 5 seconds, for plans that cost 10 and
   17% more. Nothing is printed meanwhile. Should a small `--tries` give the quick plan?
3. **A little late soil holds up a whole layer** (the open question in NOTES.md). Here 5,000 m³ could
   be placed on 1 March, as it was before the last ticket. It now waits six months for 10 m³ more.

       start 2027-03-01
       soil c factor=1 suitable=yes
       machine d load=0 per_km=1 reach=400
       cut A from=0 to=100 soil=c volume=5000 by=2027-03-10
       cut B from=100 to=200 soil=c volume=10 ready=2027-09-01
       yard Y at=400 price=0
       fill F from=700 to=800
       layer core volume=5010 carries_road=yes

   A haul waits like this even if the pile already holds enough of that soil, brought for another
   layer. In 31 of the 221 random plans where a haul moved, the ticket's own order would have left no
   pile short.
4. **"No plan is possible" doesn't say that it only counts one pile.** Take a cut that's due before a
   bridge opens, a yard on its bank that closes after the bridge opens but before the fill is ready,
   and a yard on the far bank. Moving the pile across would work, but the program advises adding a yard.
5. **A road that balances exactly can be called impossible.** Two cuts of 105 m³ at 0.9 and a fill of
   189, with no dump, give "no plan is possible", with 1 m³ that has "nowhere to go".
6. **A haul takes no time.** A cut of 100,000 m³ that's due on the day that its bridge opens is all
   hauled across on that one day, with no warning, though there's a yard on its own bank.
7. **Sharing a stretch implies no order.** With no `after=`, a fill over a peat cut was built in
   March and the peat dug out in June, with no warning.
8. **A comment can hide the next line.** If it ends in U+2028, U+0085, a vertical tab or a form feed,
   which some editors show as a line break, a `bridge` line after it is ignored. The plan then
   crosses the river three months early. README.md does say which characters end a line.
