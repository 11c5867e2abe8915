# Reviews

## 2027-01-09, at 9f4996f
**No bug found.** The gaps that could hurt a user are listed below, for the owner to decide.

### What was tried
- About 290,000 random roads of up to 25 cuts and fills, with bridges, dates, `after=`, limits, short
  reaches, tied prices and odd factors. A separate script audited each printed plan's volumes, soils,
  order, first days, "Finish by" dates, machines, piles and totals. None was wrong, and none panicked.
- On 67,000 small ones, the cost was compared with a separate solver that tries every order of work.
  "No plan is cheaper", "might save up to" and "no plan is possible" always held.
- 77,000 roads were compared with the program from before hauls out of a pile were merged. Volumes,
  costs, chart and messages all matched. A merged haul only moved if some of its soil came later.
- Made-up roads of 3 to 80 km, with chains of `after=`, no yard, a yard every 100 m, ten layers to a
  fill, and dates and limits drawn around a known plan.
- Odd numbers, dates, names and line ends, the largest values, a file given twice or cut short, a
  folder, and the program piped into itself.

### For the owner to decide
1. **A road that has a plan may get none, even with some slack.** Take `make_road(8, 3, True)` from
   test/stripped_road.py, remove its yards and plan it. Give each cut and fill that has no `by=` one
   that's 14 days after its last haul's date, and each pit and dump a limit of 110% of what it
   handled, plus 100. The first plan still fits, but the program now says "no plan was found" and
   "fill4100/cover is short of 1 m³". That happened for 8 of the seeds 0 to 19, and for none without
   the limits. It does advise raising `--tries`, and on four similar roads 200,000 found a plan in
   about 75 seconds. README.md only warns of "very tight dates".
2. **`--tries` can't make a large stripped road quick.** With `--tries 0`, `make_road(80, 0, True)`
   (2,450 sites) took 74 seconds, and a stripped 20 km road with a section every 20 m (2,960 sites)
   took 224. With dates in place of `after=` they took 4 and 5 seconds, for plans that cost 10 and
   17% more. Nothing is printed meanwhile. Should a small `--tries` give the quick plan?
3. **A little late soil holds up a whole layer** (the open question in NOTES.md). Here 5,000 m³ could
   be placed on 1 March, as it was before the last ticket. It now waits six months for 10 m³ more.

       start 2027-03-01
       soil c factor=1 suitable=yes
       machine d load=0 per_km=1 reach=400
       cut A from=0 to=100 soil=c volume=5000 by=2027-03-10
       cut B from=100 to=200 soil=c volume=10 ready=2027-09-01
       yard Y at=400 price=0
       fill F from=700 to=800
       layer core volume=5010 carries_road=yes

   A haul waits like this even if the pile already holds enough of that soil, brought for another
   layer. In 31 of the 221 random plans where a haul moved, the ticket's own order would have left no
   pile short.
4. **"No plan is possible" doesn't say that it only counts one pile.** Take a cut that's due before a
   bridge opens, a yard on its bank that closes after the bridge opens but before the fill is ready,
   and a yard on the far bank. Moving the pile across would work, but the program advises adding a yard.
5. **A road that balances exactly can be called impossible.** Two cuts of 105 m³ at 0.9 and a fill of
   189, with no dump, give "no plan is possible", with 1 m³ that has "nowhere to go".
6. **A haul takes no time.** A cut of 100,000 m³ that's due on the day that its bridge opens is all
   hauled across on that one day, with no warning, though there's a yard on its own bank.
7. **Sharing a stretch implies no order.** With no `after=`, a fill over a peat cut was built in
   March and the peat dug out in June, with no warning.
8. **A comment can hide the next line.** If it ends in U+2028, U+0085, a vertical tab or a form feed,
   which some editors show as a line break, a `bridge` line after it is ignored. The plan then
   crosses the river three months early. README.md does say which characters end a line.
