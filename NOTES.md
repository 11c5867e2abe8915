# Notes

## Rules that always hold
1. Every cubic meter dug is placed or dumped, at once or after a stay in a pile. Nothing leaves a
   pile before it arrives, and every pile is gone at the end.
2. Compaction is applied once, where the soil comes to rest, and every layer gets exactly its volume.
3. Unsuitable soil never goes into a layer that carries the road, or anywhere beneath one.
4. No haul crosses a river before its bridge opens.
5. A layer is complete before any soil goes into the one above it.
6. No site is worked outside its dates, no pit or dump goes over its limit, and no machine hauls
   beyond its reach.
7. A haul's "Finish by" date leaves time for the hauls that wait for it: those to a higher layer of
   its fill, those from the pile that it adds to that are listed later and due no sooner, and those
   out of a cut or into a fill that's `after=` its cut.
8. A crew that keeps the waits and the dates, in whatever order, never finds a pile short.
9. No soil is due in a pile sooner than its sites, the haul that takes it out, and the hauls that
   wait for its cut demand.
10. A plan is called the cheapest, or a project impossible, only if that's so, given the rules below.
11. A crew that keeps the waits, in whatever order, never begins a cut or a fill until every cut that
    it's `after=` is dug out.
12. Every plan can be worked in its listed order, so no haul waits for itself.
13. No two hauls take the same soil out of the same yard to the same layer or dump.
14. Making such hauls one changes neither how much of a soil goes between two sites, nor any cost.
15. No comment hides a line behind a vertical tab, a form feed, U+0085, U+2028 or U+2029.
16. More tries never give a dearer plan, apart from rounding, and never lose one.
17. What the nearest attempt lists is all that keeps the road from having a plan, even if the tries
    ran out. With those volumes taken off, and any cut or layer that comes to nothing left out, it
    has one.

## Other rules
- A haul takes no time. Its first and last days may be the same, whatever its volume.
- The order of digging is given only by dates and `after=`. Sharing a stretch implies no order.
- A cut is dug out once its soil has left it, even if that's still in a pile. Soil for a fill may be
  piled before the cuts that the fill is after are dug out.
- With `after=`, soil goes direct rather than through a pile that costs no less, even if that holds
  up other hauls within their dates.
- Piles go only in the yards that the project names, and a yard holds any amount.
- Soil waits in one pile at most, so a road that needs two in turn has no plan.
- Each cut's compacted volume is rounded by itself, once, to the nearest cubic meter. Two of 105 m³
  at 0.9 make 190, so with a fill of 189 and no dump there's no plan. A pit's limit is rounded down.
- Each charge on a haul (machine, purchase, fee) is rounded to the nearest cent. In a haul out of a
  pile, each cut's or pit's share is rounded by itself, in its volumes too, and the haul has the sums.
- A haul of several shares is listed where the first of them would be, if all their soil is in the
  pile by then. Otherwise it stays one haul, which gets the day of the last, and its usual turn once
  all their soil is in.
- Every haul gets the earliest day that it can. On one day, those that are due soonest come first.
  Among those, the next is always the first whose waits are over: to piles, then to dumps, and then
  to the fills along the road.
- If two machines cost the same, the first in the file is used. If a pile costs the same as going
  direct, the soil goes direct, so long as that keeps the order of digging.
- Equally cheap plans can differ in their rounding, so a longer search may print one whose total is a
  little higher.
- A pile's soil is followed from its own cut to its own layer or dump. Two cuts' soil isn't swapped
  in the pile to ease a date.
- A pile is also used as a relay, if two short hauls cost less than one long one or nothing else reaches.
- Bought soil is never dumped.
- Fills may touch but not overlap. A cut or a fill may end at a bridge but not span it, and a pit, a
  dump or a yard can't be exactly at one.
- An unknown or repeated field is refused, and so is `only=` with an unsuitable soil in a layer that
  carries the road.
- Volumes are from 1 to 1,000,000,000 m³, stations and distances up to 10,000 km, and prices up to
  1,000,000.
