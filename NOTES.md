# Notes

## Rules that always hold
1. Every cubic meter dug is placed or dumped, at once or after a stay in a pile. Nothing leaves a
   pile before it arrives, and every pile is gone at the end.
2. Compaction is applied once, where the soil comes to rest, and every layer gets exactly its volume.
3. Unsuitable soil never goes into a layer that carries the road, or anywhere beneath one.
4. No haul crosses a river before its bridge opens.
5. A layer is complete before any soil goes into the one above it.
6. No site is worked outside its dates, no pit or dump goes over its limit, and no machine hauls
   beyond its reach.
7. The waits between hauls, which README.md lists, can be kept and are enough. The listed order keeps
   them, and each "Finish by" date leaves time for the hauls that wait. A crew that keeps the waits
   and the dates, in whatever order, never finds a pile short, and never begins a cut or a fill until
   every cut that it's `after=` is dug out.
8. No soil is due in a pile sooner than its sites, the haul that takes it out, and the hauls that
   wait for its cut demand.
9. One haul takes all of a soil that goes from one yard to one layer or dump. Its volumes and its cost
   are exactly the sums of its cuts' and pits' shares.
10. A plan is called the cheapest, or a project impossible, only if that's so, given the rules below
    and in README.md.
11. More tries never give a dearer plan, apart from rounding, and never lose one.
12. What the nearest attempt lists is all that keeps the road from having a plan, even if the tries
    ran out. With those volumes taken off, and any cut or layer that comes to nothing left out, it
    has one.
13. No comment hides a line behind a vertical tab, a form feed, U+0085, U+2028 or U+2029.

## Other rules
- A cut is dug out once its soil has left it, even if that's still in a pile. Soil for a fill may be
  piled before the cuts that the fill is after are dug out.
- Piles go only in the yards that the project names, and a yard holds any amount.
- A pile is also used as a relay, if two short hauls cost less than one long one or nothing else reaches.
- Soil goes direct rather than through a pile that costs no less, so long as that keeps the order of
  digging. With `after=`, it does so even if that holds up other hauls within their dates.
- A pile's soil is followed from its own cut to its own layer or dump. Two cuts' soil isn't swapped
  in the pile to ease a date.
- Each cut's compacted volume is rounded by itself, once, to the nearest cubic meter. Two of 105 m³
  at 0.9 make 190, so with a fill of 189 and no dump there's no plan. A pit's limit is rounded down.
- Each charge on a haul (machine, purchase, fee) is rounded to the nearest cent.
- On one day, the hauls that are due soonest come first. Among those, the next is always the first
  whose waits are over: to piles, then to dumps, and then to the fills along the road. A haul that
  waits for the last of its shares gets that share's day, and this turn once all its soil is in.
- Fills may touch but not overlap. A cut or a fill may end at a bridge but not span it, and a pit, a
  dump or a yard can't be exactly at one.
- An unknown or repeated field is refused, and so is `only=` with an unsuitable soil in a layer that
  carries the road.
- Volumes are from 1 to 1,000,000,000 m³, stations and distances up to 10,000 km, and prices up to
  1,000,000.
