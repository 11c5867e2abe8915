HAUL LIST
No.  From   To         Soil   Dug m³  Placed m³  Haul m  Way    Machine  Finish by       Cost

From 2027-03-01, when work starts:
  1  Strip  Depot      loam    250.0      piled     100  ahead  truck    2027-05-28    650.00
  2  Hill   Flat/core  clay  1,000.0        900     200  ahead  truck    2027-05-28  2,200.00

From 2027-06-14, when the Mill bridge opens:
  3  Depot  Tip        loam    250.0        200     700  ahead  truck    -             925.00

ORDER OF DIGGING
Site  After  Waits for hauls
Hill  Strip  1

PILES
Yard   Soil  Largest, dug m³  Begun by  Cleared by
Depot  loam            250.0  haul 1    haul 3

COSTS
Item               Dug m³      Cost
Hauling by truck  1,500.0  3,400.00
Dumping at Tip      250.0    250.00
Piling at Depot     250.0    125.00
Total                      3,775.00
No plan is cheaper, apart from rounding.

RUNNING SURPLUS, in compacted m³ (rising through cuts, falling through fills)
+1,100 ┤                              ▄██▄▄
+1,000 ┤                           ▄▄███████▄▄
  +900 ┤                        ▄▄██████████████▄▄
  +800 ┤                     ▄▄████████████████████▄▄
  +700 ┤                  ▄▄███████████████████████████▄▄
  +600 ┤                ▄█████████████████████████████████▄▄
  +500 ┤             ▄████████████████████████████████████████▄▄
  +400 ┤          ▄███████████████████████████████████████████████▄
  +300 ┤       ▄█████████████████████████████████████████████████████▄▄
  +200 ┤    ▄▄██████████████████████████████████████████████████████████
  +100 ┤ ▄▄█████████████████████████████████████████████████████████████
     0 ┼────────────────────────────────────────────────────────────────
        |               |               |              |               |
        0+000           0+100           0+200          0+300           0+400
Highest: +1,100 at 0+200. Lowest: 0 at 0+000.
It ends at +200: the plan dumps 200 and buys 0.
