HAUL LIST
No.  From   To         Soil   Dug m³  Placed m³  Haul m  Way    Machine  Finish by       Cost

From 2027-06-14, when the Mill bridge opens:
  1  Strip  Tip        loam    250.0        200     700  ahead  truck    2027-07-30    925.00
  2  Hill   Flat/core  clay  1,000.0        900     200  ahead  truck    2027-07-30  2,200.00

ORDER OF DIGGING
Site  After  Waits for hauls
Hill  Strip  1

COSTS
Item               Dug m³      Cost
Hauling by truck  1,250.0  2,875.00
Dumping at Tip      250.0    250.00
Total                      3,125.00
No plan is cheaper, apart from rounding.

RUNNING SURPLUS, in compacted m³ (rising through cuts, falling through fills)
+1,100 ┤                              ▄██▄▄
+1,000 ┤                           ▄▄███████▄▄
  +900 ┤                        ▄▄██████████████▄▄
  +800 ┤                     ▄▄████████████████████▄▄
  +700 ┤                  ▄▄███████████████████████████▄▄
  +600 ┤                ▄█████████████████████████████████▄▄
  +500 ┤             ▄████████████████████████████████████████▄▄
  +400 ┤          ▄███████████████████████████████████████████████▄
  +300 ┤       ▄█████████████████████████████████████████████████████▄▄
  +200 ┤    ▄▄██████████████████████████████████████████████████████████
  +100 ┤ ▄▄█████████████████████████████████████████████████████████████
     0 ┼────────────────────────────────────────────────────────────────
        |               |               |              |               |
        0+000           0+100           0+200          0+300           0+400
Highest: +1,100 at 0+200. Lowest: 0 at 0+000.
It ends at +200: the plan dumps 200 and buys 0.
