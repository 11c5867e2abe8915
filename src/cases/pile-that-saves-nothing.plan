HAUL LIST
No.  From  To         Soil   Dug m³  Placed m³  Haul m  Way    Machine  Finish by      Cost

From 2027-03-01, when work starts:
  1  Hill  Flat/core  clay  1,000.0        900   1,000  ahead  truck    -          2,000.00

COSTS
Item               Dug m³      Cost
Hauling by truck  1,000.0  2,000.00
Total                      2,000.00
No plan is cheaper, apart from rounding.

RUNNING SURPLUS, in compacted m³ (rising through cuts, falling through fills)
+900 ┤          ▄███████████████████████████████████████████
+800 ┤         ▄████████████████████████████████████████████▄
+700 ┤        ████████████████████████████████████████████████
+600 ┤       ██████████████████████████████████████████████████
+500 ┤     ▄████████████████████████████████████████████████████▄
+400 ┤    ▄██████████████████████████████████████████████████████▄
+300 ┤   ▄████████████████████████████████████████████████████████▄
+200 ┤  ▄███████████████████████████████████████████████████████████
+100 ┤ ██████████████████████████████████████████████████████████████
   0 ┼────────────────────────────────────────────────────────────────
      |          |         |          |         |          |         |
      0+000      0+200     0+400      0+600     0+800      1+000     1+200
Highest: +900 at 0+200. Lowest: 0 at 0+000.
It ends at 0: the plan dumps 0 and buys 0.
