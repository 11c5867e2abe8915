HAUL LIST
No.  From   To           Soil  Dug m³  Placed m³  Haul m  Way    Machine  Finish by    Cost

From 2027-03-01, when work starts:
  1  Hill   Dip/core     clay   300.0        300     150  ahead  dozer    -          750.00
  2  Knoll  Hollow/core  clay   200.0        200     151  ahead  truck    -          630.20

COSTS
Item              Dug m³      Cost
Hauling by dozer   300.0    750.00
Hauling by truck   200.0    630.20
Total                     1,380.20
No plan is cheaper, apart from rounding.

RUNNING SURPLUS, in compacted m³ (rising through cuts, falling through fills)
+300 ┤     ████
+250 ┤    ▄████▄
+200 ┤   ▄██████                                             ████
+150 ┤  ▄████████                                           ██████▄
+100 ┤  ██████████                                        ▄████████▄
 +50 ┤ ███████████▄                                      ▄███████████
   0 ┼────────────────────────────────────────────────────────────────
      |                        |                        |
      0+000                    0+500                    1+000
Highest: +300 at 0+100. Lowest: 0 at 0+000.
It ends at 0: the plan dumps 0 and buys 0.
