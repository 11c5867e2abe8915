HAUL LIST
No.  From   To         Soil  Dug m³  Placed m³  Haul m  Way    Machine  Finish by       Cost

From 2027-03-01, when work starts:
  1  Sod    Depot      loam   100.0      piled     250  ahead  truck    2027-03-19    375.00
  2  Knoll  Depot      clay   200.0      piled     150  ahead  truck    2027-03-19    730.00
  3  Turf   Depot      loam   300.0      piled      50  ahead  truck    2027-03-19  1,065.00
  4  Verge  Lot        loam   500.0      piled     150  back   truck    2027-03-19  1,825.00

From 2027-04-01, when Berm is ready:
  5  Depot  Berm/bank  loam   400.0        320     200  ahead  truck    -           1,280.00
  6  Depot  Berm/bank  clay   200.0        180     200  ahead  truck    -             640.00
  7  Lot    Berm/bank  loam   500.0        400     200  back   truck    -           1,600.00

PILES
Yard   Soil  Largest, dug m³  Begun by  Cleared by
Depot  loam            400.0  haul 1    haul 5
Depot  clay            200.0  haul 2    haul 6
Lot    loam            500.0  haul 4    haul 7

COSTS
Item               Dug m³      Cost
Hauling by truck  2,200.0  6,965.00
Piling at Depot     600.0    300.00
Piling at Lot       500.0    250.00
Total                      7,515.00
No plan is cheaper, apart from rounding.

RUNNING SURPLUS, in compacted m³ (rising through cuts, falling through fills)
+500 ┤                   ▄▄████████▄
+400 ┤                ▄▄████████████▄
+300 ┤             ▄▄█████████████████▄
+200 ┤         ▄▄███████████████████████
+100 ┤   ▄▄▄▄████████████████████████████▄
   0 ┼────────────────────────────────────────────────────────────────
-100 ┤                                     █████████████████████████▀
-200 ┤                                      ▀█████████████████████▀
-300 ┤                                        ▀██████████████████▀
-400 ┤                                         ▀███████████████▀
      |             |             |             |             |
      0+000         0+200         0+400         0+600         0+800
Highest: +500 at 0+300. Lowest: -400 at 0+600.
It ends at 0: the plan dumps 0 and buys 0.
