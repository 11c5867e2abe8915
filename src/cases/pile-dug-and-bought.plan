HAUL LIST
No.  From    To          Soil   Dug m³  Placed m³  Haul m  Way    Machine  Finish by       Cost

From 2027-03-01, when work starts:
  1  Hill    Depot       clay    600.0      piled     200  ahead  truck    2027-03-19  2,220.00
  2  Quarry  Depot       clay    600.0      piled     500  ahead  truck    2027-03-19  7,800.00

From 2027-04-01, when Flat is ready:
  3  Depot   Flat/core   clay  1,000.0        900     200  ahead  truck    -           3,200.00

From 2027-05-03, when Muck is ready:
  4  Muck    Tip         loam    250.0        200     150  ahead  truck    -           1,287.50
  5  Depot   Marsh/core  clay    200.0        180     350  ahead  truck    -             670.00

ORDER OF DIGGING
Site   After  Waits for hauls
Marsh  Muck   4

PILES
Yard   Soil  Largest, dug m³  Begun by  Cleared by
Depot  clay          1,200.0  haul 1    haul 5

COSTS
Item                 Dug m³       Cost
Hauling by truck    2,650.0   8,677.50
Buying from Quarry    600.0   5,400.00
Dumping at Tip        250.0     500.00
Piling at Depot     1,200.0     600.00
Total                        15,177.50
No plan is cheaper, apart from rounding.

RUNNING SURPLUS, in compacted m³ (rising through cuts, falling through fills)
+600 ┤                  ▄▄▄▄▄▄▄▄▄▄▄▄▄▄▄▄▄▄▄
+500 ┤               ▄██████████████████████▄
+400 ┤           ▄▄███████████████████████████▄
+300 ┤        ▄▄████████████████████████████████▄
+200 ┤     ▄██████████████████████████████████████▄
+100 ┤ ▄▄███████████████████████████████████████████▄
   0 ┼────────────────────────────────────────────────────────────────
-100 ┤                                                ▀███████████████
-200 ┤                                                  ▀█████████████
-300 ┤                                                    ▀███████████
-400 ┤                                                      ▀▀▀▀▀▀▀▀▀▀
      |                 |                 |                 |
      0+000             0+200             0+400             0+600
Highest: +540 at 0+200. Lowest: -360 at 0+600.
It ends at -340: the plan dumps 200 and buys 540.
