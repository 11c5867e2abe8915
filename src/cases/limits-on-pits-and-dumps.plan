HAUL LIST
No.  From  To         Soil  Dug m³  Placed m³  Haul m  Way     Machine  Finish by      Cost

From 2027-03-01, when work starts:
  1  Bog   Ditch      peat   400.0        240     100  ahead   truck    -          1,640.00
  2  Bog   Tip        peat   600.0        360   1,000  ahead   truck    -          5,400.00
  3  Near  Flat/core  clay   500.0        450     500  across  truck    -          3,750.00
  4  Far   Flat/core  clay   500.0        450   2,000  across  truck    -          7,000.00

COSTS
Item               Dug m³       Cost
Hauling by truck  2,000.0   7,890.00
Buying from Far     500.0   4,500.00
Buying from Near    500.0   2,000.00
Dumping at Ditch    400.0     400.00
Dumping at Tip      600.0   3,000.00
Total                      17,790.00
No plan is cheaper, apart from rounding.

RUNNING SURPLUS, in compacted m³ (rising through cuts, falling through fills)
+600 ┤                   ▄▄██████████████████████▄
+500 ┤               ▄▄████████████████████████████▄▄
+400 ┤            ▄▄██████████████████████████████████▄
+300 ┤        ▄▄████████████████████████████████████████▄
+200 ┤     ▄▄█████████████████████████████████████████████▄▄
+100 ┤ ▄▄████████████████████████████████████████████████████▄
   0 ┼────────────────────────────────────────────────────────────────
-100 ┤                                                         ▀██████
-200 ┤                                                            ▀███
-300 ┤                                                              ▀█
      |          |         |          |         |          |         |
      0+000      0+100     0+200      0+300     0+400      0+500     0+600
Highest: +600 at 0+200. Lowest: -300 at 0+600.
It ends at -300: the plan dumps 600 and buys 900.
