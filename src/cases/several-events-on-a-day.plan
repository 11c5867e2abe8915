HAUL LIST
No.  From   To         Soil  Dug m³  Placed m³  Haul m  Way    Machine  Finish by       Cost

From 2027-06-01, when the Mill bridge opens and Knoll, Flat are ready:
  1  Knoll  Flat/core  rock    80.0        100     400  back   truck    2027-06-30    272.00
  2  Crag   Flat/core  rock   400.0        500     200  ahead  truck    -           1,280.00

COSTS
Item              Dug m³      Cost
Hauling by truck   480.0  1,552.00
Total                     1,552.00
No plan is cheaper, apart from rounding.

RUNNING SURPLUS, in compacted m³ (rising through cuts, falling through fills)
+500 ┤               ▄█
+450 ┤              ████▄
+400 ┤            ▄██████▄
+350 ┤          ▄██████████
+300 ┤         ▄████████████▄
+250 ┤       ▄███████████████▄
+200 ┤      ███████████████████
+150 ┤    ▄█████████████████████
+100 ┤   ████████████████████████▄
 +50 ┤ ▄██████████████████████████▄
   0 ┼────────────────┊───────────────────────────────────────────────
 -50 ┤                ┊             ████████████████████████████▀▀▀▀
-100 ┤                ┊              ▀██████████████████▀▀▀▀
      |               |               |              |               |
      0+800           1+000           1+200          1+400           1+600
Bridges (┊): Mill at 1+000.
Highest: +500 at 1+000. Lowest: -100 at 1+200.
It ends at 0: the plan dumps 0 and buys 0.
