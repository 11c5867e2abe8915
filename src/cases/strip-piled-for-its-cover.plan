HAUL LIST
No.  From   To          Soil   Dug m³  Placed m³  Haul m  Way    Machine  Finish by      Cost

From 2027-03-01, when work starts:
  1  Strip  Depot       loam    250.0      piled     100  ahead  truck    -            650.00
  2  Hill   Flat/core   clay  1,000.0        900     200  back   truck    -          2,200.00
  3  Depot  Flat/cover  loam    250.0        200     100  back   truck    -            525.00

ORDER OF DIGGING
Site  After  Waits for hauls
Flat  Strip  1

PILES
Yard   Soil  Largest, dug m³  Begun by  Cleared by
Depot  loam            250.0  haul 1    haul 3

COSTS
Item               Dug m³      Cost
Hauling by truck  1,500.0  3,250.00
Piling at Depot     250.0    125.00
Total                      3,375.00
No plan is cheaper, apart from rounding.

RUNNING SURPLUS, in compacted m³ (rising through cuts, falling through fills)
   0 ┼────────────────────────────────────────────────────────────────
-100 ┤ ▀▀██████████████████████████████████████████████████████████▀▀
-200 ┤     ▀▀███████████████████████████████████████████████████▀
-300 ┤        ▀▀████████████████████████████████████████████▀▀
-400 ┤            ▀▀████████████████████████████████████▀▀
-500 ┤               ▀▀██████████████████████████████▀▀
-600 ┤                   ▀▀██████████████████████▀▀
-700 ┤                      ▀▀████████████████▀▀
-800 ┤                          ▀▀████████▀▀
-900 ┤                             ▀▀██▀▀
      |               |               |              |               |
      0+000           0+100           0+200          0+300           0+400
Highest: 0 at 0+000. Lowest: -900 at 0+200.
It ends at 0: the plan dumps 0 and buys 0.
