HAUL LIST
No.  From   To            Soil  Dug m³  Placed m³  Haul m  Way    Machine  Finish by     Cost

From 2027-03-01, when work starts:
  1  East   Depot         clay   500.0      piled     300  ahead  dozer    2027-04-09  600.00
  2  Depot  Culvert/core  clay   500.0        450     300  ahead  dozer    2027-04-09  550.00
  3  West   Depot         clay   300.0      piled     400  ahead  dozer    2027-09-30  420.00
  4  East   Depot         clay   200.0      piled     300  ahead  dozer    2027-09-30  240.00
  5  Depot  Flat/core     clay   500.0        450     400  ahead  dozer    2027-09-30  650.00

PILES
Yard   Soil  Largest, dug m³  Begun by  Cleared by
Depot  clay            500.0  haul 1    haul 5

COSTS
Item               Dug m³      Cost
Hauling by dozer  2,000.0  2,360.00
Piling at Depot   1,000.0    100.00
Total                      2,460.00
No plan is cheaper, apart from rounding.

RUNNING SURPLUS, in compacted m³ (rising through cuts, falling through fills)
+900 ┤              ████████████████████████████████████▄
+800 ┤             ██████████████████████████████████████▄
+700 ┤           ▄█████████████████████████████████████████▄
+600 ┤          ▄████████████████████████████████████████████
+500 ┤         ▄██████████████████████████████████████████████▄
+400 ┤        ▄█████████████████████████████████████████████████
+300 ┤      ▄▄███████████████████████████████████████████████████▄
+200 ┤    ▄████████████████████████████████████████████████████████▄
+100 ┤ ▄████████████████████████████████████████████████████████████▄
   0 ┼────────────────────────────────────────────────────────────────
      |             |             |             |             |
      0+000         0+200         0+400         0+600         0+800
Highest: +900 at 0+200. Lowest: 0 at 0+000.
It ends at 0: the plan dumps 0 and buys 0.
