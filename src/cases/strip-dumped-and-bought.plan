HAUL LIST
No.  From   To          Soil   Dug m³  Placed m³  Haul m  Way     Machine  Finish by      Cost

From 2027-03-01, when work starts:
  1  Strip  Tip         loam    250.0        200     300  ahead   truck    -            825.00
  2  Muck   Tip         peat    500.0        300     300  ahead   truck    -          1,650.00
  3  Side   Flat/core   clay  1,000.0        900       0  across  truck    -          2,000.00
  4  Farm   Flat/cover  loam    250.0        200     500  ahead   truck    -          2,125.00

ORDER OF DIGGING
Site  After        Waits for hauls
Muck  Strip        1
Flat  Muck, Strip  1, 2

COSTS
Item               Dug m³      Cost
Hauling by truck  2,000.0  4,350.00
Buying from Farm    250.0  1,500.00
Dumping at Tip      750.0    750.00
Total                      6,600.00
No plan is cheaper, apart from rounding.

RUNNING SURPLUS, in compacted m³ (rising through cuts, falling through fills)
+300 ┤                                                        ▄▄▄▄▄███
+250 ┤                                             ▄▄▄▄▄▄█████████████
+200 ┤                                   ▄▄▄▄▄████████████████████████
+150 ┤                        ▄▄▄▄▄███████████████████████████████████
+100 ┤              ▄▄▄▄▄█████████████████████████████████████████████
 +50 ┤   ▄▄▄▄▄▄███████████████████████████████████████████████████████
   0 ┼────────────────────────────────────────────────────────────────
      |               |               |              |               |
      0+000           0+050           0+100          0+150           0+200
Highest: +300 at 0+200. Lowest: 0 at 0+000.
It ends at +300: the plan dumps 500 and buys 200.
