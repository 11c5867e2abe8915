HAUL LIST
No.  From    To         Soil   Dug m³  Placed m³  Haul m  Way    Machine  Finish by       Cost

From 2027-03-01, when work starts:
  1  West    Depot      clay    500.0      piled     300  ahead  truck    2027-03-19  1,900.00
  2  East    Depot      clay    700.0      piled     100  ahead  truck    2027-03-19  2,520.00

From 2027-04-01, when Flat is ready:
  3  Depot   Flat/core  clay  1,200.0      1,080     250  ahead  truck    -           3,900.00
  4  Middle  Flat/core  clay    300.0        270     350  ahead  truck    -           1,005.00

PILES
Yard   Soil  Largest, dug m³  Begun by  Cleared by
Depot  clay          1,200.0  haul 1    haul 3

COSTS
Item               Dug m³      Cost
Hauling by truck  2,700.0  8,725.00
Piling at Depot   1,200.0    600.00
Total                      9,325.00
No plan is cheaper, apart from rounding.

RUNNING SURPLUS, in compacted m³ (rising through cuts, falling through fills)
+1,400 ┤                                ▄▄▄▄▄▄▄▄▄▄▄
+1,300 ┤                              ▄█████████████
+1,200 ┤                            ▄████████████████▄
+1,100 ┤                           ████████████████████▄
+1,000 ┤                         ▄██████████████████████▄
  +900 ┤                       ▄██████████████████████████▄
  +800 ┤                      ██████████████████████████████
  +700 ┤                  ▄▄█████████████████████████████████▄
  +600 ┤              ▄▄███████████████████████████████████████
  +500 ┤          ▄▄████████████████████████████████████████████▄
  +400 ┤        ▄█████████████████████████████████████████████████
  +300 ┤      ▄████████████████████████████████████████████████████▄
  +200 ┤   ▄▄████████████████████████████████████████████████████████▄
  +100 ┤ ▄████████████████████████████████████████████████████████████▄
     0 ┼────────────────────────────────────────────────────────────────
        |          |         |          |         |          |         |
        0+000      0+100     0+200      0+300     0+400      0+500     0+600
Highest: +1,350 at 0+300. Lowest: 0 at 0+000.
It ends at 0: the plan dumps 0 and buys 0.
