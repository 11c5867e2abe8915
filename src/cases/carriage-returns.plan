HAUL LIST
No.  From   To          Soil   Dug m³  Placed m³  Haul m  Way    Machine  Finish by      Cost

From 2027-03-01, when work starts:
  1  Hill   Flat/core   clay  1,000.0        900     100  ahead  truck    -          3,100.00
  2  Strip  Flat/cover  loam    100.0         80     100  ahead  truck    -            310.00

COSTS
Item               Dug m³      Cost
Hauling by truck  1,100.0  3,410.00
Total                      3,410.00
No plan is cheaper, apart from rounding.

RUNNING SURPLUS, in compacted m³ (rising through cuts, falling through fills)
+1,000 ┤                              ▄▄█▄
  +900 ┤                           ▄▄██████▄▄
  +800 ┤                        ▄▄█████████████▄▄
  +700 ┤                     ▄████████████████████▄▄
  +600 ┤                  ▄██████████████████████████▄▄
  +500 ┤              ▄▄████████████████████████████████▄▄
  +400 ┤           ▄▄███████████████████████████████████████▄
  +300 ┤        ▄▄█████████████████████████████████████████████▄▄
  +200 ┤     ▄████████████████████████████████████████████████████▄▄
  +100 ┤ ▄▄██████████████████████████████████████████████████████████▄▄
     0 ┼────────────────────────────────────────────────────────────────
        |               |               |              |               |
        0+000           0+050           0+100          0+150           0+200
Highest: +980 at 0+100. Lowest: 0 at 0+000.
It ends at 0: the plan dumps 0 and buys 0.
