HAUL LIST
No.  From   To     Soil  Dug m³  Placed m³  Haul m  Way    Machine  Finish by       Cost

From 2027-03-01, when work starts:
  1  West   Depot  clay   105.0      piled     250  ahead  truck    2027-03-19    389.81
  2  East   Depot  clay   104.2      piled     150  ahead  truck    2027-03-19    377.99

From 2027-06-14, when the Mill bridge opens:
  3  Depot  Tip    clay   209.2        189     310  ahead  truck    -           1,101.13

PILES
Yard   Soil  Largest, dug m³  Begun by  Cleared by
Depot  clay            209.2  haul 1    haul 3

COSTS
Item              Dug m³      Cost
Hauling by truck   418.4  1,345.93
Dumping at Tip     209.2    418.40
Piling at Depot    209.2    104.60
Total                     1,868.93
No plan is cheaper, apart from rounding.

RUNNING SURPLUS, in compacted m³ (rising through cuts, falling through fills)
+200 ┤                                                              ▄▄
+180 ┤                                                        ▄▄▄█████
+160 ┤                                                 ▄▄▄████████████
+140 ┤                                          ▄▄▄▄██████████████████
+120 ┤                                   ▄▄▄▄█████████████████████████
+100 ┤                             ▄▄▄████████████████████████████████
 +80 ┤                      ▄▄▄███████████████████████████████████████
 +60 ┤                ▄▄▄█████████████████████████████████████████████
 +40 ┤         ▄▄▄████████████████████████████████████████████████████
 +20 ┤  ▄▄▄▄██████████████████████████████████████████████████████████
   0 ┼────────────────────────────────────────────────────────────────
      |               |               |              |               |
      0+000           0+050           0+100          0+150           0+200
Highest: +189 at 0+200. Lowest: 0 at 0+000.
It ends at +189: the plan dumps 189 and buys 0.
