HAUL LIST
No.  From   To          Soil   Dug m³  Placed m³  Haul m  Way    Machine  Finish by       Cost

From 2027-03-01, when work starts:
  1  Sod    Depot       loam    100.0      piled     300  ahead  truck    2027-03-19    380.00
  2  Turf   Depot       loam    150.0      piled     200  ahead  truck    2027-03-19    555.00

From 2027-04-01, when Flat is ready:
  3  Hill   Flat/core   clay  1,000.0        900     200  ahead  truck    -           3,200.00
  4  Depot  Flat/cover  loam    250.0        200     250  ahead  truck    -             812.50

PILES
Yard   Soil  Largest, dug m³  Begun by  Cleared by
Depot  loam            250.0  haul 1    haul 4

COSTS
Item               Dug m³      Cost
Hauling by truck  1,500.0  4,822.50
Piling at Depot     250.0    125.00
Total                      4,947.50
No plan is cheaper, apart from rounding.

RUNNING SURPLUS, in compacted m³ (rising through cuts, falling through fills)
+1,100 ┤                                         ▄█▄
+1,000 ┤                                       ▄█████▄
  +900 ┤                                    ▄██████████▄
  +800 ┤                                  ▄██████████████▄
  +700 ┤                               ▄▄██████████████████▄
  +600 ┤                             ▄███████████████████████▄
  +500 ┤                           ▄██████████████████████████▄
  +400 ┤                        ▄▄██████████████████████████████▄
  +300 ┤                      ▄███████████████████████████████████▄
  +200 ┤               ▄▄▄▄█████████████████████████████████████████▄
  +100 ┤    ▄▄▄▄▄▄████████████████████████████████████████████████████▄
     0 ┼────────────────────────────────────────────────────────────────
        |          |         |          |         |          |         |
        0+000      0+100     0+200      0+300     0+400      0+500     0+600
Highest: +1,100 at 0+400. Lowest: 0 at 0+000.
It ends at 0: the plan dumps 0 and buys 0.
