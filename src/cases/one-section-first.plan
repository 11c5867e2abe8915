HAUL LIST
No.  From       To          Soil   Dug m³  Placed m³  Haul m  Way    Machine  Finish by      Cost

From 2027-03-01, when work starts:
  1  EastStrip  Depot       loam    100.0      piled     100  back   truck    -            260.00
  2  Hill       East/core   clay    500.0        450     200  back   truck    -          1,100.00
  3  WestStrip  East/cover  loam    500.0        400     200  ahead  truck    -          1,100.00
  4  Hill       West/core   clay  1,000.0        900     400  back   truck    -          2,400.00
  5  Depot      West/cover  loam    100.0         80     200  back   truck    -            220.00

ORDER OF DIGGING
Site  After      Waits for hauls
West  WestStrip  3
East  EastStrip  1

PILES
Yard   Soil  Largest, dug m³  Begun by  Cleared by
Depot  loam            100.0  haul 1    haul 5

COSTS
Item               Dug m³      Cost
Hauling by truck  2,200.0  5,030.00
Piling at Depot     100.0     50.00
Total                      5,080.00
No plan is cheaper, apart from rounding.

RUNNING SURPLUS, in compacted m³ (rising through cuts, falling through fills)
     0 ┼────────────────────────────────────────────────────────────────
  -100 ┤ ▀▀███████████████████████████████████████████████████████████▀
  -200 ┤     ▀▀██████████████████████████████████████████████████████▀
  -300 ┤         ▀█████████████████████████████████████████████████▀
  -400 ┤            ▀▀████████████████████████████████████████████
  -500 ┤                ▀▀██████████████████████████████████████▀
  -600 ┤                    ▀██████████████████████████████████
  -700 ┤                       ▀█████████████████████████████▀
  -800 ┤                         ▀▀█████████████████████████
  -900 ┤                            ▀▀████████████████████▀
-1,000 ┤                               ▀████████████████▀
-1,100 ┤                                  ▀████████████▀
-1,200 ┤                                    ▀▀███████▀
-1,300 ┤                                       ▀▀███
-1,400 ┤                                          ▀
        |          |         |          |         |          |         |
        0+000      0+100     0+200      0+300     0+400      0+500     0+600
Highest: 0 at 0+000. Lowest: -1,350 at 0+400.
It ends at 0: the plan dumps 0 and buys 0.
