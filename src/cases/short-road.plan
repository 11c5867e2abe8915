HAUL LIST
No.  From    To           Soil      Dug m³  Placed m³  Haul m  Way    Machine  Finish by        Cost

From 2027-03-01, when work starts:
  1  Strip2  Tip          topsoil    147.1        125   1,150  ahead  truck    2027-04-12   1,085.23
  2  Quarry  Flat3/core   gravel     842.1        800   1,850  ahead  truck    2027-04-12  12,187.29
  3  Quarry  Flat3/cap    gravel     315.8        300   1,850  ahead  truck    2027-04-12   4,570.42
  4  Strip2  Flat3/cover  topsoil    176.5        150     100  ahead  truck    2027-04-12     615.10
  5  Quarry  Flat4/core   gravel     526.3        500   1,950  ahead  truck    2027-04-12   7,661.61
  6  Quarry  Flat4/cap    gravel     315.8        300   1,950  ahead  truck    2027-04-12   4,597.26
  7  Strip2  Flat4/cover  topsoil    176.4        150     200  ahead  truck    2027-04-12     629.75
  8  Strip5  Tip          topsoil    247.1        210     950  back   truck    2027-05-10   1,780.97
  9  Quarry  Flat6/core   gravel     421.0        400   2,150  ahead  truck    2027-05-10   6,200.28
 10  Quarry  Flat6/cap    gravel     315.8        300   2,150  ahead  truck    2027-05-10   4,650.94
 11  Strip5  Flat6/cover  topsoil     52.9         45     100  ahead  truck    2027-05-10     184.36
 12  Strip9  Flat6/cover  topsoil    123.5        105     300  back   truck    2027-05-17     451.39
 13  Quarry  Flat7/core   gravel   1,052.7      1,000   2,250  ahead  truck    2027-05-17  15,593.12
 14  Quarry  Flat7/cap    gravel     315.7        300   2,250  ahead  truck    2027-05-17   4,676.31
 15  Strip9  Flat7/cover  topsoil    176.5        150     200  back   truck    2027-05-17     630.11

From 2027-05-31, when Hill5 is ready:
 16  Hill5   Flat0/core   clay       311.2        280     500  back   truck    2027-06-21   1,190.34
 17  Hill5   Flat1/core   clay     1,444.4      1,300     400  back   truck    2027-06-21   5,402.06
 18  Hill5   Flat8/core   clay       244.4        220     300  ahead  truck    2027-06-21     893.28
 19  Quarry  Flat1/cap    gravel      57.9         55   1,650  ahead  truck    -              828.11

From 2027-06-14, when Hill9 is ready:
 20  Hill9   Flat1/cap    gravel     257.9        245     800  back   truck    2027-07-05   1,052.23
 21  Hill9   Flat8/core   gravel     926.3        880     100  back   truck    2027-07-05   3,228.16
 22  Hill9   Flat8/cap    gravel     315.8        300     100  back   truck    2027-07-05   1,100.56
 23  Farm    Flat1/cover  topsoil    176.4        150   3,150  ahead  truck    -            4,952.87
 24  Farm    Flat8/cover  topsoil    176.5        150   3,850  ahead  truck    -            5,060.70

From 2027-07-12, when Hill2 is ready:
 25  Hill2   Flat0/core   clay     1,800.0      1,620     200  back   truck    2027-08-02   6,426.00
 26  Quarry  Flat0/cap    gravel     315.8        300   1,550  ahead  truck    -            4,489.89
 27  Farm    Flat0/cover  topsoil    176.5        150   3,050  ahead  truck    -            4,940.68

COSTS
Item                  Dug m³        Cost
Hauling by truck    11,408.3   49,700.07
Buying from Farm       529.4   11,646.80
Buying from Quarry   4,478.9   42,549.55
Dumping at Tip         394.2    1,182.60
Total                         105,079.02
No plan is cheaper, apart from rounding.

RUNNING SURPLUS, in compacted m³ (rising through cuts, falling through fills)
     0 ┼────────────────────────────────────────────────────────────────
  -500 ┤ ▀██████████████████████████████████████████████████████████████
-1,000 ┤  ▀█████████████████████████████████████████████████████████████
-1,500 ┤    ████████████████████████████████████████████████████████████
-2,000 ┤     ▀██████████████████████████████████████████████████████████
-2,500 ┤      ▀███████████▀ ▀█████████████████▀▀████████████████████████
-3,000 ┤        ▀████████▀    ▀▀████████████▀    ▀▀█████████████████████
-3,500 ┤          ▀████▀         ▀█████████▀         ▀██████████████████
-4,000 ┤           ▀██▀             ▀████▀             ▀████████████████
-4,500 ┤                               ▀▀                ▀█████████████▀
-5,000 ┤                                                   ▀██████████▀
-5,500 ┤                                                     ▀██████▀
-6,000 ┤                                                       ▀▀█▀
-6,500 ┤
        |            |           |            |           |            |
        0+000        0+200       0+400        0+600       0+800        1+000
Highest: 0 at 0+000. Lowest: -6,050 at 0+900.
It ends at -4,370: the plan dumps 335 and buys 4,705.
