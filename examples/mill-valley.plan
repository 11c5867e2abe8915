HAUL LIST
No.  From       To               Soil       Dug m³  Placed m³  Haul m  Way    Machine  Finish by        Cost

From 2027-03-01, when work starts:
  1  Oak-strip  Depot            topsoil   1,352.9      piled     790  ahead  scraper  2027-03-19   5,812.06
  2  Oak-strip  Old-pit          topsoil      47.1         40   1,450  ahead  truck    2027-03-19     335.94
  3  Bog        Old-pit          peat      3,000.0      1,800     950  back   scraper  2027-04-30  19,740.00
  4  Crag       Millrace/core    rock      5,083.3      6,100     650  back   scraper  -           17,079.89
  5  Crag       Otter-bank/core  rock        166.7        200     350  ahead  scraper  -              440.09
  6  Knoll      Town-end/core    clay      2,500.0      2,250     150  ahead  dozer    -            4,875.00
  7  Quarry     Town-end/core    gravel      789.5        750   1,475  back   truck    -           11,174.39

From 2027-03-22, when Oak-hill is ready:
  8  Oak-hill   Depot            clay      8,777.8      piled     790  ahead  scraper  2027-05-28  37,709.43
  9  Oak-hill   Meadow/core      clay     12,222.2     11,000     650  ahead  scraper  2027-05-28  41,066.59

From 2027-06-14, when the Mill bridge opens:
 10  Crag       Meadow/cap       rock      1,250.0      1,500   1,750  back   truck    -            6,109.38
 11  Depot      Meadow/cover     topsoil     823.5        700     140  back   dozer    -            1,548.18
 12  Depot      Millrace/core    clay      8,777.8      7,900   1,040  ahead  truck    -           37,604.10
 13  Depot      Millrace/cover   topsoil     529.4        450   1,040  ahead  truck    -            2,267.95

From 2027-08-02, when the Otter bridge opens:
 14  Quarry     Otter-bank/core  gravel    2,315.8      2,200   2,200  back   truck    -           34,204.37

PILES
Yard   Soil     Largest, dug m³  Begun by  Cleared by
Depot  topsoil          1,352.9  haul 1    haul 13
Depot  clay             8,777.8  haul 8    haul 12

COSTS
Item                  Dug m³        Cost
Hauling by dozer     3,323.5    6,423.18
Hauling by scraper  30,602.9  108,269.64
Hauling by truck    13,709.6   62,078.03
Buying from Quarry   3,105.3   29,500.35
Dumping at Old-pit   3,047.1    7,617.75
Piling at Depot     10,130.7    6,078.42
Total                         219,967.37
No plan is cheaper, apart from rounding.

RUNNING SURPLUS, in compacted m³ (rising through cuts, falling through fills)
+22,000 ┤                           ┊                       ┊
+20,000 ┤        █▄                 ┊                       ┊
+18,000 ┤       ▄███▄               ┊                       ┊
+16,000 ┤      ▄██████▄             ┊                       ┊
+14,000 ┤      █████████▄           ┊                       ┊
+12,000 ┤     ████████████▄         ┊                       ┊
+10,000 ┤    ███████████████▄       ▄                       ┊
 +8,000 ┤   ▄█████████████████▄▄▄████▄                      ┊
 +6,000 ┤  ▄███████████████████████████▄                    ┊
 +4,000 ┤  ██████████████████████████████▄                  ┊
 +2,000 ┤ █████████████████████████████████▄            ▄█▄▄┊       ▄▄█
      0 ┼───────────────────────────┊───────────────────────┊────────────
 -2,000 ┤                           ┊       ▀█████████▀     ┊           ▀
 -4,000 ┤                           ┊         ▀█████▀       ┊
 -6,000 ┤                           ┊           ▀█▀         ┊
         |                |               |                |
         0+000            1+000           2+000            3+000
Bridges (┊): Mill at 1+600, Otter at 3+100.
Highest: +20,090 at 0+500. Lowest: -5,760 at 2+400.
It ends at -1,110: the plan dumps 1,840 and buys 2,950.
