HAUL LIST
No.  From   To            Soil   Dug m³  Placed m³  Haul m  Way    Machine  Finish by        Cost

From 2027-03-01, when work starts:
  1  Hill   Depot         clay    100.0      piled     150  ahead  scraper  2027-03-19     365.00
  2  Hill   Depot         clay  6,000.0      piled     150  ahead  scraper  2027-05-31  21,900.00

From 2027-03-08, when Culvert is ready:
  3  Depot  Culvert/core  clay    100.0         90     150  ahead  scraper  2027-03-19     315.00
  4  Crag   Culvert/cap   rock     50.0         60     200  back   scraper  2027-03-19     160.00

From 2027-06-14, when Ramp, Flat are ready:
  5  Depot  Ramp/core     clay  1,000.0        900      50  back   scraper  2027-09-30   3,050.00
  6  Depot  Flat/core     clay  5,000.0      4,500      50  ahead  scraper  -           15,250.00

PILES
Yard   Soil  Largest, dug m³  Begun by  Cleared by
Depot  clay          6,100.0  haul 1    haul 6

COSTS
Item                  Dug m³       Cost
Hauling by scraper  12,250.0  37,990.00
Piling at Depot      6,100.0   3,050.00
Total                         41,040.00
No plan is cheaper, apart from rounding.

RUNNING SURPLUS, in compacted m³ (rising through cuts, falling through fills)
+5,500 ┤          ▄█▄▄▄
+5,000 ┤         ▄████████▄▄▄
+4,500 ┤        ▄█████████████▄
+4,000 ┤        ███████████████▄
+3,500 ┤      ▄█████████████████▄
+3,000 ┤      ████████████████████
+2,500 ┤     ██████████████████████
+2,000 ┤    ████████████████████████
+1,500 ┤   ██████████████████████████▄
+1,000 ┤  ████████████████████████████▄
  +500 ┤ ██████████████████████████████▄
     0 ┼────────────────────────────────────────────────────────────────
  -500 ┤
        |          |         |          |         |          |         |
        0+000      0+100     0+200      0+300     0+400      0+500     0+600
Highest: +5,490 at 0+100. Lowest: -60 at 0+400.
It ends at 0: the plan dumps 0 and buys 0.
