HAUL LIST
No.  From   To            Soil     Dug m³  Placed m³  Haul m  Way    Machine  Finish by         Cost

From 2027-03-01, when work starts:
  1  Hill   Depot         clay      100.0      piled     150  ahead  scraper  2027-03-02      365.00
  2  Depot  Culvert/core  clay      100.0         90     150  ahead  scraper  2027-03-02      315.00
  3  Hill   Depot         clay  100,000.0      piled     150  ahead  scraper  2027-05-31  365,000.00

From 2027-06-14, when Flat is ready:
  4  Depot  Flat/core     clay  100,000.0     90,000      50  ahead  scraper  -           305,000.00

PILES
Yard   Soil  Largest, dug m³  Begun by  Cleared by
Depot  clay        100,000.0  haul 1    haul 4

COSTS
Item                   Dug m³        Cost
Hauling by scraper  200,200.0  620,630.00
Piling at Depot     100,100.0   50,050.00
Total                          670,680.00
No plan is cheaper, apart from rounding.

RUNNING SURPLUS, in compacted m³ (rising through cuts, falling through fills)
+100,000 ┤
 +90,000 ┤               ▄█████████████████
 +80,000 ┤             ▄████████████████████▄
 +70,000 ┤            ████████████████████████▄
 +60,000 ┤          ▄███████████████████████████▄
 +50,000 ┤        ▄███████████████████████████████
 +40,000 ┤      ▄██████████████████████████████████▄
 +30,000 ┤    ▄██████████████████████████████████████▄
 +20,000 ┤   ▄█████████████████████████████████████████▄
 +10,000 ┤ ▄████████████████████████████████████████████▄
       0 ┼────────────────────────────────────────────────────────────────
          |               |               |              |               |
          0+000           0+100           0+200          0+300           0+400
Highest: +90,090 at 0+100. Lowest: 0 at 0+000.
It ends at 0: the plan dumps 0 and buys 0.
