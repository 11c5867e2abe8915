start 2027-03-01
soil clay factor=1 suitable=yes
machine dozer load=1 per_km=10 reach=150
machine truck load=3 per_km=1
machine dumper load=3 per_km=1
cut Hill from=0 to=100 soil=clay volume=300
fill Dip from=150 to=250
  layer core volume=300 carries_road=yes
cut Knoll from=1000 to=1100 soil=clay volume=200
fill Hollow from=1151 to=1251
  layer core volume=200 carries_road=yes
