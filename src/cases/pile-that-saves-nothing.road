start 2027-03-01
soil clay factor=0.9 suitable=yes
machine truck load=0 per_km=2
cut Hill from=0 to=200 soil=clay volume=1000
yard Depot at=600 price=0
fill Flat from=1000 to=1200
  layer core volume=900 carries_road=yes
