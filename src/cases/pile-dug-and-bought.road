start 2027-03-01
soil clay factor=0.9 suitable=yes
soil loam factor=0.8 suitable=no
machine truck load=3 per_km=1
cut Hill from=0 to=200 soil=clay volume=600 by=2027-03-19
fill Flat from=400 to=600 ready=2027-04-01
  layer core volume=900 carries_road=yes
cut Muck from=600 to=700 soil=loam volume=250 ready=2027-05-03
fill Marsh from=600 to=700 after=Muck
  layer core volume=180 carries_road=yes
pit Quarry at=0 off=200 soil=clay price=9 by=2027-03-19
dump Tip at=800 price=2
yard Depot at=300 price=0.50
