start 2027-03-01
soil clay factor=0.9 suitable=yes
soil loam factor=0.8 suitable=no
machine truck load=3 per_km=1
cut Sod from=0 to=100 soil=loam volume=100 by=2027-03-19
cut Turf from=100 to=200 soil=loam volume=150 by=2027-03-19
cut Hill from=200 to=400 soil=clay volume=1000
fill Flat from=400 to=600 ready=2027-04-01
  layer core volume=900 carries_road=yes
  layer cover volume=200 carries_road=no only=loam
yard Depot at=300 off=50 price=0.50
