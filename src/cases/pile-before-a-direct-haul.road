start 2027-03-01
soil clay factor=0.9 suitable=yes
soil loam factor=0.8 suitable=no
machine truck load=3 per_km=1
cut West from=0 to=100 soil=clay volume=500 by=2027-03-19
cut Middle from=100 to=200 soil=clay volume=300
cut East from=200 to=300 soil=clay volume=700 by=2027-03-19
fill Flat from=400 to=600 ready=2027-04-01
  layer core volume=1350 carries_road=yes
yard Depot at=300 off=50 price=0.50
