start 2027-03-01
soil clay factor=0.9 suitable=yes
soil loam factor=0.8 suitable=no
machine truck load=3 per_km=1
cut Sod from=0 to=100 soil=loam volume=100 by=2027-03-19
cut Knoll from=100 to=200 soil=clay volume=200 by=2027-03-19
cut Turf from=200 to=300 soil=loam volume=300 by=2027-03-19
fill Berm from=400 to=600 ready=2027-04-01
  layer bank volume=900 carries_road=no
cut Verge from=800 to=900 soil=loam volume=500 by=2027-03-19
yard Depot at=300 price=0.50
yard Lot at=700 price=0.50
