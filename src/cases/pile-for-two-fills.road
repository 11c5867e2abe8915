start 2027-03-01
soil clay factor=0.9 suitable=yes
machine dozer load=0.50 per_km=2 reach=450
cut West from=0 to=100 soil=clay volume=300
cut East from=100 to=200 soil=clay volume=700
fill Culvert from=700 to=800 by=2027-04-09
  layer core volume=450 carries_road=yes
fill Flat from=800 to=900 by=2027-09-30
  layer core volume=450 carries_road=yes
yard Depot at=450 price=0.10
