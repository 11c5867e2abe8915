start 2027-03-01
soil clay factor=0.9 suitable=yes
soil rock factor=1.2 suitable=yes
machine scraper load=3 per_km=1 reach=200
cut Hill from=0 to=100 soil=clay volume=6100 by=2027-05-31
yard Depot at=200 price=0.5
fill Ramp from=100 to=200 ready=2027-06-14 by=2027-09-30
  layer core volume=900 carries_road=yes
fill Flat from=200 to=300 ready=2027-06-14
  layer core volume=4500 carries_road=yes
fill Culvert from=300 to=400 ready=2027-03-08
  layer core volume=90 carries_road=yes only=clay
  layer cap volume=60 carries_road=yes only=rock
cut Crag from=500 to=600 soil=rock volume=50 by=2027-03-19
