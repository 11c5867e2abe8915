start 2027-03-01
soil clay factor=0.9 suitable=yes
machine scraper load=3 per_km=1 reach=200
cut Hill from=0 to=100 soil=clay volume=100100 by=2027-05-31
yard Depot at=200 price=0.5
fill Flat from=200 to=300 ready=2027-06-14
  layer core volume=90000 carries_road=yes
fill Culvert from=300 to=400 by=2027-03-02
  layer core volume=90 carries_road=yes
