start 2027-03-01
soil rock factor=1.25 suitable=yes
machine truck load=3 per_km=1
bridge Mill at=1000 opens=2027-06-01
cut Crag from=800 to=1000 soil=rock volume=400
cut Knoll from=1400 to=1600 soil=rock volume=80 ready=2027-06-01 by=2027-06-30
fill Flat from=1000 to=1200 ready=2027-06-01
  layer core volume=600 carries_road=yes
