start 2027-03-01
soil clay factor=0.90 suitable=yes
soil loam factor=0.80 suitable=no
machine truck load=2.00 per_km=1.00
bridge Mill at=600 opens=2027-06-14
cut Strip from=0 to=200 soil=loam volume=250
cut Hill from=0 to=200 soil=clay volume=1000 after=Strip
fill Flat from=200 to=400 by=2027-07-30
  layer core volume=900 carries_road=yes
dump Tip at=800 price=1.00
yard Depot at=150 off=50 price=0.50
