start 2027-03-01
soil clay factor=0.90 suitable=yes
soil loam factor=0.80 suitable=no
machine truck load=2.00 per_km=1.00
cut Strip from=0 to=200 soil=loam volume=250
fill Flat from=0 to=200 after=Strip
  layer core volume=900 carries_road=yes
  layer cover volume=200 carries_road=no only=loam
cut Hill from=200 to=400 soil=clay volume=1000
yard Depot at=150 off=50 price=0.50
