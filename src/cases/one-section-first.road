start 2027-03-01
soil clay factor=0.90 suitable=yes
soil loam factor=0.80 suitable=no
machine truck load=2.00 per_km=1.00
cut WestStrip from=0 to=200 soil=loam volume=500
fill West from=0 to=200 after=WestStrip
  layer core volume=900 carries_road=yes
  layer cover volume=80 carries_road=no only=loam
cut EastStrip from=200 to=400 soil=loam volume=100
fill East from=200 to=400 after=EastStrip
  layer core volume=450 carries_road=yes
  layer cover volume=400 carries_road=no only=loam
cut Hill from=400 to=600 soil=clay volume=1500
yard Depot at=250 off=50 price=0.50
