start 2027-03-01
soil clay factor=0.90 suitable=yes
soil loam factor=0.80 suitable=no
machine truck load=2.00 per_km=1.00
soil peat factor=0.60 suitable=no
cut Strip from=0 to=200 soil=loam volume=250
cut Muck from=0 to=200 soil=peat volume=500 after=Strip
cut Side from=0 to=200 soil=clay volume=1000
fill Flat from=0 to=200 after=Muck,Strip
  layer core volume=900 carries_road=yes
  layer cover volume=200 carries_road=no only=loam
pit Farm at=0 off=400 soil=loam price=6.00
dump Tip at=200 off=200 price=1.00
