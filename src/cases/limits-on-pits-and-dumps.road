start 2027-03-01
soil clay factor=0.9 suitable=yes
soil peat factor=0.6 suitable=no
machine truck load=3 per_km=1
cut Bog from=0+000 to=0+200 soil=peat volume=1000
fill Flat from=0+400 to=0+600
  layer core volume=900 carries_road=yes
pit Near at=0+500 off=500 soil=clay price=4 limit=501
pit Far at=0+500 off=2000 soil=clay price=9
dump Ditch at=0+200 price=1 limit=240
dump Tip at=1+100 price=5
