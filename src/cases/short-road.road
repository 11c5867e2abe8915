start 2027-03-01
soil clay factor=0.9 suitable=yes
soil gravel factor=0.95 suitable=yes
soil topsoil factor=0.85 suitable=no
machine truck load=3.4 per_km=0.85
pit Quarry at=0 off=1500 soil=gravel price=9.5
pit Farm at=0 off=3000 soil=topsoil price=22
dump Tip at=500 off=900 price=3
fill Flat0 from=0 to=100
  layer core volume=1900 carries_road=yes
  layer cap volume=300 carries_road=yes only=gravel
  layer cover volume=150 carries_road=no only=topsoil
fill Flat1 from=100 to=200
  layer core volume=1300 carries_road=yes
  layer cap volume=300 carries_road=yes only=gravel
  layer cover volume=150 carries_road=no only=topsoil
cut Strip2 from=200 to=300 soil=topsoil volume=500 by=2027-04-12
cut Hill2 from=200 to=300 soil=clay volume=1800 ready=2027-07-12 by=2027-08-02
fill Flat3 from=300 to=400
  layer core volume=800 carries_road=yes
  layer cap volume=300 carries_road=yes only=gravel
  layer cover volume=150 carries_road=no only=topsoil
fill Flat4 from=400 to=500
  layer core volume=500 carries_road=yes
  layer cap volume=300 carries_road=yes only=gravel
  layer cover volume=150 carries_road=no only=topsoil
cut Strip5 from=500 to=600 soil=topsoil volume=300 by=2027-05-10
cut Hill5 from=500 to=600 soil=clay volume=2000 ready=2027-05-31 by=2027-06-21
fill Flat6 from=600 to=700
  layer core volume=400 carries_road=yes
  layer cap volume=300 carries_road=yes only=gravel
  layer cover volume=150 carries_road=no only=topsoil
fill Flat7 from=700 to=800
  layer core volume=1000 carries_road=yes
  layer cap volume=300 carries_road=yes only=gravel
  layer cover volume=150 carries_road=no only=topsoil
fill Flat8 from=800 to=900
  layer core volume=1100 carries_road=yes
  layer cap volume=300 carries_road=yes only=gravel
  layer cover volume=150 carries_road=no only=topsoil
cut Strip9 from=900 to=1000 soil=topsoil volume=300 by=2027-05-17
cut Hill9 from=900 to=1000 soil=gravel volume=1500 ready=2027-06-14 by=2027-07-05
