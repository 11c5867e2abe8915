# The Mill Valley road: 4 km, with two rivers.
start 2027-03-01

soil clay     factor=0.90  suitable=yes
soil gravel   factor=0.95  suitable=yes
soil rock     factor=1.20  suitable=yes
soil topsoil  factor=0.85  suitable=no
soil peat     factor=0.60  suitable=no

machine dozer    load=0.90  per_km=7.00   reach=150
machine scraper  load=1.80  per_km=2.40   reach=1500
machine truck    load=3.40  per_km=0.85

bridge Mill   at=1+600  opens=2027-06-14
bridge Otter  at=3+100  opens=2027-08-02

cut Oak-strip  from=0+000 to=0+500  soil=topsoil  volume=1400   by=2027-03-19
cut Oak-hill   from=0+000 to=0+500  soil=clay     volume=21000  ready=2027-03-22 by=2027-05-28

fill Meadow  from=0+500 to=1+300
  layer core   volume=11000  carries_road=yes
  layer cap    volume=1500   carries_road=yes  only=gravel,rock
  layer cover  volume=700    carries_road=no   only=topsoil

cut Bog  from=1+300 to=1+600  soil=peat  volume=3000  by=2027-04-30

fill Millrace  from=1+600 to=2+400
  layer core   volume=14000  carries_road=yes
  layer cover  volume=450    carries_road=no   only=topsoil

cut Crag  from=2+400 to=2+900  soil=rock  volume=6500

fill Otter-bank  from=2+900 to=3+100
  layer core  volume=2400  carries_road=yes

cut Knoll  from=3+500 to=3+650  soil=clay  volume=2500

fill Town-end  from=3+650 to=3+800
  layer core  volume=3000  carries_road=yes

pit  Quarry   at=4+000 off=1200  soil=gravel  price=9.50  limit=8000
dump Old-pit  at=1+100 off=600   price=2.50
yard Depot    at=1+000 off=40    price=0.60
