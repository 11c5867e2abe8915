start 2027-03-01

soil clay  factor=0.90  suitable=yes
soil loam  factor=0.80  suitable=no
machine truck  load=3.00  per_km=1.00
bridge Mill  at=1+000  opens=2027-06-01

cut Hill  from=0+000 to=0+400  soil=clay  volume=5000
cut Sod   from=1+200 to=1+600  soil=loam  volume=600  by=2027-04-01
fill Flat  from=1+200 to=1+600  after=Sod
  layer core   volume=5400  carries_road=yes
  layer cover  volume=400   carries_road=no  only=loam

pit  Quarry  at=2+000 off=800  soil=clay  price=9.50
dump Tip     at=1+800 off=200  price=2.50
yard Depot   at=1+500          price=0.50
