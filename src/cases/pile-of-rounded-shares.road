start 2027-03-01
soil clay factor=0.9 suitable=yes
machine truck load=3 per_km=0.85
cut West from=0 to=100 soil=clay volume=105 by=2027-03-19
cut East from=100 to=200 soil=clay volume=104.2 by=2027-03-19
bridge Mill at=500 opens=2027-06-14
yard Depot at=300 price=0.50
dump Tip at=610 price=2
