start 2027-03-01
soil clay factor=0.9 suitable=yes
dump Tip at=100 price=1
