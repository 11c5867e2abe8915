start 2027-03-01  # the first daysoil clay factor=0.900 suitable=yessoil loam factor=0.8 suitable=nomachine truck load=3.00 per_km=1cut Hill from=0 to=100 soil=clay volume=1000.00cut Strip from=0 to=100 soil=loam volume=100fill Flat from=100 to=200  layer core volume=900.0 carries_road=yes  layer cover volume=80 carries_road=no