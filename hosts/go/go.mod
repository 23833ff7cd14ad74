module fleetwide

go 1.24
