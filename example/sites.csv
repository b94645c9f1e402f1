site,zoning,highway_miles,acres,price,flood_zone
Mill Road,M2,2.1,55,1400000,X
Depot Flats,M2,0.8,48,2100000,X
Orchard Gate,C3,0.2,40,950000,X
River Bend,M2,0.4,41,1100000,AE
Quarry East,M2,3.5,40,1250000,X
Airport South,M2,0.8,32,2350000,X
Kiln Lane,M1,0.5,38,,X
Corner Lot,MX,0.1,6,400000,X
