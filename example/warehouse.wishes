# A site that misses any of these isn't ranked.
require acres at least 15
require flood_zone is not AE

wish zoning:  zoning is M2 over M1, MX over others
wish highway: lowest highway_miles
wish size:    acres around 40
wish price:   lowest price blanks last

# Zoning comes first. Highway and size matter equally. Price only breaks ties.
prefer zoning then (highway and size) then price
