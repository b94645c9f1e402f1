// The report: its layers, the reason for each loss, and the sites that aren't eligible.
import server/scenarios { CommandResult, run_command }
import ../main { cheap, run_for, run_on, with_tool }

test "the example" with scenarios {
  expected = """
    Preference: zoning then (highway and size) then price

    Layer 1 (unbeaten)
      Depot Flats: zoning M2, highway 0.8, size 48, price 2100000
      Quarry East: zoning M2, highway 3.5, size 40, price 1250000

    Layer 2
      Airport South: zoning M2, highway 0.8, size 32, price 2350000
        loses to Depot Flats on price (2350000 vs 2100000)

    Layer 3
      Mill Road: zoning M2, highway 2.1, size 55, price 1400000
        loses to Airport South on highway (2.1 vs 0.8), size (55 vs 32)
        is better at a lower priority: price (1400000 vs 2350000)

    Layer 4
      Kiln Lane: zoning M1, highway 0.5, size 38, price blank
        loses to Mill Road on zoning (M1 vs M2)
        is better at a lower priority: highway (0.5 vs 2.1), size (38 vs 55)

    Layer 5
      Orchard Gate: zoning C3, highway 0.2, size 40, price 950000
        loses to Kiln Lane on zoning (C3 vs M1)
        is better at a lower priority: highway (0.2 vs 0.5), size (40 vs 38), price (950000 vs blank)

    Not eligible
      Corner Lot misses acres at least 15 (has 6)
      River Bend misses flood_zone is not AE (has AE)

    """
  with_tool(() => {
    expect run_command("wishes sites") == CommandResult { stdout: expected }
  })
}

test "sites that tie share a layer, and the first of them by name is the winner" with scenarios {
  wishes = """
    identify sites by lot
    wish rail: lowest rail
    wish size: acres between 30 and 50
    wish price: lowest price
    prefer size and rail then price
    """
  sites = """
    rail,lot,acres,price
    4,Lot 3,20,100
    1,Lot 1,25,900

    3,Lot 2,30,500
    3,Lot 10,50,500
    """
  expected = """
    Preference: (size and rail) then price

    Layer 1 (unbeaten)
      Lot 1: rail 1, size 25, price 900
      Lot 10: rail 3, size 50, price 500
      Lot 2: rail 3, size 30, price 500

    Layer 2
      Lot 3: rail 4, size 20, price 100
        loses to Lot 10 on size (20 vs 50), rail (4 vs 3)
        is better at a lower priority: price (100 vs 500)

    """
  with_tool(() => {
    expect run_on(wishes, sites) == CommandResult { stdout: expected }
  })
}

test "a wish that's used twice is named where it first counted, by --site too" with scenarios {
  wishes = """
    wish zone: zone is M2 over others over R1
    wish rail: lowest rail
    wish size: highest acres in steps of 10
    prefer (zone then size) and rail and size
    """
  sites = "site,zone,rail,acres\nAsh,M2,1,40\nBirch,C3,2,39\nCedar,AG,3,20\nDune,R1,0.5,49\n"
  layers = """
    Preference: (zone then size) and rail and size

    Layer 1 (unbeaten)
      Ash: zone M2, rail 1, size 40
      Dune: zone R1, rail 0.5, size 49

    Layer 2
      Birch: zone C3, rail 2, size 39
        loses to Ash on zone (C3 vs M2), rail (2 vs 1), size (39 vs 40)

    Layer 3
      Cedar: zone AG, rail 3, size 20
        loses to Birch on size (20 vs 39), rail (3 vs 2)

    """
  birch = """
    Preference: (zone then size) and rail and size

    Layer 2
      Birch: zone C3, rail 2, size 39
        loses to Ash on zone (C3 vs M2), rail (2 vs 1), size (39 vs 40)
        trades with Dune: better on zone (C3 vs R1); worse on rail (2 vs 0.5), size (39 vs 49)

    Unbeaten if just one cell is set to
      zone: nothing will do
      rail: below 1
      acres: at least 50

    """
  with_tool(() => {
    expect run_on(wishes, sites) == CommandResult { stdout: layers }
    expect run_for("Birch", wishes, sites) == CommandResult { stdout: birch }
  })
}

test "each ineligible site is shown all that it misses" with scenarios {
  wishes = """
    require acres between 10 and 50
    require slope below 5
    require flood is not AE, VE
    wish price: lowest price
    prefer price
    """
  expected = """
    Preference: price

    No site is eligible.

    Not eligible
      Ash misses acres between 10 and 50 (has 50.5); flood is not AE, VE (has ae)
      Birch misses slope below 5 (has 5); flood is not AE, VE (has blank)

    """
  with_tool(() => {
    expect run_on(wishes, "site,acres,slope,flood,price\nBirch,50,5,,TBD\nAsh,50.5,4.9,ae,\n")
      == CommandResult {
        stdout: expected,
        stderr: "unbeaten: warning: no site has `VE` as its flood\n",
      }
  })
}

test "having no eligible site is an answer" with scenarios {
  with_tool(() => {
    expect run_on(cheap, "site,price\n")
      == CommandResult { stdout: "Preference: cost\n\nNo site is eligible.\n" }
  })
}

test "a name can't forge a line of the report" with scenarios {
  with_tool(() => {
    expect run_on(cheap, "site,price\n\"A\nLayer 2\u{1b}\",1\n").stdout
      == "Preference: cost\n\nLayer 1 (unbeaten)\n  A\u{fffd}Layer 2\u{fffd}: cost 1\n"
  })
}
