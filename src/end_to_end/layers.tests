// The report: its layers, the reason for each loss, and the sites that aren't eligible.
import server/scenarios { CommandResult, run_command }
import ../main { cheap, run_on, with_tool }

test "the example" with scenarios {
  expected = """
    Preference: zoning then (highway and size) then price

    Layer 1 (unbeaten)
      Depot Flats: zoning M2, highway 0.8, size 48, price 2100000
      Quarry East: zoning M2, highway 3.5, size 40, price 1250000

    Layer 2
      Airport South: zoning M2, highway 0.8, size 32, price 2350000
        loses to Depot Flats on price (2350000 vs 2100000)

    Layer 3
      Mill Road: zoning M2, highway 2.1, size 55, price 1400000
        loses to Airport South on highway (2.1 vs 0.8), size (55 vs 32)
        is better at a lower priority: price (1400000 vs 2350000)

    Layer 4
      Kiln Lane: zoning M1, highway 0.5, size 38, price blank
        loses to Mill Road on zoning (M1 vs M2)
        is better at a lower priority: highway (0.5 vs 2.1), size (38 vs 55)

    Layer 5
      Orchard Gate: zoning C3, highway 0.2, size 40, price 950000
        loses to Kiln Lane on zoning (C3 vs M1)
        is better at a lower priority: highway (0.2 vs 0.5), size (40 vs 38), price (950000 vs blank)

    Not eligible
      Corner Lot misses acres at least 15 (has 6)
      River Bend misses flood_zone is not AE (has AE)

    """
  with_tool(() => {
    expect run_command("wishes sites") == CommandResult { stdout: expected }
  })
}

test "having no eligible site is an answer" with scenarios {
  with_tool(() => {
    expect run_on(cheap, "site,price\n")
      == CommandResult { stdout: "Preference: cost\n\nNo site is eligible.\n" }
  })
}

test "a name can't forge a line of the report" with scenarios {
  with_tool(() => {
    expect run_on(cheap, "site,price\n\"A\nLayer 2\u{1b}\",1\n").stdout
      == "Preference: cost\n\nLayer 1 (unbeaten)\n  A\u{fffd}Layer 2\u{fffd}: cost 1\n"
  })
}
