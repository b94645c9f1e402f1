// How `--site` finds a site, and what it shows: its layer, its rivals or its misses, and offers.
import server/scenarios { CommandResult, run_command }
import ../main { dry_and_cheap, run_for, with_tool }

test "--site matches a name whatever its case, and shows the report's line for it" with scenarios {
  with_tool(() => {
    expect run_command("wishes sites --site ' kiln LANE'").stdout.starts_with(
      "Preference: zoning then (highway and size) then price\n\nLayer 4\n"
        + "  Kiln Lane: zoning M1, highway 0.5, size 38, price blank\n"
    )
  })
}

test "an unknown site exits with 2, after any mistakes and warnings" with scenarios {
  with_tool(() => {
    expect run_command("wishes sites --site 'Mill Rd'")
      == CommandResult { exit_code: 2, stderr: "unbeaten: no site is named `Mill Rd`\n" }
    expect run_command("wishes sites --site ''")
      == CommandResult { exit_code: 2, stderr: "unbeaten: no site is named ``\n" }
    expect run_for("B", dry_and_cheap, "site,flood_zone,price\n,X,2\n") == CommandResult {
      exit_code: 1,
      stderr: "unbeaten: standard input:2: this site has no name\n",
    }

    expect run_for("B", dry_and_cheap, "site,flood_zone,price\nA,X,2\n") == CommandResult {
      exit_code: 2,
      stderr: "unbeaten: warning: no site has `AE` as its flood_zone\n"
        + "unbeaten: no site is named `B`\n",
    }
  })
}

test "a loser is shown its rivals, and what would do" with scenarios {
  expected = """
    Preference: zoning then (highway and size) then price

    Layer 3
      Mill Road: zoning M2, highway 2.1, size 55, price 1400000
        loses to Depot Flats on highway (2.1 vs 0.8), size (55 vs 48)
        trades with Quarry East: better on highway (2.1 vs 3.5); worse on size (55 vs 40)

    Unbeaten if just one cell is set to
      zoning: nothing will do
      highway_miles: below 0.8
      acres: above 32 and below 48
      price: nothing will do
      flood_zone: nothing will do

    """
  with_tool(() => {
    expect run_command("wishes sites --site 'Mill Road'") == CommandResult { stdout: expected }
  })
}

test "an unbeaten site is shown the room that's left" with scenarios {
  expected = """
    Preference: zoning then (highway and size) then price

    Layer 1 (unbeaten)
      Depot Flats: zoning M2, highway 0.8, size 48, price 2100000
        trades with Quarry East: better on highway (0.8 vs 3.5); worse on size (48 vs 40)

    Unbeaten if just one cell is set to
      zoning: M2
      highway_miles: at most 0.8
      acres: at least 32 and at most 48
      price: at most 2350000
      flood_zone: any unlisted value

    """
  with_tool(() => {
    expect run_command("wishes sites --site ' depot FLATS'") == CommandResult { stdout: expected }
  })
}

test "only the cell that it misses on can help an ineligible site" with scenarios {
  expected = """
    Preference: zoning then (highway and size) then price

    Not eligible
      River Bend misses flood_zone is not AE (has AE)

    Unbeaten if just one cell is set to
      zoning: nothing will do
      highway_miles: nothing will do
      acres: nothing will do
      price: nothing will do
      flood_zone: any unlisted value

    """
  with_tool(() => {
    expect run_command("wishes sites --site 'River Bend'") == CommandResult { stdout: expected }
  })
}

test "the wishes that can't judge an ineligible site are listed as they're declared"
    with scenarios {
  wishes = """
    require flood is not AE
    wish size: highest acres
    wish rail: lowest rail blanks last
    wish zone: zone is M2 over M1
    wish price: lowest price
    prefer price and zone and rail and size
    """
  with_tool(() => {
    result = run_for("A", wishes, "site,price,zone,rail,acres,flood\nA,,R1,,TBD,AE\n")
    expect result.stdout.lines()[2..5] == [
      "Not eligible",
      "  A misses flood is not AE (has AE)",
      "    can't be judged on size (has TBD), zone (has R1), price (has blank)",
    ]
  })
}
