// How `--site` treats marks such as `$` and `%`, in the site's own cells and in its offers.
import server/scenarios { CommandResult }
import ../main { offers_for, run_for, with_tool }

const large_and_cheap =
  "require acres at least 15 require zone is M1 wish price: lowest price blanks last prefer price"

test "--site shows cells as they're written, and offers figures without commas" with scenarios {
  wishes = "require slope at most 5 wish price: lowest price prefer price"
  sites = "site,price,slope\nAsh,\"$1,400,000\",4.5%\nBirch,\"$1,250,000\",2%\n"
  expected = """
    Preference: price

    Layer 2
      Ash: price $1,400,000
        loses to Birch on price ($1,400,000 vs $1,250,000)

    Unbeaten if just one cell is set to
      price: at most $1250000
      slope: nothing will do

    """
  with_tool(() => {
    expect run_for("Ash", wishes, sites) == CommandResult { stdout: expected }
  })
}

test "each figure in an offer has its mark, placed as in a cell, and no commas" with scenarios {
  wishes = """
    require price at most 2000000
    wish price: lowest price
    wish slope: lowest slope
    wish cleanup: lowest cleanup
    wish size: acres around 40
    prefer price and slope and cleanup and size
    """
  sites = """
    site,price,slope,cleanup,acres
    Ash,"$1,250,000",4.5%,-£500,42
    Birch,"$1,400,000",6%,£0,45
    """
  expected = """
    Preference: price and slope and cleanup and size

    Layer 2
      Birch: price $1,400,000, slope 6%, cleanup £0, size 45
        loses to Ash on price ($1,400,000 vs $1,250,000), slope (6% vs 4.5%), cleanup (£0 vs -£500), size (45 vs 42)

    Unbeaten if just one cell is set to
      price: below $1250000
      slope: below 4.5%
      cleanup: below -£500
      acres: above 38 and below 42

    """
  with_tool(() => {
    expect run_for("Birch", wishes, sites) == CommandResult { stdout: expected }
  })
}

test "a column that's only required has its mark too, and so does `any figure`" with scenarios {
  wishes = """
    require rent at most 5000
    wish slope: slope around 2
    wish price: lowest price
    wish fee: lowest fee blanks last
    prefer slope then price then fee
    """
  sites = """
    site,slope,price,rent,fee
    Ash,2%,"$900,000",€800,£40
    Birch,2.0%,"$950,000","€1,200",
    Cedar,7%,"$100,000",€900,
    """
  expected = """
    Preference: slope then price then fee

    Layer 1 (unbeaten)
      Ash: slope 2%, price $900,000, fee £40

    Unbeaten if just one cell is set to
      slope: exactly 2%
      price: at most $950000
      rent: at most €5000
      fee: any figure in £

    """
  with_tool(() => {
    expect run_for("Ash", wishes, sites) == CommandResult { stdout: expected }
  })
}

test "a blank is offered figures with the other sites' mark" with scenarios {
  wishes = """
    require price at least 1
    wish price: lowest price
    wish size: highest acres
    prefer price and size
    """
  expected = """
    Preference: price and size

    Not eligible
      Birch misses price at least 1 (has blank)
        can't be judged on price (has blank)

    Unbeaten if just one cell is set to
      acres: nothing will do
      price: at least $1 and below $1000000

    """
  with_tool(() => {
    expect run_for("Birch", wishes, "site,acres,price\nAsh,20,\"$1,000,000\"\nBirch,15,\n")
      == CommandResult { stdout: expected }
  })
}

test "an offer doesn't take its mark from a cell that isn't checked" with scenarios {
  (own, offer) = each(("5%", "any figure in %"), ("5", "any figure"), ("", "any figure"))
  with_tool(() => {
    sites = "site,acres,zone,price\nAsh,7,M1,€1\nBirch,20,M1,{own}\n"
    expect offers_for("Birch", large_and_cheap, sites)[2] == "price: {offer}"
  })
}

test "--site doesn't compare an ineligible site's euros with dollars" with scenarios {
  sites = "site,acres,zone,price\nCedar,6,M1,\"€900,000\"\nAsh,20,M1,\"$1,000,000\"\n"
  expected = """
    Preference: price

    Not eligible
      Cedar misses acres at least 15 (has 6)
        can't be judged on price (has €900,000)

    Unbeaten if just one cell is set to
      acres: nothing will do
      zone: nothing will do
      price: nothing will do

    """
  with_tool(() => {
    expect run_for("Cedar", large_and_cheap, sites) == CommandResult { stdout: expected }

    // Nor is a value offered that would bring the euros in.
    expect offers_for("Cedar", large_and_cheap, sites.replace("6,M1", "16,R1"))[1]
      == "zone: nothing will do"
  })
}

test "an ineligible site's euros can't be judged in a row below the dollars" with scenarios {
  wishes = "require acres at least 15\nwish price: lowest price\nprefer price\n"
  sites = "site,acres,price\nAsh,20,\"$1,000,000\"\nCedar,6,\"€900,000\"\n"
  expected = """
    Preference: price

    Not eligible
      Cedar misses acres at least 15 (has 6)
        can't be judged on price (has €900,000)

    Unbeaten if just one cell is set to
      acres: nothing will do
      price: nothing will do

    """
  with_tool(() => {
    expect run_for("Cedar", wishes, sites) == CommandResult { stdout: expected }
  })
}

test "a site's mark is held only against the others that are checked" with scenarios {
  sites = "site,acres,zone,price\nAsh,7,M1,$1\nBirch,20,M1,\nCedar,6,M1,€9\n"
  with_tool(() => {
    expect offers_for("Cedar", large_and_cheap, sites)[0] == "acres: at least 15"

    // A requirement checks Ash's price, but then it checks Cedar's too.
    expect run_for("Cedar", "require price above 0 {large_and_cheap}", sites).exit_code == 1
  })
}
