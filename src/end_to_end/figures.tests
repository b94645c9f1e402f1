// Figures in the sites file that have commas, or a mark such as `$` or `%`.
import server/scenarios { CommandResult }
import ../main { run_on, with_tool }

test "dollars and percentages are read as figures, and shown as they're written" with scenarios {
  wishes = """
    require price at most 2000000
    require slope at most 5
    wish price: lowest price
    wish slope: lowest slope
    prefer price and slope
    """
  sites = """
    site,price,slope
    Mill Road,"$1,400,000",4.5%
    Quarry East,"$1,250,000",2%
    Orchard Gate,"$950,000",5%
    Depot Flats,"$2,000,000.01",1%
    Kiln Lane,"$800,000",12%
    """
  expected = """
    Preference: price and slope

    Layer 1 (unbeaten)
      Orchard Gate: price $950,000, slope 5%
      Quarry East: price $1,250,000, slope 2%

    Layer 2
      Mill Road: price $1,400,000, slope 4.5%
        loses to Quarry East on price ($1,400,000 vs $1,250,000), slope (4.5% vs 2%)

    Not eligible
      Depot Flats misses price at most 2000000 (has $2,000,000.01)
      Kiln Lane misses slope at most 5 (has 12%)

    """
  with_tool(() => {
    expect run_on(wishes, sites) == CommandResult { stdout: expected }
  })
}

test "commas may come and go within a column" with scenarios {
  wishes = """
    wish sewer: lowest sewer_feet
    prefer sewer
    """
  sites = """
    site,sewer_feet
    Ash,"1,250"
    Birch,1250.0
    Cedar,999
    Dune,"12,345,678,901,234,567.5"
    """
  expected = """
    Preference: sewer

    Layer 1 (unbeaten)
      Cedar: sewer 999

    Layer 2
      Ash: sewer 1,250
        loses to Cedar on sewer (1,250 vs 999)
      Birch: sewer 1250.0
        loses to Cedar on sewer (1250.0 vs 999)

    Layer 3
      Dune: sewer 12,345,678,901,234,567.5
        loses to Ash on sewer (12,345,678,901,234,567.5 vs 1,250)

    """
  with_tool(() => {
    expect run_on(wishes, sites) == CommandResult { stdout: expected }
  })
}

test "a comma that isn't between thousands is a mistake" with scenarios {
  cell = each("1,25", "0,750")
  wishes = "wish highway: lowest highway_miles\nprefer highway\n"
  with_tool(() => {
    expect run_on(wishes, "site,highway_miles\nAsh,2\nBirch,\"{cell}\"\n") == CommandResult {
      exit_code: 1,
      stderr: "unbeaten: standard input:3: Birch: highway_miles is `{cell}`, "
        + "which isn't a plain number, such as 1250000 or -0.75\n",
    }
  })
}

test "each column has its own mark, which follows any sign" with scenarios {
  wishes = """
    wish cleanup: lowest cleanup
    wish rent: lowest rent in steps of 1000
    wish growth: highest growth
    prefer cleanup then rent then growth
    """
  sites = """
    site,cleanup,rent,growth
    Ash,£0,€900,3%
    Birch,"-£1,500","€2,100",-0.5%
    Cedar,-£1500,"€2,999.99",+1.25%
    """
  expected = """
    Preference: cleanup then rent then growth

    Layer 1 (unbeaten)
      Cedar: cleanup -£1500, rent €2,999.99, growth +1.25%

    Layer 2
      Birch: cleanup -£1,500, rent €2,100, growth -0.5%
        loses to Cedar on growth (-0.5% vs +1.25%)

    Layer 3
      Ash: cleanup £0, rent €900, growth 3%
        loses to Birch on cleanup (£0 vs -£1,500)
        is better at a lower priority: rent (€900 vs €2,100), growth (3% vs -0.5%)

    """
  with_tool(() => {
    expect run_on(wishes, sites) == CommandResult { stdout: expected }
  })
}

test "neither a blank nor an ineligible site's wish needs the column's mark" with scenarios {
  wishes = """
    require acres at least 15
    wish price: lowest price blanks last
    prefer price
    """
  sites = """
    site,acres,price
    Ash,20,"$1,000,000"
    Birch,30,
    Cedar,6,"€900,000"
    Dune,8,TBD
    """
  expected = """
    Preference: price

    Layer 1 (unbeaten)
      Ash: price $1,000,000

    Layer 2
      Birch: price blank
        loses to Ash on price (blank vs $1,000,000)

    Not eligible
      Cedar misses acres at least 15 (has 6)
      Dune misses acres at least 15 (has 8)

    """
  with_tool(() => {
    expect run_on(wishes, sites) == CommandResult { stdout: expected }
  })
}

test "euros among dollars, or a fraction among percentages, is a mistake" with scenarios {
  (wishes, sites, mistake) = each(
    (
      "require acres at least 15\nwish price: lowest price blanks last\nprefer price\n",
      "site,acres,price\nAsh,20,\"$1,000,000\"\nCedar,60,\"€900,000\"\n",
      "price is `€900,000` here, but `$1,000,000` on line 2",
    ),
    (
      "require slope at most 10\nwish size: highest acres\nprefer size\n",
      "site,acres,slope\nAsh,20,12%\nBirch,30,0.08\n",
      "slope is `0.08` here, but `12%` on line 2",
    ),
  )
  with_tool(() => {
    expect run_on(wishes, sites) == CommandResult {
      exit_code: 1,
      stderr: "unbeaten: standard input:3: {mistake}. Give all its figures the same mark, or none\n",
    }
  })
}
