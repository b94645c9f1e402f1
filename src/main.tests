// These tests run the real main on a simulated machine.
import server/scenarios { CommandResult, run_command, start_command, write_file }

const example_wishes: [u8] = embed "../example/warehouse.wishes"
const example_sites: [u8] = embed "../example/sites.csv"

const cheap = "wish cost: lowest price prefer cost"
pub const dry_and_cheap = "require flood_zone is not AE\nwish price: lowest price\nprefer price\n"

// The files `wishes` and `sites` start as the example's.
pub fn with_tool(scene: fn()) {
  scenarios.run(main, autostart: false, () => {
    write_file("wishes", example_wishes)
    write_file("sites", example_sites)
    scene()
  })
}

// Saves the wishes, and gives the sites on standard input.
pub fn run_on(wishes: Str, sites: Str) -> CommandResult {
  write_file("wishes", wishes)
  run_command("wishes -", input: sites)
}

// Does the same with `--site`.
pub fn run_for(site: Str, wishes: Str, sites: Str) -> CommandResult {
  write_file("wishes", wishes)
  run_command("wishes - --site '{site}'", input: sites)
}

// The lines below "Unbeaten if just one cell is set to", without their indent.
pub fn offers_for(site: Str, wishes: Str, sites: Str) -> List<Text> {
  result = run_for(site, wishes, sites)
  (_, some(rest)) = result.stdout.cut_text("\nUnbeaten if just one cell is set to\n")
    else panic("no offers were printed: {result.stderr}")
  rest.lines().map(line => Text(line.trim_start()))
}

test "the example" with scenarios {
  expected = """
    Preference: zoning then (highway and size) then price

    Layer 1 (unbeaten)
      Depot Flats: zoning M2, highway 0.8, size 48, price 2100000
      Quarry East: zoning M2, highway 3.5, size 40, price 1250000

    Layer 2
      Airport South: zoning M2, highway 0.8, size 32, price 2350000
        loses to Depot Flats on price (2350000 vs 2100000)

    Layer 3
      Mill Road: zoning M2, highway 2.1, size 55, price 1400000
        loses to Airport South on highway (2.1 vs 0.8), size (55 vs 32)
        is better at a lower priority: price (1400000 vs 2350000)

    Layer 4
      Kiln Lane: zoning M1, highway 0.5, size 38, price blank
        loses to Mill Road on zoning (M1 vs M2)
        is better at a lower priority: highway (0.5 vs 2.1), size (38 vs 55)

    Layer 5
      Orchard Gate: zoning C3, highway 0.2, size 40, price 950000
        loses to Kiln Lane on zoning (C3 vs M1)
        is better at a lower priority: highway (0.2 vs 0.5), size (40 vs 38), price (950000 vs blank)

    Not eligible
      Corner Lot misses acres at least 15 (has 6)
      River Bend misses flood_zone is not AE (has AE)

    """
  with_tool(() => {
    expect run_command("wishes sites") == CommandResult { stdout: expected }
  })
}

test "having no eligible site is an answer" with scenarios {
  with_tool(() => {
    expect run_on(cheap, "site,price\n")
      == CommandResult { stdout: "Preference: cost\n\nNo site is eligible.\n" }
  })
}

test "a warning goes to standard error" with scenarios {
  with_tool(() => {
    write_file("typo", "require flood_zone is not EA wish cost: lowest acres prefer cost")
    result = run_command("typo sites")
    expect result.exit_code == 0 and result.stdout.contains("River Bend: cost 41")
    expect result.stderr == "unbeaten: warning: no site has `EA` as its flood_zone\n"
  })
}

test "a name can't forge a line of the report" with scenarios {
  with_tool(() => {
    expect run_on(cheap, "site,price\n\"A\nLayer 2\u{1b}\",1\n").stdout
      == "Preference: cost\n\nLayer 1 (unbeaten)\n  A\u{fffd}Layer 2\u{fffd}: cost 1\n"
  })
}

test "a mistake in a file exits with 1, and prints no ranking" with scenarios {
  with_tool(() => {
    write_file("bad", "wish cost: lowest price\nprefer costs\n")
    expect run_command("bad sites") == CommandResult {
      exit_code: 1,
      stderr: "unbeaten: bad:2:8: no wish above this line is named `costs`\n",
    }

    expect run_on(cheap, "site,price\nA,1\nA,2\n,3\n") == CommandResult {
      exit_code: 1,
      stderr: "unbeaten: standard input:3: `A` is already on line 2\n"
        + "unbeaten: standard input:4: this site has no name\n",
    }

    write_file("latin", [u8(0xe9)])
    expect run_command("wishes latin")
      == CommandResult { exit_code: 1, stderr: "unbeaten: latin: save this file as UTF-8 text\n" }
  })
}

test "a wrong command line or a missing file exits with 2" with scenarios {
  with_tool(() => {
    expect run_command("wishes x")
      == CommandResult { exit_code: 2, stderr: "unbeaten: \"x\": no such file or folder\n" }
    expect run_command("wishes").exit_code == 2
    expect run_command("--help").stdout.contains("prefer zoning then")
  })
}

test "a reader that goes away ends the tool with 141" with scenarios {
  with_tool(() => {
    process = start_command("wishes sites")
    process.close_output()
    expect process.wait_for_exit(1m) == 141
  })
}

const no_figures =
  "wish flood: flood_zone is not AE\nwish zoning: zoning is not R1\nprefer flood and zoning\n"

test "a second header is refused" with scenarios {
  sites = each(
    "site,flood_zone,zoning\nMarsh,AE,M1\nsite,flood_zone,zoning\nOrchard,X,R1\n",
    "\u{feff}site,flood_zone,zoning\r\nMarsh,AE,M1\r\n\u{feff}Site, Zoning ,FLOOD_ZONE\r\nOrchard,R1,X\r\n",
  )
  with_tool(() => {
    expect run_on(no_figures, sites) == CommandResult {
      exit_code: 1,
      stderr: "unbeaten: standard input:3: this row repeats the header\n",
    }
  })
}

test "a site that's merely called Site is ranked" with scenarios {
  with_tool(() => {
    expect run_on(no_figures, "site,flood_zone,zoning\nMarsh,AE,M1\nSite,X,R1\n") == CommandResult {
      stdout: "Preference: flood and zoning\n\nLayer 1 (unbeaten)\n"
        + "  Marsh: flood AE, zoning M1\n  Site: flood X, zoning R1\n",
    }
  })
}

test "a parcel in two zones is warned of, and ranked all the same" with scenarios {
  expected = """
    Preference: price

    Layer 1 (unbeaten)
      Creek Bend: price 900

    Layer 2
      Hilltop: price 1200
        loses to Creek Bend on price (1200 vs 900)

    Not eligible
      Marsh misses flood_zone is not AE (has AE)

    """
  with_tool(() => {
    sites = "site,flood_zone,price\nCreek Bend,AE/X,900\nHilltop,X,1200\nMarsh,AE,700\n"
    expect run_on(dry_and_cheap, sites) == CommandResult {
      stdout: expected,
      stderr: "unbeaten: warning: flood_zone `AE/X` resembles `AE`, but doesn't match it\n",
    }
  })
}

test "a zero-width space after a value is warned of" with scenarios {
  with_tool(() => {
    sites = "site,flood_zone,price\nCreek Bend,ae\u{200b},900\nMarsh,AE,700\n"
    expect run_on(dry_and_cheap, sites) == CommandResult {
      stdout: "Preference: price\n\nLayer 1 (unbeaten)\n  Creek Bend: price 900\n\n"
        + "Not eligible\n  Marsh misses flood_zone is not AE (has AE)\n",
      stderr: "unbeaten: warning: flood_zone `ae\u{200b}` resembles `AE`, but doesn't match it\n",
    }
  })
}

test "a second space inside a wish's value is warned of" with scenarios {
  with_tool(() => {
    wishes = "wish soil: soil is not \"heavy clay\"\nprefer soil\n"
    sites = "site,soil\nKiln Lane,Heavy  Clay\nMill Road,heavy clay\n"
    expect run_on(wishes, sites) == CommandResult {
      stdout: "Preference: soil\n\nLayer 1 (unbeaten)\n  Kiln Lane: soil Heavy  Clay\n\n"
        + "Layer 2\n  Mill Road: soil heavy clay\n"
        + "    loses to Kiln Lane on soil (heavy clay vs Heavy  Clay)\n",
      stderr: "unbeaten: warning: soil `Heavy  Clay` resembles `heavy clay`, but doesn't match it\n",
    }
  })
}

test "a lookalike that falls among the others is warned of" with scenarios {
  with_tool(() => {
    wishes = "wish zoning: zoning is M2 over M1 over others\nprefer zoning\n"
    expect run_on(wishes, "site,zoning\nDepot,M2\nKiln,M1\nQuarry,M2-P\n") == CommandResult {
      stdout: "Preference: zoning\n\nLayer 1 (unbeaten)\n  Depot: zoning M2\n\n"
        + "Layer 2\n  Kiln: zoning M1\n    loses to Depot on zoning (M1 vs M2)\n\n"
        + "Layer 3\n  Quarry: zoning M2-P\n    loses to Kiln on zoning (M2-P vs M1)\n",
      stderr: "unbeaten: warning: zoning `M2-P` resembles `M2`, but doesn't match it\n",
    }
  })
}

test "a cell that's listed too, or has other words, gets no warning" with scenarios {
  with_tool(() => {
    wishes = "require flood_zone is not AE, \"AE/X\"\nwish price: lowest price\nprefer price\n"
    sites =
      "site,flood_zone,price\nCreek Bend,AE/X,900\nHilltop,AE2,1200\nMarsh,ae,700\nRidge,N/A,1200\n"
    expect run_on(wishes, sites) == CommandResult {
      stdout: "Preference: price\n\nLayer 1 (unbeaten)\n  Hilltop: price 1200\n  Ridge: price 1200\n\n"
        + "Not eligible\n  Creek Bend misses flood_zone is not AE, \"AE/X\" (has AE/X)\n"
        + "  Marsh misses flood_zone is not AE, \"AE/X\" (has ae)\n",
    }
  })
}

test "a file that's refused gets no warnings" with scenarios {
  with_tool(() => {
    expect run_on(dry_and_cheap, "site,flood_zone,price\nA,AE/X,1\n,X,2\n") == CommandResult {
      exit_code: 1,
      stderr: "unbeaten: standard input:3: this site has no name\n",
    }
  })
}

test "dollars and percentages are read as figures, and shown as they're written" with scenarios {
  wishes = """
    require price at most 2000000
    require slope at most 5
    wish price: lowest price
    wish slope: lowest slope
    prefer price and slope
    """
  sites = """
    site,price,slope
    Mill Road,"$1,400,000",4.5%
    Quarry East,"$1,250,000",2%
    Orchard Gate,"$950,000",5%
    Depot Flats,"$2,000,000.01",1%
    Kiln Lane,"$800,000",12%
    """
  expected = """
    Preference: price and slope

    Layer 1 (unbeaten)
      Orchard Gate: price $950,000, slope 5%
      Quarry East: price $1,250,000, slope 2%

    Layer 2
      Mill Road: price $1,400,000, slope 4.5%
        loses to Quarry East on price ($1,400,000 vs $1,250,000), slope (4.5% vs 2%)

    Not eligible
      Depot Flats misses price at most 2000000 (has $2,000,000.01)
      Kiln Lane misses slope at most 5 (has 12%)

    """
  with_tool(() => {
    expect run_on(wishes, sites) == CommandResult { stdout: expected }
  })
}

test "commas may come and go within a column" with scenarios {
  wishes = """
    wish sewer: lowest sewer_feet
    prefer sewer
    """
  sites = """
    site,sewer_feet
    Ash,"1,250"
    Birch,1250.0
    Cedar,999
    Dune,"12,345,678,901,234,567.5"
    """
  expected = """
    Preference: sewer

    Layer 1 (unbeaten)
      Cedar: sewer 999

    Layer 2
      Ash: sewer 1,250
        loses to Cedar on sewer (1,250 vs 999)
      Birch: sewer 1250.0
        loses to Cedar on sewer (1250.0 vs 999)

    Layer 3
      Dune: sewer 12,345,678,901,234,567.5
        loses to Ash on sewer (12,345,678,901,234,567.5 vs 1,250)

    """
  with_tool(() => {
    expect run_on(wishes, sites) == CommandResult { stdout: expected }
  })
}

test "each column has its own mark, which follows any sign" with scenarios {
  wishes = """
    wish cleanup: lowest cleanup
    wish rent: lowest rent in steps of 1000
    wish growth: highest growth
    prefer cleanup then rent then growth
    """
  sites = """
    site,cleanup,rent,growth
    Ash,£0,€900,3%
    Birch,"-£1,500","€2,100",-0.5%
    Cedar,-£1500,"€2,999.99",+1.25%
    """
  expected = """
    Preference: cleanup then rent then growth

    Layer 1 (unbeaten)
      Cedar: cleanup -£1500, rent €2,999.99, growth +1.25%

    Layer 2
      Birch: cleanup -£1,500, rent €2,100, growth -0.5%
        loses to Cedar on growth (-0.5% vs +1.25%)

    Layer 3
      Ash: cleanup £0, rent €900, growth 3%
        loses to Birch on cleanup (£0 vs -£1,500)
        is better at a lower priority: rent (€900 vs €2,100), growth (3% vs -0.5%)

    """
  with_tool(() => {
    expect run_on(wishes, sites) == CommandResult { stdout: expected }
  })
}

test "neither a blank nor an ineligible site's wish needs the column's mark" with scenarios {
  wishes = """
    require acres at least 15
    wish price: lowest price blanks last
    prefer price
    """
  sites = """
    site,acres,price
    Ash,20,"$1,000,000"
    Birch,30,
    Cedar,6,"€900,000"
    Dune,8,TBD
    """
  expected = """
    Preference: price

    Layer 1 (unbeaten)
      Ash: price $1,000,000

    Layer 2
      Birch: price blank
        loses to Ash on price (blank vs $1,000,000)

    Not eligible
      Cedar misses acres at least 15 (has 6)
      Dune misses acres at least 15 (has 8)

    """
  with_tool(() => {
    expect run_on(wishes, sites) == CommandResult { stdout: expected }
  })
}

test "a comma that isn't between thousands is a mistake" with scenarios {
  cell = each("1,25", "0,750")
  wishes = "wish highway: lowest highway_miles\nprefer highway\n"
  with_tool(() => {
    expect run_on(wishes, "site,highway_miles\nAsh,2\nBirch,\"{cell}\"\n") == CommandResult {
      exit_code: 1,
      stderr: "unbeaten: standard input:3: Birch: highway_miles is `{cell}`, "
        + "which isn't a plain number, such as 1250000 or -0.75\n",
    }
  })
}

test "euros among dollars, or a fraction among percentages, is a mistake" with scenarios {
  (wishes, sites, mistake) = each(
    (
      "require acres at least 15\nwish price: lowest price blanks last\nprefer price\n",
      "site,acres,price\nAsh,20,\"$1,000,000\"\nCedar,60,\"€900,000\"\n",
      "price is `€900,000` here, but `$1,000,000` on line 2",
    ),
    (
      "require slope at most 10\nwish size: highest acres\nprefer size\n",
      "site,acres,slope\nAsh,20,12%\nBirch,30,0.08\n",
      "slope is `0.08` here, but `12%` on line 2",
    ),
  )
  with_tool(() => {
    expect run_on(wishes, sites) == CommandResult {
      exit_code: 1,
      stderr: "unbeaten: standard input:3: {mistake}. Give all its figures the same mark, or none\n",
    }
  })
}

test "a number after `#` is refused, and not dropped as a comment" with scenarios {
  (wishes, place) = each(
    ("wish area: lowest Bldg #2\nprefer area\n", "1:24"),
    ("wish area: lowest Bldg\nrequire site is not Lot #4\nprefer area\n", "2:25"),
    ("require site is not 3,#4,\n5\nwish area: lowest Bldg\nprefer area\n", "1:23"),
  )
  with_tool(() => {
    expect run_on(wishes, "site,Bldg,Bldg #2\nAsh,1,9\nBirch,2,3\n") == CommandResult {
      exit_code: 1,
      stderr: "unbeaten: wishes:{place}: this `#` has a digit after it. "
        + "Put the name in quotes, or a space after the `#` if it begins a comment\n",
    }
  })
}

test "a `#` may have a digit after it in quotes, in a comment or in a word" with scenarios {
  wishes = """
    #Lots that are sold, such as #4
    require site is not "Lot #4", Lot#5  # 2 so far
    wish area: lowest "Bldg #2"
    prefer area
    """
  sites = each("", "\u{feff}\u{feff}")
    + "\"site\",Bldg,Bldg #2\nLot #1,1,9\nLot #2,2,3\nLot #4,3,1\nLot#5,4,2\n"
  expected = """
    Preference: area

    Layer 1 (unbeaten)
      Lot #2: area 3

    Layer 2
      Lot #1: area 9
        loses to Lot #2 on area (9 vs 3)

    Not eligible
      Lot #4 misses site is not "Lot #4", Lot#5 (has Lot #4)
      Lot#5 misses site is not "Lot #4", Lot#5 (has Lot#5)

    """
  with_tool(() => {
    expect run_on(wishes, sites) == CommandResult { stdout: expected }
  })
}

test "a second header is refused after two byte order marks" with scenarios {
  sites = "\u{feff}\u{feff}site,flood\nA,AE\n\u{feff}\u{feff}site,flood\nB,AE\n"
  with_tool(() => {
    expect run_on("wish dry: flood is not AE\nprefer dry\n", sites) == CommandResult {
      exit_code: 1,
      stderr: "unbeaten: standard input:3: this row repeats the header\n",
    }
  })
}

test "a column's name in a second header isn't taken for a figure" with scenarios {
  (last, mix) = each(
    ("$400", ""),
    (
      "€400",
      "unbeaten: standard input:4: 2026 is `€400` here, but `$500` on line 2. "
        + "Give all its figures the same mark, or none\n",
    ),
  )
  with_tool(() => {
    sites = "site,2026\nA,$500\nsite,2026\nB,{last}\n"
    expect run_on("wish price: lowest 2026\nprefer price\n", sites) == CommandResult {
      exit_code: 1,
      stderr: "unbeaten: standard input:3: this row repeats the header\n{mix}",
    }
  })
}

test "words that differ by an accent or a vowel sign aren't lookalikes" with scenarios {
  sites = "site,area\nA,Ọyọ\u{301}\nB,Ọyọ\nC,कमी\nD,कम\nE,कमाल\n"
  expected = """
    Preference: area

    Layer 1 (unbeaten)
      A: area Ọyọ\u{301}
      C: area कमी
      E: area कमाल

    Layer 2
      B: area Ọyọ
        loses to A on area (Ọyọ vs Ọyọ\u{301})
      D: area कम
        loses to A on area (कम vs Ọyọ\u{301})

    """
  with_tool(() => {
    expect run_on("wish area: area is not Ọyọ, कम\nprefer area\n", sites)
      == CommandResult { stdout: expected }
  })
}
