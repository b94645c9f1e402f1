// These tests run the real main on a simulated machine.
import server/scenarios { CommandResult, run_command, start_command, write_file }

const example_wishes: [u8] = embed "../example/warehouse.wishes"
const example_sites: [u8] = embed "../example/sites.csv"

const cheap = "wish cost: lowest price prefer cost"

// The files `wishes` and `sites` start as the example's.
pub fn with_tool(scene: fn()) {
  scenarios.run(main, autostart: false, () => {
    write_file("wishes", example_wishes)
    write_file("sites", example_sites)
    scene()
  })
}

// Saves the wishes, and gives the sites on standard input.
pub fn run_on(wishes: Str, sites: Str) -> CommandResult {
  write_file("wishes", wishes)
  run_command("wishes -", input: sites)
}

// Does the same with `--site`.
pub fn run_for(site: Str, wishes: Str, sites: Str) -> CommandResult {
  write_file("wishes", wishes)
  run_command("wishes - --site '{site}'", input: sites)
}

// The lines below "Unbeaten if just one cell is set to", without their indent.
pub fn offers_for(site: Str, wishes: Str, sites: Str) -> List<Text> {
  result = run_for(site, wishes, sites)
  (_, some(rest)) = result.stdout.cut_text("\nUnbeaten if just one cell is set to\n")
    else panic("no offers were printed: {result.stderr}")
  rest.lines().map(line => Text(line.trim_start()))
}

test "the example" with scenarios {
  expected = """
    Preference: zoning then (highway and size) then price

    Layer 1 (unbeaten)
      Depot Flats: zoning M2, highway 0.8, size 48, price 2100000
      Quarry East: zoning M2, highway 3.5, size 40, price 1250000

    Layer 2
      Airport South: zoning M2, highway 0.8, size 32, price 2350000
        loses to Depot Flats on price (2350000 vs 2100000)

    Layer 3
      Mill Road: zoning M2, highway 2.1, size 55, price 1400000
        loses to Airport South on highway (2.1 vs 0.8), size (55 vs 32)
        is better at a lower priority: price (1400000 vs 2350000)

    Layer 4
      Kiln Lane: zoning M1, highway 0.5, size 38, price blank
        loses to Mill Road on zoning (M1 vs M2)
        is better at a lower priority: highway (0.5 vs 2.1), size (38 vs 55)

    Layer 5
      Orchard Gate: zoning C3, highway 0.2, size 40, price 950000
        loses to Kiln Lane on zoning (C3 vs M1)
        is better at a lower priority: highway (0.2 vs 0.5), size (40 vs 38), price (950000 vs blank)

    Not eligible
      Corner Lot misses acres at least 15 (has 6)
      River Bend misses flood_zone is not AE (has AE)

    """
  with_tool(() => {
    expect run_command("wishes sites") == CommandResult { stdout: expected }
  })
}

test "having no eligible site is an answer" with scenarios {
  with_tool(() => {
    expect run_on(cheap, "site,price\n")
      == CommandResult { stdout: "Preference: cost\n\nNo site is eligible.\n" }
  })
}

test "a warning goes to standard error" with scenarios {
  with_tool(() => {
    write_file("typo", "require flood_zone is not EA wish cost: lowest acres prefer cost")
    result = run_command("typo sites")
    expect result.exit_code == 0 and result.stdout.contains("River Bend: cost 41")
    expect result.stderr == "unbeaten: warning: no site has `EA` as its flood_zone\n"
  })
}

test "a name can't forge a line of the report" with scenarios {
  with_tool(() => {
    expect run_on(cheap, "site,price\n\"A\nLayer 2\u{1b}\",1\n").stdout
      == "Preference: cost\n\nLayer 1 (unbeaten)\n  A\u{fffd}Layer 2\u{fffd}: cost 1\n"
  })
}

test "a mistake in a file exits with 1, and prints no ranking" with scenarios {
  with_tool(() => {
    write_file("bad", "wish cost: lowest price\nprefer costs\n")
    expect run_command("bad sites") == CommandResult {
      exit_code: 1,
      stderr: "unbeaten: bad:2:8: no wish above this line is named `costs`\n",
    }

    expect run_on(cheap, "site,price\nA,1\nA,2\n,3\n") == CommandResult {
      exit_code: 1,
      stderr: "unbeaten: standard input:3: `A` is already on line 2\n"
        + "unbeaten: standard input:4: this site has no name\n",
    }

    write_file("latin", [u8(0xe9)])
    expect run_command("wishes latin")
      == CommandResult { exit_code: 1, stderr: "unbeaten: latin: save this file as UTF-8 text\n" }
  })
}

test "a wrong command line or a missing file exits with 2" with scenarios {
  with_tool(() => {
    expect run_command("wishes x")
      == CommandResult { exit_code: 2, stderr: "unbeaten: \"x\": no such file or folder\n" }
    expect run_command("wishes").exit_code == 2
    expect run_command("--help").stdout.contains("prefer zoning then")
  })
}

test "a reader that goes away ends the tool with 141" with scenarios {
  with_tool(() => {
    process = start_command("wishes sites")
    process.close_output()
    expect process.wait_for_exit(1m) == 141
  })
}

const no_figures =
  "wish flood: flood_zone is not AE\nwish zoning: zoning is not R1\nprefer flood and zoning\n"

test "a second header is refused" with scenarios {
  sites = each(
    "site,flood_zone,zoning\nMarsh,AE,M1\nsite,flood_zone,zoning\nOrchard,X,R1\n",
    "\u{feff}site,flood_zone,zoning\r\nMarsh,AE,M1\r\n\u{feff}Site, Zoning ,FLOOD_ZONE\r\nOrchard,R1,X\r\n",
  )
  with_tool(() => {
    expect run_on(no_figures, sites) == CommandResult {
      exit_code: 1,
      stderr: "unbeaten: standard input:3: this row repeats the header\n",
    }
  })
}

test "a site that's merely called Site is ranked" with scenarios {
  with_tool(() => {
    expect run_on(no_figures, "site,flood_zone,zoning\nMarsh,AE,M1\nSite,X,R1\n") == CommandResult {
      stdout: "Preference: flood and zoning\n\nLayer 1 (unbeaten)\n"
        + "  Marsh: flood AE, zoning M1\n  Site: flood X, zoning R1\n",
    }
  })
}

const dry_and_cheap = "require flood_zone is not AE\nwish price: lowest price\nprefer price\n"

test "a parcel in two zones is warned of, and ranked all the same" with scenarios {
  expected = """
    Preference: price

    Layer 1 (unbeaten)
      Creek Bend: price 900

    Layer 2
      Hilltop: price 1200
        loses to Creek Bend on price (1200 vs 900)

    Not eligible
      Marsh misses flood_zone is not AE (has AE)

    """
  with_tool(() => {
    sites = "site,flood_zone,price\nCreek Bend,AE/X,900\nHilltop,X,1200\nMarsh,AE,700\n"
    expect run_on(dry_and_cheap, sites) == CommandResult {
      stdout: expected,
      stderr: "unbeaten: warning: flood_zone `AE/X` resembles `AE`, but doesn't match it\n",
    }
  })
}

test "a zero-width space after a value is warned of" with scenarios {
  with_tool(() => {
    sites = "site,flood_zone,price\nCreek Bend,ae\u{200b},900\nMarsh,AE,700\n"
    expect run_on(dry_and_cheap, sites) == CommandResult {
      stdout: "Preference: price\n\nLayer 1 (unbeaten)\n  Creek Bend: price 900\n\n"
        + "Not eligible\n  Marsh misses flood_zone is not AE (has AE)\n",
      stderr: "unbeaten: warning: flood_zone `ae\u{200b}` resembles `AE`, but doesn't match it\n",
    }
  })
}

test "a second space inside a wish's value is warned of" with scenarios {
  with_tool(() => {
    wishes = "wish soil: soil is not \"heavy clay\"\nprefer soil\n"
    sites = "site,soil\nKiln Lane,Heavy  Clay\nMill Road,heavy clay\n"
    expect run_on(wishes, sites) == CommandResult {
      stdout: "Preference: soil\n\nLayer 1 (unbeaten)\n  Kiln Lane: soil Heavy  Clay\n\n"
        + "Layer 2\n  Mill Road: soil heavy clay\n"
        + "    loses to Kiln Lane on soil (heavy clay vs Heavy  Clay)\n",
      stderr: "unbeaten: warning: soil `Heavy  Clay` resembles `heavy clay`, but doesn't match it\n",
    }
  })
}

test "a lookalike that falls among the others is warned of" with scenarios {
  with_tool(() => {
    wishes = "wish zoning: zoning is M2 over M1 over others\nprefer zoning\n"
    expect run_on(wishes, "site,zoning\nDepot,M2\nKiln,M1\nQuarry,M2-P\n") == CommandResult {
      stdout: "Preference: zoning\n\nLayer 1 (unbeaten)\n  Depot: zoning M2\n\n"
        + "Layer 2\n  Kiln: zoning M1\n    loses to Depot on zoning (M1 vs M2)\n\n"
        + "Layer 3\n  Quarry: zoning M2-P\n    loses to Kiln on zoning (M2-P vs M1)\n",
      stderr: "unbeaten: warning: zoning `M2-P` resembles `M2`, but doesn't match it\n",
    }
  })
}

test "a cell that's listed too, or has other words, gets no warning" with scenarios {
  with_tool(() => {
    wishes = "require flood_zone is not AE, \"AE/X\"\nwish price: lowest price\nprefer price\n"
    sites =
      "site,flood_zone,price\nCreek Bend,AE/X,900\nHilltop,AE2,1200\nMarsh,ae,700\nRidge,N/A,1200\n"
    expect run_on(wishes, sites) == CommandResult {
      stdout: "Preference: price\n\nLayer 1 (unbeaten)\n  Hilltop: price 1200\n  Ridge: price 1200\n\n"
        + "Not eligible\n  Creek Bend misses flood_zone is not AE, \"AE/X\" (has AE/X)\n"
        + "  Marsh misses flood_zone is not AE, \"AE/X\" (has ae)\n",
    }
  })
}

test "a file that's refused gets no warnings" with scenarios {
  with_tool(() => {
    expect run_on(dry_and_cheap, "site,flood_zone,price\nA,AE/X,1\n,X,2\n") == CommandResult {
      exit_code: 1,
      stderr: "unbeaten: standard input:3: this site has no name\n",
    }
  })
}

test "--site matches a name whatever its case, and shows the report's line for it" with scenarios {
  with_tool(() => {
    expect run_command("wishes sites --site ' kiln LANE'").stdout.starts_with(
      "Preference: zoning then (highway and size) then price\n\nLayer 4\n"
        + "  Kiln Lane: zoning M1, highway 0.5, size 38, price blank\n"
    )
  })
}

test "an unknown site exits with 2, after any mistakes and warnings" with scenarios {
  with_tool(() => {
    expect run_command("wishes sites --site 'Mill Rd'")
      == CommandResult { exit_code: 2, stderr: "unbeaten: no site is named `Mill Rd`\n" }
    expect run_command("wishes sites --site ''")
      == CommandResult { exit_code: 2, stderr: "unbeaten: no site is named ``\n" }
    expect run_for("B", dry_and_cheap, "site,flood_zone,price\n,X,2\n") == CommandResult {
      exit_code: 1,
      stderr: "unbeaten: standard input:2: this site has no name\n",
    }

    expect run_for("B", dry_and_cheap, "site,flood_zone,price\nA,X,2\n") == CommandResult {
      exit_code: 2,
      stderr: "unbeaten: warning: no site has `AE` as its flood_zone\n"
        + "unbeaten: no site is named `B`\n",
    }
  })
}

test "the wishes that can't judge an ineligible site are listed as they're declared"
    with scenarios {
  wishes = """
    require flood is not AE
    wish size: highest acres
    wish rail: lowest rail blanks last
    wish zone: zone is M2 over M1
    wish price: lowest price
    prefer price and zone and rail and size
    """
  with_tool(() => {
    result = run_for("A", wishes, "site,price,zone,rail,acres,flood\nA,,R1,,TBD,AE\n")
    expect result.stdout.lines()[2..5] == [
      "Not eligible",
      "  A misses flood is not AE (has AE)",
      "    can't be judged on size (has TBD), zone (has R1), price (has blank)",
    ]
  })
}

test "values are offered once each, as first spelled, in byte order" with scenarios {
  wishes = """
    wish zone: zone is b1, MX, "heavy use", m2, others over R1
    require zone is not C3
    require zone is not R1, mx
    require ZONE is not R2
    wish tidy: zone is M2, B1, "Heavy Use" over others
    prefer zone then tidy
    """
  with_tool(() => {
    expect offers_for("A", wishes, "site,owner, Zone \nA,Town,R1\nB,Bank,X\n")
      == ["Zone: b1, or heavy use, or m2, or any unlisted value"]
  })
}

test "a value that would get the file refused isn't offered" with scenarios {
  with_tool(() => {
    // The wish has no place for C3, or for an unlisted value.
    wishes = "require zone is not R1 require zone is M1, M2, C3 wish z: zone is M2 over M1 prefer z"
    expect offers_for("A", wishes, "site,zone\nA,R1\n") == ["zone: M1, or M2"]

    // Once A is eligible, its blank soil is a mistake.
    expect offers_for(
      "A",
      "require zone is not R1 wish s: soil is loam prefer s",
      "site,zone,soil\nA,R1,\n",
    ) == ["zone: nothing will do", "soil: nothing will do"]

    // The row would repeat the header.
    expect offers_for("Site", "wish z: zone is Zone, M2 over M1 prefer z", "site,zone\nSite,M1\n")
      == ["zone: M1, or M2"]
  })
}

test "a site that's beaten now still limits the winner's room" with scenarios {
  with_tool(() => {
    wishes = "wish z: zone is M2 over M1 over R1, \"?\" over others prefer z"
    expect offers_for("A", wishes, "site,zone\nA,M2\nB,M1\n") == ["zone: M1, or M2"]
    expect offers_for("A", wishes, "site,zone\nA,M2\nB,R1\n") == ["zone: ?, or M1, or M2, or R1"]
  })
}

test "the column that names the sites isn't worked out" with scenarios {
  with_tool(() => {
    wishes = "identify sites by id wish old: lowest id wish z: zone is M2 prefer old and z"
    expect offers_for("7", wishes, "zone,id\nM1,7\nM2,3\n")
      == ["zone: nothing will do", "id: not worked out"]
  })
}

test "a loser is shown its rivals, and what would do" with scenarios {
  expected = """
    Preference: zoning then (highway and size) then price

    Layer 3
      Mill Road: zoning M2, highway 2.1, size 55, price 1400000
        loses to Depot Flats on highway (2.1 vs 0.8), size (55 vs 48)
        trades with Quarry East: better on highway (2.1 vs 3.5); worse on size (55 vs 40)

    Unbeaten if just one cell is set to
      zoning: nothing will do
      highway_miles: below 0.8
      acres: above 32 and below 48
      price: nothing will do
      flood_zone: nothing will do

    """
  with_tool(() => {
    expect run_command("wishes sites --site 'Mill Road'") == CommandResult { stdout: expected }
  })
}

test "an unbeaten site is shown the room that's left" with scenarios {
  expected = """
    Preference: zoning then (highway and size) then price

    Layer 1 (unbeaten)
      Depot Flats: zoning M2, highway 0.8, size 48, price 2100000
        trades with Quarry East: better on highway (0.8 vs 3.5); worse on size (48 vs 40)

    Unbeaten if just one cell is set to
      zoning: M2
      highway_miles: at most 0.8
      acres: at least 32 and at most 48
      price: at most 2350000
      flood_zone: any unlisted value

    """
  with_tool(() => {
    expect run_command("wishes sites --site ' depot FLATS'") == CommandResult { stdout: expected }
  })
}

test "only the cell that it misses on can help an ineligible site" with scenarios {
  expected = """
    Preference: zoning then (highway and size) then price

    Not eligible
      River Bend misses flood_zone is not AE (has AE)

    Unbeaten if just one cell is set to
      zoning: nothing will do
      highway_miles: nothing will do
      acres: nothing will do
      price: nothing will do
      flood_zone: any unlisted value

    """
  with_tool(() => {
    expect run_command("wishes sites --site 'River Bend'") == CommandResult { stdout: expected }
  })
}

test "what would do takes in steps and requirements" with scenarios {
  wishes = """
    require acres above 32.5
    wish size: acres around 40 in steps of 5
    wish power: highest mw in steps of 2.5
    wish zoning: zoning is MX, M2 over M1
    prefer size and power then zoning
    """
  sites = """
    site,mw,owner,acres,zoning
    Cedar,11,Town,47,M2
    Ash,12.4,Trust,34,MX
    Birch,10,Bank,33,M1
    Dell,5,Farm,41,M1
    """
  expected = """
    Preference: (size and power) then zoning

    Layer 1 (unbeaten)
      Cedar: size 47, power 11, zoning M2
        ties with Ash
        trades with Dell: better on power (11 vs 5); worse on size (47 vs 41)

    Unbeaten if just one cell is set to
      mw: at least 10
      acres: above 32.5 and below 50
      zoning: M2, or MX

    """
  with_tool(() => {
    expect run_for("Cedar", wishes, sites) == CommandResult { stdout: expected }
  })
}

test "two wishes on one column can give several ranges" with scenarios {
  wishes = """
    wish fit: acres around 40
    wish room: highest acres
    wish rail: lowest rail_miles
    wish price: lowest price blanks last
    prefer fit and room and (rail then price)
    """
  sites = """
    site,acres,rail_miles,price
    Elm,30,2,900000
    Fir,40,1.50,
    Gum,55,2,8e5
    Haw,70,3,500000
    """
  expected = """
    Preference: fit and room and (rail then price)

    Layer 2
      Elm: fit 30, room 30, rail 2, price 900000
        loses to Fir on fit (30 vs 40), room (30 vs 40), rail (2 vs 1.50)
        trades with Gum: better on fit (30 vs 55); worse on room (30 vs 55), price (900000 vs 8e5)
        trades with Haw: better on fit (30 vs 70), rail (2 vs 3); worse on room (30 vs 70)

    Unbeaten if just one cell is set to
      acres: above 40 and below 55, or above 55
      rail_miles: at most 1.5
      price: nothing will do

    """
  with_tool(() => {
    expect run_for("Elm", wishes, sites) == CommandResult { stdout: expected }
  })
}

test "a blank that misses a requirement can be filled in" with scenarios {
  wishes = """
    require price at most 2e6
    wish size: highest acres
    wish price: lowest price
    prefer size and price
    """
  sites = """
    site,acres,price
    Ivy,60,
    Jay,50,1200000
    Kit,80,2500000
    """
  expected = """
    Preference: size and price

    Not eligible
      Ivy misses price at most 2e6 (has blank)
        can't be judged on price (has blank)

    Unbeaten if just one cell is set to
      acres: nothing will do
      price: at most 2000000

    """
  with_tool(() => {
    expect run_for("Ivy", wishes, sites) == CommandResult { stdout: expected }
  })
}

test "a column that's read as figures and as values isn't worked out" with scenarios {
  wishes = """
    require site is not Oak
    require class is not 4
    wish size: acres around 40
    wish soil: lowest class
    wish price: lowest price
    prefer size then soil then price
    """
  sites = """
    site,acres,class,price
    Lark,40,1,700000
    Moss,40.0,2,600000
    Oak,40,1,100000
    Pike,40,4,200000
    """
  expected = """
    Preference: size then soil then price

    Layer 1 (unbeaten)
      Lark: size 40, soil 1, price 700000

    Unbeaten if just one cell is set to
      site: not worked out
      acres: exactly 40
      class: not worked out
      price: any figure

    """
  with_tool(() => {
    expect run_for("Lark", wishes, sites) == CommandResult { stdout: expected }
  })
}

test "a range holds only the figures that a cell may have" with scenarios {
  top = "99999999999999999.99999999999999999999"
  next = "1.00000000000000000001"
  low_x = "wish w: lowest x prefer w"
  with_tool(() => {
    sites = "site,x\nA,1\n"
    expect offers_for("A", "require x above 1 require x below {next} {low_x}", sites)
      == ["x: nothing will do"]
    expect offers_for("A", "require x above 1 require x at most {next} {low_x}", sites)
      == ["x: exactly {next}"]
    expect offers_for("A", "require x above {top} {low_x}", sites) == ["x: nothing will do"]
    expect offers_for("A", "require x below {next} {low_x}", sites) == ["x: below {next}"]
    expect offers_for(
      "A",
      "wish w: x around {top} in steps of {top} prefer w",
      "site,x\nA,1\nB,-{top}\n",
    ) == ["x: any figure"]
    expect offers_for("A", "wish w: x around 9e16 prefer w", "site,x\nA,1\nB,-9e16\n")
      == ["x: at least -90000000000000000"]
  })
}

test "dollars and percentages are read as figures, and shown as they're written" with scenarios {
  wishes = """
    require price at most 2000000
    require slope at most 5
    wish price: lowest price
    wish slope: lowest slope
    prefer price and slope
    """
  sites = """
    site,price,slope
    Mill Road,"$1,400,000",4.5%
    Quarry East,"$1,250,000",2%
    Orchard Gate,"$950,000",5%
    Depot Flats,"$2,000,000.01",1%
    Kiln Lane,"$800,000",12%
    """
  expected = """
    Preference: price and slope

    Layer 1 (unbeaten)
      Orchard Gate: price $950,000, slope 5%
      Quarry East: price $1,250,000, slope 2%

    Layer 2
      Mill Road: price $1,400,000, slope 4.5%
        loses to Quarry East on price ($1,400,000 vs $1,250,000), slope (4.5% vs 2%)

    Not eligible
      Depot Flats misses price at most 2000000 (has $2,000,000.01)
      Kiln Lane misses slope at most 5 (has 12%)

    """
  with_tool(() => {
    expect run_on(wishes, sites) == CommandResult { stdout: expected }
  })
}

test "commas may come and go within a column" with scenarios {
  wishes = """
    wish sewer: lowest sewer_feet
    prefer sewer
    """
  sites = """
    site,sewer_feet
    Ash,"1,250"
    Birch,1250.0
    Cedar,999
    Dune,"12,345,678,901,234,567.5"
    """
  expected = """
    Preference: sewer

    Layer 1 (unbeaten)
      Cedar: sewer 999

    Layer 2
      Ash: sewer 1,250
        loses to Cedar on sewer (1,250 vs 999)
      Birch: sewer 1250.0
        loses to Cedar on sewer (1250.0 vs 999)

    Layer 3
      Dune: sewer 12,345,678,901,234,567.5
        loses to Ash on sewer (12,345,678,901,234,567.5 vs 1,250)

    """
  with_tool(() => {
    expect run_on(wishes, sites) == CommandResult { stdout: expected }
  })
}

test "each column has its own mark, which follows any sign" with scenarios {
  wishes = """
    wish cleanup: lowest cleanup
    wish rent: lowest rent in steps of 1000
    wish growth: highest growth
    prefer cleanup then rent then growth
    """
  sites = """
    site,cleanup,rent,growth
    Ash,£0,€900,3%
    Birch,"-£1,500","€2,100",-0.5%
    Cedar,-£1500,"€2,999.99",+1.25%
    """
  expected = """
    Preference: cleanup then rent then growth

    Layer 1 (unbeaten)
      Cedar: cleanup -£1500, rent €2,999.99, growth +1.25%

    Layer 2
      Birch: cleanup -£1,500, rent €2,100, growth -0.5%
        loses to Cedar on growth (-0.5% vs +1.25%)

    Layer 3
      Ash: cleanup £0, rent €900, growth 3%
        loses to Birch on cleanup (£0 vs -£1,500)
        is better at a lower priority: rent (€900 vs €2,100), growth (3% vs -0.5%)

    """
  with_tool(() => {
    expect run_on(wishes, sites) == CommandResult { stdout: expected }
  })
}

test "neither a blank nor an ineligible site's wish needs the column's mark" with scenarios {
  wishes = """
    require acres at least 15
    wish price: lowest price blanks last
    prefer price
    """
  sites = """
    site,acres,price
    Ash,20,"$1,000,000"
    Birch,30,
    Cedar,6,"€900,000"
    Dune,8,TBD
    """
  expected = """
    Preference: price

    Layer 1 (unbeaten)
      Ash: price $1,000,000

    Layer 2
      Birch: price blank
        loses to Ash on price (blank vs $1,000,000)

    Not eligible
      Cedar misses acres at least 15 (has 6)
      Dune misses acres at least 15 (has 8)

    """
  with_tool(() => {
    expect run_on(wishes, sites) == CommandResult { stdout: expected }
  })
}

test "a comma that isn't between thousands is a mistake" with scenarios {
  cell = each("1,25", "0,750")
  wishes = "wish highway: lowest highway_miles\nprefer highway\n"
  with_tool(() => {
    expect run_on(wishes, "site,highway_miles\nAsh,2\nBirch,\"{cell}\"\n") == CommandResult {
      exit_code: 1,
      stderr: "unbeaten: standard input:3: Birch: highway_miles is `{cell}`, "
        + "which isn't a plain number, such as 1250000 or -0.75\n",
    }
  })
}

test "euros among dollars, or a fraction among percentages, is a mistake" with scenarios {
  (wishes, sites, mistake) = each(
    (
      "require acres at least 15\nwish price: lowest price blanks last\nprefer price\n",
      "site,acres,price\nAsh,20,\"$1,000,000\"\nCedar,60,\"€900,000\"\n",
      "price is `€900,000` here, but `$1,000,000` on line 2",
    ),
    (
      "require slope at most 10\nwish size: highest acres\nprefer size\n",
      "site,acres,slope\nAsh,20,12%\nBirch,30,0.08\n",
      "slope is `0.08` here, but `12%` on line 2",
    ),
  )
  with_tool(() => {
    expect run_on(wishes, sites) == CommandResult {
      exit_code: 1,
      stderr: "unbeaten: standard input:3: {mistake}. Give all its figures the same mark, or none\n",
    }
  })
}

test "--site shows cells as they're written, and offers figures without commas" with scenarios {
  wishes = "require slope at most 5 wish price: lowest price prefer price"
  sites = "site,price,slope\nAsh,\"$1,400,000\",4.5%\nBirch,\"$1,250,000\",2%\n"
  expected = """
    Preference: price

    Layer 2
      Ash: price $1,400,000
        loses to Birch on price ($1,400,000 vs $1,250,000)

    Unbeaten if just one cell is set to
      price: at most $1250000
      slope: nothing will do

    """
  with_tool(() => {
    expect run_for("Ash", wishes, sites) == CommandResult { stdout: expected }
  })
}

const large_and_cheap =
  "require acres at least 15 require zone is M1 wish price: lowest price blanks last prefer price"

test "--site doesn't compare an ineligible site's euros with dollars" with scenarios {
  sites = "site,acres,zone,price\nCedar,6,M1,\"€900,000\"\nAsh,20,M1,\"$1,000,000\"\n"
  expected = """
    Preference: price

    Not eligible
      Cedar misses acres at least 15 (has 6)
        can't be judged on price (has €900,000)

    Unbeaten if just one cell is set to
      acres: nothing will do
      zone: nothing will do
      price: nothing will do

    """
  with_tool(() => {
    expect run_for("Cedar", large_and_cheap, sites) == CommandResult { stdout: expected }

    // Nor is a value offered that would bring the euros in.
    expect offers_for("Cedar", large_and_cheap, sites.replace("6,M1", "16,R1"))[1]
      == "zone: nothing will do"
  })
}

test "a site's mark is held only against the others that are checked" with scenarios {
  sites = "site,acres,zone,price\nAsh,7,M1,$1\nBirch,20,M1,\nCedar,6,M1,€9\n"
  with_tool(() => {
    expect offers_for("Cedar", large_and_cheap, sites)[0] == "acres: at least 15"

    // A requirement checks Ash's price, but then it checks Cedar's too.
    expect run_for("Cedar", "require price above 0 {large_and_cheap}", sites).exit_code == 1
  })
}

test "each figure in an offer has its mark, placed as in a cell, and no commas" with scenarios {
  wishes = """
    require price at most 2000000
    wish price: lowest price
    wish slope: lowest slope
    wish cleanup: lowest cleanup
    wish size: acres around 40
    prefer price and slope and cleanup and size
    """
  sites = """
    site,price,slope,cleanup,acres
    Ash,"$1,250,000",4.5%,-£500,42
    Birch,"$1,400,000",6%,£0,45
    """
  expected = """
    Preference: price and slope and cleanup and size

    Layer 2
      Birch: price $1,400,000, slope 6%, cleanup £0, size 45
        loses to Ash on price ($1,400,000 vs $1,250,000), slope (6% vs 4.5%), cleanup (£0 vs -£500), size (45 vs 42)

    Unbeaten if just one cell is set to
      price: below $1250000
      slope: below 4.5%
      cleanup: below -£500
      acres: above 38 and below 42

    """
  with_tool(() => {
    expect run_for("Birch", wishes, sites) == CommandResult { stdout: expected }
  })
}

test "a column that's only required has its mark too, and so does `any figure`" with scenarios {
  wishes = """
    require rent at most 5000
    wish slope: slope around 2
    wish price: lowest price
    wish fee: lowest fee blanks last
    prefer slope then price then fee
    """
  sites = """
    site,slope,price,rent,fee
    Ash,2%,"$900,000",€800,£40
    Birch,2.0%,"$950,000","€1,200",
    Cedar,7%,"$100,000",€900,
    """
  expected = """
    Preference: slope then price then fee

    Layer 1 (unbeaten)
      Ash: slope 2%, price $900,000, fee £40

    Unbeaten if just one cell is set to
      slope: exactly 2%
      price: at most $950000
      rent: at most €5000
      fee: any figure in £

    """
  with_tool(() => {
    expect run_for("Ash", wishes, sites) == CommandResult { stdout: expected }
  })
}

test "a blank is offered figures with the other sites' mark" with scenarios {
  wishes = """
    require price at least 1
    wish price: lowest price
    wish size: highest acres
    prefer price and size
    """
  expected = """
    Preference: price and size

    Not eligible
      Birch misses price at least 1 (has blank)
        can't be judged on price (has blank)

    Unbeaten if just one cell is set to
      acres: nothing will do
      price: at least $1 and below $1000000

    """
  with_tool(() => {
    expect run_for("Birch", wishes, "site,acres,price\nAsh,20,\"$1,000,000\"\nBirch,15,\n")
      == CommandResult { stdout: expected }
  })
}

test "an offer doesn't take its mark from a cell that isn't checked" with scenarios {
  (own, offer) = each(("5%", "any figure in %"), ("5", "any figure"), ("", "any figure"))
  with_tool(() => {
    sites = "site,acres,zone,price\nAsh,7,M1,€1\nBirch,20,M1,{own}\n"
    expect offers_for("Birch", large_and_cheap, sites)[2] == "price: {offer}"
  })
}

test "a number after `#` is refused, and not dropped as a comment" with scenarios {
  (wishes, place) = each(
    ("wish area: lowest Bldg #2\nprefer area\n", "1:24"),
    ("wish area: lowest Bldg\nrequire site is not Lot #4\nprefer area\n", "2:25"),
    ("require site is not 3,#4,\n5\nwish area: lowest Bldg\nprefer area\n", "1:23"),
  )
  with_tool(() => {
    expect run_on(wishes, "site,Bldg,Bldg #2\nAsh,1,9\nBirch,2,3\n") == CommandResult {
      exit_code: 1,
      stderr: "unbeaten: wishes:{place}: this `#` has a digit after it. "
        + "Put the name in quotes, or a space after the `#` if it begins a comment\n",
    }
  })
}

test "a `#` may have a digit after it in quotes, in a comment or in a word" with scenarios {
  wishes = """
    #Lots that are sold, such as #4
    require site is not "Lot #4", Lot#5  # 2 so far
    wish area: lowest "Bldg #2"
    prefer area
    """
  sites = each("", "\u{feff}\u{feff}")
    + "\"site\",Bldg,Bldg #2\nLot #1,1,9\nLot #2,2,3\nLot #4,3,1\nLot#5,4,2\n"
  expected = """
    Preference: area

    Layer 1 (unbeaten)
      Lot #2: area 3

    Layer 2
      Lot #1: area 9
        loses to Lot #2 on area (9 vs 3)

    Not eligible
      Lot #4 misses site is not "Lot #4", Lot#5 (has Lot #4)
      Lot#5 misses site is not "Lot #4", Lot#5 (has Lot#5)

    """
  with_tool(() => {
    expect run_on(wishes, sites) == CommandResult { stdout: expected }
  })
}

test "a second header is refused after two byte order marks" with scenarios {
  sites = "\u{feff}\u{feff}site,flood\nA,AE\n\u{feff}\u{feff}site,flood\nB,AE\n"
  with_tool(() => {
    expect run_on("wish dry: flood is not AE\nprefer dry\n", sites) == CommandResult {
      exit_code: 1,
      stderr: "unbeaten: standard input:3: this row repeats the header\n",
    }
  })
}

test "a column's name in a second header isn't taken for a figure" with scenarios {
  (last, mix) = each(
    ("$400", ""),
    (
      "€400",
      "unbeaten: standard input:4: 2026 is `€400` here, but `$500` on line 2. "
        + "Give all its figures the same mark, or none\n",
    ),
  )
  with_tool(() => {
    sites = "site,2026\nA,$500\nsite,2026\nB,{last}\n"
    expect run_on("wish price: lowest 2026\nprefer price\n", sites) == CommandResult {
      exit_code: 1,
      stderr: "unbeaten: standard input:3: this row repeats the header\n{mix}",
    }
  })
}

test "words that differ by an accent or a vowel sign aren't lookalikes" with scenarios {
  sites = "site,area\nA,Ọyọ\u{301}\nB,Ọyọ\nC,कमी\nD,कम\nE,कमाल\n"
  expected = """
    Preference: area

    Layer 1 (unbeaten)
      A: area Ọyọ\u{301}
      C: area कमी
      E: area कमाल

    Layer 2
      B: area Ọyọ
        loses to A on area (Ọyọ vs Ọyọ\u{301})
      D: area कम
        loses to A on area (कम vs Ọyọ\u{301})

    """
  with_tool(() => {
    expect run_on("wish area: area is not Ọyọ, कम\nprefer area\n", sites)
      == CommandResult { stdout: expected }
  })
}
