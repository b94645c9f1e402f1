// Which figures and values `--site` offers for a cell, and which columns it doesn't work out.
import server/scenarios { CommandResult }
import ../main { offers_for, run_for, with_tool }

test "what would do takes in steps and requirements" with scenarios {
  wishes = """
    require acres above 32.5
    wish size: acres around 40 in steps of 5
    wish power: highest mw in steps of 2.5
    wish zoning: zoning is MX, M2 over M1
    prefer size and power then zoning
    """
  sites = """
    site,mw,owner,acres,zoning
    Cedar,11,Town,47,M2
    Ash,12.4,Trust,34,MX
    Birch,10,Bank,33,M1
    Dell,5,Farm,41,M1
    """
  expected = """
    Preference: (size and power) then zoning

    Layer 1 (unbeaten)
      Cedar: size 47, power 11, zoning M2
        ties with Ash
        trades with Dell: better on power (11 vs 5); worse on size (47 vs 41)

    Unbeaten if just one cell is set to
      mw: at least 10
      acres: above 32.5 and below 50
      zoning: M2, or MX

    """
  with_tool(() => {
    expect run_for("Cedar", wishes, sites) == CommandResult { stdout: expected }
  })
}

test "two wishes on one column can give several ranges" with scenarios {
  wishes = """
    wish fit: acres around 40
    wish room: highest acres
    wish rail: lowest rail_miles
    wish price: lowest price blanks last
    prefer fit and room and (rail then price)
    """
  sites = """
    site,acres,rail_miles,price
    Elm,30,2,900000
    Fir,40,1.50,
    Gum,55,2,8e5
    Haw,70,3,500000
    """
  expected = """
    Preference: fit and room and (rail then price)

    Layer 2
      Elm: fit 30, room 30, rail 2, price 900000
        loses to Fir on fit (30 vs 40), room (30 vs 40), rail (2 vs 1.50)
        trades with Gum: better on fit (30 vs 55); worse on room (30 vs 55), price (900000 vs 8e5)
        trades with Haw: better on fit (30 vs 70), rail (2 vs 3); worse on room (30 vs 70)

    Unbeaten if just one cell is set to
      acres: above 40 and below 55, or above 55
      rail_miles: at most 1.5
      price: nothing will do

    """
  with_tool(() => {
    expect run_for("Elm", wishes, sites) == CommandResult { stdout: expected }
  })
}

test "a blank that misses a requirement can be filled in" with scenarios {
  wishes = """
    require price at most 2e6
    wish size: highest acres
    wish price: lowest price
    prefer size and price
    """
  sites = """
    site,acres,price
    Ivy,60,
    Jay,50,1200000
    Kit,80,2500000
    """
  expected = """
    Preference: size and price

    Not eligible
      Ivy misses price at most 2e6 (has blank)
        can't be judged on price (has blank)

    Unbeaten if just one cell is set to
      acres: nothing will do
      price: at most 2000000

    """
  with_tool(() => {
    expect run_for("Ivy", wishes, sites) == CommandResult { stdout: expected }
  })
}

test "a range holds only the figures that a cell may have" with scenarios {
  top = "99999999999999999.99999999999999999999"
  next = "1.00000000000000000001"
  low_x = "wish w: lowest x prefer w"
  with_tool(() => {
    sites = "site,x\nA,1\n"
    expect offers_for("A", "require x above 1 require x below {next} {low_x}", sites)
      == ["x: nothing will do"]
    expect offers_for("A", "require x above 1 require x at most {next} {low_x}", sites)
      == ["x: exactly {next}"]
    expect offers_for("A", "require x above {top} {low_x}", sites) == ["x: nothing will do"]
    expect offers_for("A", "require x below {next} {low_x}", sites) == ["x: below {next}"]
    expect offers_for(
      "A",
      "wish w: x around {top} in steps of {top} prefer w",
      "site,x\nA,1\nB,-{top}\n",
    ) == ["x: any figure"]
    expect offers_for("A", "wish w: x around 9e16 prefer w", "site,x\nA,1\nB,-9e16\n")
      == ["x: at least -90000000000000000"]
  })
}

test "values are offered once each, as first spelled, in byte order" with scenarios {
  wishes = """
    wish zone: zone is b1, MX, "heavy use", m2, others over R1
    require zone is not C3
    require zone is not R1, mx
    require ZONE is not R2
    wish tidy: zone is M2, B1, "Heavy Use" over others
    prefer zone then tidy
    """
  with_tool(() => {
    expect offers_for("A", wishes, "site,owner, Zone \nA,Town,R1\nB,Bank,X\n")
      == ["Zone: b1, or heavy use, or m2, or any unlisted value"]
  })
}

test "a tab in a listed value is offered as U+FFFD" with scenarios {
  wishes = "require zone is not R1\n"
    + "wish zone: zone is Zone, \"heavy\tuse\", m2 over M1 over others\n"
    + "wish tidy: zone is M2, \"HEAVY\tUSE\", zone\n"
    + "prefer zone then tidy\n"
  sites = "site,zone\nSite,R1\nAsh,M2\nBirch,M1\nCedar,Heavy\tUse\nDune,zone\n"
  expected = """
    Preference: zone then tidy

    Not eligible
      Site misses zone is not R1 (has R1)

    Unbeaten if just one cell is set to
      zone: heavy\u{fffd}use, or m2

    """
  with_tool(() => {
    expect run_for("Site", wishes, sites) == CommandResult { stdout: expected }
  })
}

test "a value that would get the file refused isn't offered" with scenarios {
  with_tool(() => {
    // The wish has no place for C3, or for an unlisted value.
    wishes = "require zone is not R1 require zone is M1, M2, C3 wish z: zone is M2 over M1 prefer z"
    expect offers_for("A", wishes, "site,zone\nA,R1\n") == ["zone: M1, or M2"]

    // Once A is eligible, its blank soil is a mistake.
    expect offers_for(
      "A",
      "require zone is not R1 wish s: soil is loam prefer s",
      "site,zone,soil\nA,R1,\n",
    ) == ["zone: nothing will do", "soil: nothing will do"]

    // The row would repeat the header.
    expect offers_for("Site", "wish z: zone is Zone, M2 over M1 prefer z", "site,zone\nSite,M1\n")
      == ["zone: M1, or M2"]
  })
}

test "a site that's beaten now still limits the winner's room" with scenarios {
  with_tool(() => {
    wishes = "wish z: zone is M2 over M1 over R1, \"?\" over others prefer z"
    expect offers_for("A", wishes, "site,zone\nA,M2\nB,M1\n") == ["zone: M1, or M2"]
    expect offers_for("A", wishes, "site,zone\nA,M2\nB,R1\n") == ["zone: ?, or M1, or M2, or R1"]
  })
}

test "the column that names the sites isn't worked out" with scenarios {
  with_tool(() => {
    wishes = "identify sites by id wish old: lowest id wish z: zone is M2 prefer old and z"
    expect offers_for("7", wishes, "zone,id\nM1,7\nM2,3\n")
      == ["zone: nothing will do", "id: not worked out"]
  })
}

test "a column that's read as figures and as values isn't worked out" with scenarios {
  wishes = """
    require site is not Oak
    require class is not 4
    wish size: acres around 40
    wish soil: lowest class
    wish price: lowest price
    prefer size then soil then price
    """
  sites = """
    site,acres,class,price
    Lark,40,1,700000
    Moss,40.0,2,600000
    Oak,40,1,100000
    Pike,40,4,200000
    """
  expected = """
    Preference: size then soil then price

    Layer 1 (unbeaten)
      Lark: size 40, soil 1, price 700000

    Unbeaten if just one cell is set to
      site: not worked out
      acres: exactly 40
      class: not worked out
      price: any figure

    """
  with_tool(() => {
    expect run_for("Lark", wishes, sites) == CommandResult { stdout: expected }
  })
}
