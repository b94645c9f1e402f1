// The warnings of a listed value that no site has, and of a cell that only resembles one.
import server/scenarios { CommandResult, run_command, write_file }
import ../main { dry_and_cheap, run_on, with_tool }

test "a warning goes to standard error" with scenarios {
  with_tool(() => {
    write_file("typo", "require flood_zone is not EA wish cost: lowest acres prefer cost")
    result = run_command("typo sites")
    expect result.exit_code == 0 and result.stdout.contains("River Bend: cost 41")
    expect result.stderr == "unbeaten: warning: no site has `EA` as its flood_zone\n"
  })
}

test "a file that's refused gets no warnings" with scenarios {
  with_tool(() => {
    expect run_on(dry_and_cheap, "site,flood_zone,price\nA,AE/X,1\n,X,2\n") == CommandResult {
      exit_code: 1,
      stderr: "unbeaten: standard input:3: this site has no name\n",
    }
  })
}

test "a parcel in two zones is warned of, and ranked all the same" with scenarios {
  expected = """
    Preference: price

    Layer 1 (unbeaten)
      Creek Bend: price 900

    Layer 2
      Hilltop: price 1200
        loses to Creek Bend on price (1200 vs 900)

    Not eligible
      Marsh misses flood_zone is not AE (has AE)

    """
  with_tool(() => {
    sites = "site,flood_zone,price\nCreek Bend,AE/X,900\nHilltop,X,1200\nMarsh,AE,700\n"
    expect run_on(dry_and_cheap, sites) == CommandResult {
      stdout: expected,
      stderr: "unbeaten: warning: flood_zone `AE/X` resembles `AE`, but doesn't match it\n",
    }
  })
}

test "a zero-width space after a value is warned of" with scenarios {
  with_tool(() => {
    sites = "site,flood_zone,price\nCreek Bend,ae\u{200b},900\nMarsh,AE,700\n"
    expect run_on(dry_and_cheap, sites) == CommandResult {
      stdout: "Preference: price\n\nLayer 1 (unbeaten)\n  Creek Bend: price 900\n\n"
        + "Not eligible\n  Marsh misses flood_zone is not AE (has AE)\n",
      stderr: "unbeaten: warning: flood_zone `ae\u{200b}` resembles `AE`, but doesn't match it\n",
    }
  })
}

test "a second space inside a wish's value is warned of" with scenarios {
  with_tool(() => {
    wishes = "wish soil: soil is not \"heavy clay\"\nprefer soil\n"
    sites = "site,soil\nKiln Lane,Heavy  Clay\nMill Road,heavy clay\n"
    expect run_on(wishes, sites) == CommandResult {
      stdout: "Preference: soil\n\nLayer 1 (unbeaten)\n  Kiln Lane: soil Heavy  Clay\n\n"
        + "Layer 2\n  Mill Road: soil heavy clay\n"
        + "    loses to Kiln Lane on soil (heavy clay vs Heavy  Clay)\n",
      stderr: "unbeaten: warning: soil `Heavy  Clay` resembles `heavy clay`, but doesn't match it\n",
    }
  })
}

test "a lookalike that falls among the others is warned of" with scenarios {
  with_tool(() => {
    wishes = "wish zoning: zoning is M2 over M1 over others\nprefer zoning\n"
    expect run_on(wishes, "site,zoning\nDepot,M2\nKiln,M1\nQuarry,M2-P\n") == CommandResult {
      stdout: "Preference: zoning\n\nLayer 1 (unbeaten)\n  Depot: zoning M2\n\n"
        + "Layer 2\n  Kiln: zoning M1\n    loses to Depot on zoning (M1 vs M2)\n\n"
        + "Layer 3\n  Quarry: zoning M2-P\n    loses to Kiln on zoning (M2-P vs M1)\n",
      stderr: "unbeaten: warning: zoning `M2-P` resembles `M2`, but doesn't match it\n",
    }
  })
}

test "a cell that's listed too, or has other words, gets no warning" with scenarios {
  with_tool(() => {
    wishes = "require flood_zone is not AE, \"AE/X\"\nwish price: lowest price\nprefer price\n"
    sites =
      "site,flood_zone,price\nCreek Bend,AE/X,900\nHilltop,AE2,1200\nMarsh,ae,700\nRidge,N/A,1200\n"
    expect run_on(wishes, sites) == CommandResult {
      stdout: "Preference: price\n\nLayer 1 (unbeaten)\n  Hilltop: price 1200\n  Ridge: price 1200\n\n"
        + "Not eligible\n  Creek Bend misses flood_zone is not AE, \"AE/X\" (has AE/X)\n"
        + "  Marsh misses flood_zone is not AE, \"AE/X\" (has ae)\n",
    }
  })
}

test "words that differ by an accent or a vowel sign aren't lookalikes" with scenarios {
  sites = "site,area\nA,Ọyọ\u{301}\nB,Ọyọ\nC,कमी\nD,कम\nE,कमाल\n"
  expected = """
    Preference: area

    Layer 1 (unbeaten)
      A: area Ọyọ\u{301}
      C: area कमी
      E: area कमाल

    Layer 2
      B: area Ọyọ
        loses to A on area (Ọyọ vs Ọyọ\u{301})
      D: area कम
        loses to A on area (कम vs Ọyọ\u{301})

    """
  with_tool(() => {
    expect run_on("wish area: area is not Ọyọ, कम\nprefer area\n", sites)
      == CommandResult { stdout: expected }
  })
}
