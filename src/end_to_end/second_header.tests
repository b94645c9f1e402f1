// A row that repeats the header, as when two files were joined.
import server/scenarios { CommandResult }
import ../main { cheap, run_on, with_tool }

const no_figures =
  "wish flood: flood_zone is not AE\nwish zoning: zoning is not R1\nprefer flood and zoning\n"

test "a second header is refused" with scenarios {
  sites = each(
    "site,flood_zone,zoning\nMarsh,AE,M1\nsite,flood_zone,zoning\nOrchard,X,R1\n",
    "\u{feff}site,flood_zone,zoning\r\nMarsh,AE,M1\r\n\u{feff}Site, Zoning ,FLOOD_ZONE\r\nOrchard,R1,X\r\n",
  )
  with_tool(() => {
    expect run_on(no_figures, sites) == CommandResult {
      exit_code: 1,
      stderr: "unbeaten: standard input:3: this row repeats the header\n",
    }
  })
}

test "a second header is refused after two byte order marks" with scenarios {
  sites = "\u{feff}\u{feff}site,flood\nA,AE\n\u{feff}\u{feff}site,flood\nB,AE\n"
  with_tool(() => {
    expect run_on("wish dry: flood is not AE\nprefer dry\n", sites) == CommandResult {
      exit_code: 1,
      stderr: "unbeaten: standard input:3: this row repeats the header\n",
    }
  })
}

test "a second header may have a quote after its byte order marks" with scenarios {
  sites = "\u{feff}\"site\",\"price\"\r\nAsh,5\r\n\u{feff}\u{feff}\"price\",\"site\"\r\n7,Birch\r\n"
  with_tool(() => {
    expect run_on(cheap, sites) == CommandResult {
      exit_code: 1,
      stderr: "unbeaten: standard input:3: this row repeats the header\n"
        + "unbeaten: standard input:4: 7: price is `Birch`, "
        + "which isn't a plain number, such as 1250000 or -0.75\n",
    }
  })
}

test "such a quote is invalid CSV in a site's row, or if no rows can be checked" with scenarios {
  sites = each(
    "site,price\nAsh,5\n\u{feff}\"Birch\",7\nsite,price\n",
    "site,cost\nAsh,5\n\u{feff}\"site\",cost\n",
    "site,price\nAsh,5\n\u{feff}\"site\",price\nBirch,\"7\n",
  )
  with_tool(() => {
    expect run_on(cheap, sites) == CommandResult {
      exit_code: 1,
      stderr: "unbeaten: standard input:3: an unquoted cell contains a quote\n",
    }
  })
}

test "a column's name in a second header isn't taken for a figure" with scenarios {
  (last, mix) = each(
    ("$400", ""),
    (
      "€400",
      "unbeaten: standard input:4: 2026 is `€400` here, but `$500` on line 2. "
        + "Give all its figures the same mark, or none\n",
    ),
  )
  with_tool(() => {
    sites = "site,2026\nA,$500\nsite,2026\nB,{last}\n"
    expect run_on("wish price: lowest 2026\nprefer price\n", sites) == CommandResult {
      exit_code: 1,
      stderr: "unbeaten: standard input:3: this row repeats the header\n{mix}",
    }
  })
}

test "a site that's merely called Site is ranked" with scenarios {
  with_tool(() => {
    expect run_on(no_figures, "site,flood_zone,zoning\nMarsh,AE,M1\nSite,X,R1\n") == CommandResult {
      stdout: "Preference: flood and zoning\n\nLayer 1 (unbeaten)\n"
        + "  Marsh: flood AE, zoning M1\n  Site: flood X, zoning R1\n",
    }
  })
}
