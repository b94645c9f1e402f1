// Where a `#` begins a comment in the wishes file, and where it's a mistake.
import server/scenarios { CommandResult }
import ../main { run_on, with_tool }

test "a number after `#` is refused, and not dropped as a comment" with scenarios {
  (wishes, place) = each(
    ("wish area: lowest Bldg #2\nprefer area\n", "1:24"),
    ("wish area: lowest Bldg\nrequire site is not Lot #4\nprefer area\n", "2:25"),
    ("require site is not 3,#4,\n5\nwish area: lowest Bldg\nprefer area\n", "1:23"),
  )
  with_tool(() => {
    expect run_on(wishes, "site,Bldg,Bldg #2\nAsh,1,9\nBirch,2,3\n") == CommandResult {
      exit_code: 1,
      stderr: "unbeaten: wishes:{place}: this `#` has a digit after it. "
        + "Put the name in quotes, or a space after the `#` if it begins a comment\n",
    }
  })
}

test "a `#` may have a digit after it in quotes, in a comment or in a word" with scenarios {
  wishes = """
    #Lots that are sold, such as #4
    require site is not "Lot #4", Lot#5  # 2 so far
    wish area: lowest "Bldg #2"
    prefer area
    """
  sites = each("", "\u{feff}\u{feff}")
    + "\"site\",Bldg,Bldg #2\nLot #1,1,9\nLot #2,2,3\nLot #4,3,1\nLot#5,4,2\n"
  expected = """
    Preference: area

    Layer 1 (unbeaten)
      Lot #2: area 3

    Layer 2
      Lot #1: area 9
        loses to Lot #2 on area (9 vs 3)

    Not eligible
      Lot #4 misses site is not "Lot #4", Lot#5 (has Lot #4)
      Lot#5 misses site is not "Lot #4", Lot#5 (has Lot#5)

    """
  with_tool(() => {
    expect run_on(wishes, sites) == CommandResult { stdout: expected }
  })
}
