// Runs the real main on a simulated machine. The tests here are of the command line and the exit
// codes. Those in end_to_end/ use the same helpers, and have a file for each subject.
import server/scenarios { CommandResult, run_command, start_command, write_file }

const example_wishes: [u8] = embed "../example/warehouse.wishes"
const example_sites: [u8] = embed "../example/sites.csv"

pub const cheap = "wish cost: lowest price prefer cost"
pub const dry_and_cheap = "require flood_zone is not AE\nwish price: lowest price\nprefer price\n"

// The files `wishes` and `sites` start as the example's.
pub fn with_tool(scene: fn()) {
  scenarios.run(main, autostart: false, () => {
    write_file("wishes", example_wishes)
    write_file("sites", example_sites)
    scene()
  })
}

// Saves the wishes, and gives the sites on standard input.
pub fn run_on(wishes: Str, sites: Str) -> CommandResult {
  write_file("wishes", wishes)
  run_command("wishes -", input: sites)
}

// Does the same with `--site`.
pub fn run_for(site: Str, wishes: Str, sites: Str) -> CommandResult {
  write_file("wishes", wishes)
  run_command("wishes - --site '{site}'", input: sites)
}

// The lines below "Unbeaten if just one cell is set to", without their indent.
pub fn offers_for(site: Str, wishes: Str, sites: Str) -> List<Text> {
  result = run_for(site, wishes, sites)
  (_, some(rest)) = result.stdout.cut_text("\nUnbeaten if just one cell is set to\n")
    else panic("no offers were printed: {result.stderr}")
  rest.lines().map(line => Text(line.trim_start()))
}

test "a mistake in a file exits with 1, and prints no ranking" with scenarios {
  with_tool(() => {
    write_file("bad", "wish cost: lowest price\nprefer costs\n")
    expect run_command("bad sites") == CommandResult {
      exit_code: 1,
      stderr: "unbeaten: bad:2:8: no wish above this line is named `costs`\n",
    }

    expect run_on(cheap, "site,price\nA,1\nA,2\n,3\n") == CommandResult {
      exit_code: 1,
      stderr: "unbeaten: standard input:3: `A` is already on line 2\n"
        + "unbeaten: standard input:4: this site has no name\n",
    }

    write_file("latin", [u8(0xe9)])
    expect run_command("wishes latin")
      == CommandResult { exit_code: 1, stderr: "unbeaten: latin: save this file as UTF-8 text\n" }
  })
}

test "a wrong command line or a missing file exits with 2" with scenarios {
  with_tool(() => {
    expect run_command("wishes x")
      == CommandResult { exit_code: 2, stderr: "unbeaten: \"x\": no such file or folder\n" }
    expect run_command("wishes").exit_code == 2
    expect run_command("--help").stdout.contains("prefer zoning then")
  })
}

test "a reader that goes away ends the tool with 141" with scenarios {
  with_tool(() => {
    process = start_command("wishes sites")
    process.close_output()
    expect process.wait_for_exit(1m) == 141
  })
}
