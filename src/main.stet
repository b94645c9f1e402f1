// The command line and the files. Nothing else in the program uses a port.
import cli
import io
import system
import ./brief { Brief }
import ./candidates { Candidates }
import ./offers
import ./ranking
import ./report

// Finds the sites that nothing else beats, and explains every loss.
//
// A wishes file has lines like these:
//   require acres at least 15
//   wish zoning:  zoning is M2 over M1 over others
//   wish highway: lowest highway_miles
//   wish size:    acres around 40
//   prefer zoning then (highway and size)
data Options {
  wishes: cli.File,       // the preferences, as above
  sites: cli.FileOrDash,  // a CSV file with a row for each site, or - for standard input
  site: Text?,            // show what it would take for this site to be unbeaten
}

Options is cli.Cli { wishes as "WISHES", sites as "SITES", site as "--site NAME" }

// What a run tells the user before it exits without an answer.
type Failure = unreadable(Text) | no_such_site(Text) | mistakes(List<Text>)

fn tell(message: Str) { Log.line("unbeaten: {system.unquoted_line(message)}") }

fn read_text(path: Path?, name: Str) -> Text {
  contents = io.reader_or_stdin(path).read_all() catch e { fail Failure.unreadable("{e}") }
  contents.into_text() else fail Failure.mistakes(["{name}: save this file as UTF-8 text"])
}

fn read_brief(file: cli.File) -> Brief {
  source = read_text(file.path(), file.text())
  brief.parse(source) catch e {
    fail Failure.mistakes(["{file.text()}:{e.line}:{e.column}: {e.message}"])
  }
}

fn read_candidates(file: cli.FileOrDash, plan: Brief, site: Text?) -> Candidates {
  name = file.file()?.text() else "standard input"
  text = read_text(file.path(), name)
  found = candidates.read(text, plan, site) catch e {
    fail Failure.mistakes(e.problems.map(problem => "{name}:{problem.line}: {problem.message}"))
  }

  for warning in found.warnings { tell("warning: {warning}") }
  found
}

fn answer(options: Options) -> Text {
  // The report is about all the sites that were read, and no others.
  claim before report.layers(plan, ranked, excluded) {
    any candidates.read(_, used, _) returned found {
      used == plan
        and is_permutation(ranked.sites, found.sites.eligible)
        and excluded == found.sites.excluded
    }
  }

  plan = read_brief(options.wishes)
  found = read_candidates(options.sites, plan, options.site)
  if options.site is some(name) and found.chosen is none { fail Failure.no_such_site(name) }
  ranked = ranking.rank(plan.preference, take found.sites.eligible)
  match found.chosen {
    some(entry) => {
      column_offers = offers.for_site(plan, entry, ranked.sites)
      report.one_site(plan, ranked, found.sites.excluded, entry, column_offers)
    }
    none => report.layers(plan, ranked, found.sites.excluded)
  }
}

fn main() -> u8 {
  options = cli.read<Options>("unbeaten") catch e { return cli.report(e) }
  output = answer(options) catch failure {
    match failure {
      :mistakes(messages) => {
        for message in messages { tell(message) }
        return 1
      }
      :unreadable(message) => {
        tell(message)
        return 2
      }
      :no_such_site(name) => {
        tell("no site is named `{name}`")
        return 2
      }
    }
  }

  io.with_stdout(add => add(output)) catch e {
    return io.report(101, "unbeaten: the output is incomplete: {e}")
  }

  0
}
