// The command line and the files. Nothing else in the program uses a port.
import cli
import io
import system
import ./brief { Brief }
import ./candidates { Candidates }
import ./ranking
import ./report

// Finds the sites that nothing else beats, and explains every loss.
//
// A wishes file has lines like these:
//   require acres at least 15
//   wish zoning:  zoning is M2 over M1 over others
//   wish highway: lowest highway_miles
//   wish size:    acres around 40
//   prefer zoning then (highway and size)
data Options {
  wishes: cli.File,       // the preferences, as above
  sites: cli.FileOrDash,  // a CSV file with a row for each site, or - for standard input
}

Options is cli.Cli { wishes as "WISHES", sites as "SITES" }

// What a run tells the user before it exits without an answer.
type Failure = unreadable(Text) | mistakes(List<Text>)

fn tell(message: Str) { Log.line("unbeaten: {system.unquoted_line(message)}") }

fn read_text(path: Path?, name: Str) -> Text {
  contents = io.reader_or_stdin(path).read_all() catch e { fail Failure.unreadable("{e}") }
  contents.into_text() else fail Failure.mistakes(["{name}: save this file as UTF-8 text"])
}

fn read_brief(file: cli.File) -> Brief {
  source = read_text(file.path(), file.text())
  brief.parse(source) catch e {
    fail Failure.mistakes(["{file.text()}:{e.line}:{e.column}: {e.message}"])
  }
}

fn read_candidates(file: cli.FileOrDash, plan: Brief) -> Candidates {
  name = file.file()?.text() else "standard input"
  text = read_text(file.path(), name)
  found = candidates.read(text, plan) catch e {
    fail Failure.mistakes(e.problems.map(problem => "{name}:{problem.line}: {problem.message}"))
  }

  for warning in found.warnings { tell("warning: {warning}") }
  found
}

fn answer(options: Options) -> Text {
  // The report is about all the sites that were read, and no others.
  claim before report.layers(plan, ranked, excluded) {
    any candidates.read(_, used) returned found {
      used == plan and is_permutation(ranked.sites, found.eligible) and excluded == found.excluded
    }
  }

  plan = read_brief(options.wishes)
  found = read_candidates(options.sites, plan)
  report.layers(plan, ranking.rank(plan.preference, take found.eligible), found.excluded)
}

fn main() -> u8 {
  options = cli.read<Options>("unbeaten") catch e { return cli.report(e) }
  output = answer(options) catch failure {
    match failure {
      :mistakes(messages) => {
        for message in messages { tell(message) }
        return 1
      }
      :unreadable(message) => {
        tell(message)
        return 2
      }
    }
  }

  io.with_stdout(add => add(output)) catch e {
    return io.report(101, "unbeaten: the output is incomplete: {e}")
  }

  0
}
