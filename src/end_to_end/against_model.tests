// Compares the command with the plain version in model.tests, on random wishes and sites.
import server/scenarios
import ../main { offers_for, run_for, run_on, with_tool }
import ../model
import ../samples { Sampler }

test "the whole report matches a plain model, in any order of rows" (seed: u32) with scenarios {
  var sampler = Sampler(seed)
  rules = sampler.rules()
  var lots = sampler.sound_lots(rules)
  with_tool(() => {
    wishes = sampler.wishes_file(rules)
    result = run_on(wishes, sampler.sites_file(lots))
    expect result.exit_code == 0
    expect result.stdout == model.report(rules, lots)

    // The model doesn't keep the case that a column or a value was written in.
    warnings = result.stderr.lines()
    expected = model.lookalikes(rules, lots).map(((column, cell, label)) => {
      "{samples.columns[column]} `{cell}` resembles `{label}`, but doesn't match it"
    })

    expect Set.of(
      warnings.filter(line => not line.contains("no site has")).map(line => line.lower_ascii())
    ) == Set.of(expected.map(line => "unbeaten: warning: {line.lower_ascii()}"))
    expect Set.of(warnings).size == warnings.size

    sampler.shuffle(edit lots)
    expect run_on(wishes, sampler.sites_file(lots)) == result
  })
}

test "the rows that are refused are those that the model refuses" (seed: u32) with scenarios {
  var sampler = Sampler(seed)
  rules = sampler.rules()
  lots = sampler.lots()
  var expected = List<Text>()
  for at, lot in lots {
    if model.is_refused(rules, lot) {
      expected.push("unbeaten: standard input:{at + 2}: {lot.name}: ")
    }
  }

  if expected.is_empty() { return }
  with_tool(() => {
    result = run_on(sampler.wishes_file(rules), sampler.sites_file(lots))
    expect result.exit_code == 1 and result.stdout == ""
    messages = result.stderr.lines()
    expect messages.size == expected.size
    for at, start in expected { expect messages[at].starts_with(start) }
  })
}

test "the columns that are mixed are those that the model finds" (seed: u32) with scenarios {
  var sampler = Sampler(seed)
  rules = sampler.rules()
  var lots = sampler.sound_lots(rules)
  sampler.slip(rules, edit lots, may_mix: true)
  var expected = List<Text>()
  for column, name in samples.columns {
    figures = model.checked_figures(rules, lots, column)
    odd = figures.first_where(cell => cell.mark != figures[0].mark) else continue
    expected.push("{name} is `{odd.written}` here, but `{figures[0].written}` on line")
  }

  with_tool(() => {
    result = run_on(sampler.wishes_file(rules), sampler.sites_file(lots))
    if expected.is_empty() {
      expect result.stdout == model.report(rules, lots)
    } else {
      expect result.exit_code == 1 and result.stdout == ""
      expect result.stderr.lines().size == expected.size
      for mistake in expected { expect result.stderr.contains(mistake) }
    }
  })
}

test "one site's rivals match a plain model, in any order of rows" (seed: u32) with scenarios {
  var sampler = Sampler(seed)
  rules = sampler.rules()
  var lots = sampler.sound_lots(rules)
  with_tool(() => {
    wishes = sampler.wishes_file(rules)
    for lot in copy lots.first_items(3) {
      sampler.shuffle(edit lots)
      result = run_for(lot.name, wishes, sampler.sites_file(lots))
      expect result.exit_code == 0
      expect result.stdout.starts_with(model.one_site(rules, lots, lot) + "\nUnbeaten if")
    }
  })
}

test "the offers match a plain model, in any order of rows and columns" (seed: u32) with scenarios {
  var sampler = Sampler.coarse(seed)
  rules = sampler.rules()
  var lots = sampler.few_lots(rules)
  with_tool(() => {
    wishes = sampler.wishes_file(rules)
    for lot in copy lots.first_items(3) {
      sampler.shuffle(edit lots)
      sites = sampler.sites_file(lots)
      var expected = List<Text>()
      for written in sites.lines()[0].split(',') {
        name = written.trim().trim_chars("\"")
        column = samples.columns.find(name) else continue
        if not model.is_read(rules, column) { continue }
        offer = if samples.is_figure_column(column) {
          model.offered_figures(rules, lots, lot, column, sampler.power)
        } else {
          model.offered_values(rules, lots, lot, column)
        }

        expected.push("{name}: {offer}")
      }

      expect offers_for(lot.name, wishes, sites) == expected
    }
  })
}
