// Reads the offers as a user would, types them into the site's cell, and runs the command again.
import server/scenarios { CommandResult }
import ../main { offers_for, run_on, with_tool }
import ../model
import ../number
import ../samples { Sampler }
import ../spreadsheet

// Reads an offer of figures as its user would.
fn is_in_offer(offer: Str, figure: i128) -> Bool {
  offer.split_text(", or ").any(range => range.split_text(" and ").all(end => {
    (words, some(last)) = end.cut_last(' ') else panic("`{end}` has only one word")
    match words {
      "any" | "any figure in" => true
      "nothing will" => false
      "exactly" => figure == spreadsheet.parse(last)
      "at least" => figure >= spreadsheet.parse(last)
      "at most" => figure <= spreadsheet.parse(last)
      "above" => figure > spreadsheet.parse(last)
      "below" => figure < spreadsheet.parse(last)
      else => panic("`{end}` isn't the end of a range")
    }
  }))
}

// Returns some values, and whether an offer takes each in.
fn values_to_try(offer: Str, wishes: Str, column: Size) -> List<(Text, Bool)> {
  choices = offer.split_text(", or ").map(choice => choice.upper_ascii())
  lines = wishes.upper_ascii()
    .replace(",", "")
    .lines()
    .map(line => "{line} ")
    .filter(line => line.contains(" {samples.columns[column].upper_ascii()} IS "))
  (samples.labels + ["R9"]).map(label => {
    is_listed = lines.any(line => line.contains(" {label} "))
    (label, choices.has(if is_listed { label } else { "ANY UNLISTED VALUE" }))
  })
}

// Returns some figures, and whether an offer takes each in. They're those in the offer and in the
// column's cells, the nearest on either side of each, and the extremes. The offer's own are copied
// as they're printed, and the rest get the mark that it shows.
fn figures_to_try(offer: Str, cells: [Text], others_mark: Str) -> List<(Text, Bool)> {
  printed = offer.words()
    .map(word => Text(word.trim_suffix(",")))
    .filter(word => spreadsheet.is_figure(word))
  var figures: List<i128> = [-number.largest, number.largest]
  for word in printed + cells {
    figure = spreadsheet.parse(word) catch number.Problem(_) { continue }
    figures += [figure - 1, figure, figure + 1]
  }

  // An empty offer shows no mark, so it's tried with the one that has the best chance.
  shown = samples.marks.last_where(mark => offer.contains(mark)) else ""
  mark = if offer == "nothing will do" { others_mark } else { shown }
  marked = figures
    .filter_map(figure => number.Number.of(figure))
    .map(figure => samples.marked(number.plain_text(figure), mark))
  Set.of(printed + marked).keys().map(cell => (cell, is_in_offer(offer, spreadsheet.parse(cell))))
}

test "a rerun has the site in Layer 1 exactly if the cell was offered" (seed: u32) with scenarios {
  var sampler = Sampler(seed)
  rules = sampler.rules()
  var lots = sampler.few_lots(rules)

  // A site that's drawn at random is seldom offered much, so an unbeaten one is tried as well.
  if each(false, true) {
    lots.swap(0, lots.find_where(lot => model.is_unbeaten(rules, lot, lots)) else return)
  }

  site = lots.first() else return
  with_tool(() => {
    wishes = sampler.wishes_file(rules)
    for line in offers_for(site.name, wishes, sampler.sites_file(lots)) {
      (name, some(offer)) = line.cut_text(": ") else panic("each line names a column")
      column = samples.columns.find(name) else panic("it's one of the sample's")
      others_mark = model.checked_figures(rules, lots[1..], column).first()?.mark else ""
      tries = if samples.is_figure_column(column) {
        figures_to_try(offer, lots.map(lot => lot.cells[column].written), others_mark)
      } else {
        values_to_try(offer, wishes, column)
      }

      for (cell, is_offered) in tries {
        var changed = copy lots
        changed[0].cells[column].written = cell
        (top, _) = run_on(wishes, sampler.sites_file(changed)).stdout.cut_text("\nLayer 2")
        expect (cell, top.contains("\n  {site.name}: ")) == (cell, is_offered)
      }
    }
  })
}

test "an offered figure can be typed in as it is" with scenarios {
  wishes = "wish price: lowest price prefer price"
  with_tool(() => {
    expect offers_for("B", wishes, "site,price\nA,$5\nB,$7\n") == ["price: at most $5"]
    expect run_on(wishes, "site,price\nA,$5\nB,$5\n") == CommandResult {
      stdout: "Preference: price\n\nLayer 1 (unbeaten)\n  A: price $5\n  B: price $5\n",
    }
  })
}
