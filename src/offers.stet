// Works out what one cell of a site could be set to, for the site to be unbeaten.
import ./brief { Brief }
import ./candidates { Entry }
import ./goal { Label }
import ./ranking { Site }

pub type Offer = not_worked_out | values(Values)

// `listed` is in byte order.
pub data Values { listed: List<Text>, any_unlisted: Bool }

// The values that any line lists for a column, with their repeats.
fn listed_values(plan: Brief, entry: Entry, column: Size) -> List<Label> {
  var labels = List<Label>()
  for at, requirement in plan.requirements {
    if entry.columns.requirements[at] == column
        and requirement.condition is :one_of(listed) | :none_of(listed) {
      labels.extend(listed)
    }
  }

  for at, wish in plan.wishes {
    if entry.columns.wishes[at] == column and wish.goal is :label(tiers) {
      labels.extend(tiers.listed.flat_map(tier => tier))
    }
  }

  labels
}

// No line can tell one unlisted value from another, so this one stands for them all.
fn an_unlisted_value(labels: [Label]) -> Text {
  var text = "?"
  while goal.lists(labels, Label(text)) { text += "?" }
  text
}

fn is_unbeaten(plan: Brief, entry: Entry, rivals: [Site]) -> Bool {
  standings = entry.profile(plan) else return false
  rivals.all(rival => plan.preference.compare(rival.standings, standings) is not :wins)
}

// Tries each value in the cell.
fn values(plan: Brief, entry: Entry, rivals: [Site], column: Size) -> Values {
  labels = listed_values(plan, entry, column)
  var listed = List<Text>(), seen = Set<Text>()
  for label in labels {
    if not seen.add(label.key) { continue }
    changed = entry.with_cell(column, label.text)
    if is_unbeaten(plan, changed, rivals) and not changed.repeats_header() {
      listed.push(label.text)
    }
  }

  any_unlisted = is_unbeaten(plan, entry.with_cell(column, an_unlisted_value(labels)), rivals)
  Values { listed: listed.sorted(), any_unlisted }
}

// How the lines of the wishes file read a column.
data Reading { as_figures: Bool, as_values: Bool }

fn reading_of(plan: Brief, entry: Entry, column: Size) -> Reading {
  var reading = Reading { as_figures: false, as_values: false }
  for at, requirement in plan.requirements {
    if entry.columns.requirements[at] != column { continue }
    match requirement.condition {
      :within(_) | :above(_) | :below(_) => reading.as_figures = true
      :one_of(_) | :none_of(_) => reading.as_values = true
    }
  }

  for at, wish in plan.wishes {
    if entry.columns.wishes[at] != column { continue }
    match wish.goal {
      :figure(_, _) => reading.as_figures = true
      :label(_) => reading.as_values = true
    }
  }

  reading
}

// This is none if nothing reads the column. `rivals` has to be all the other eligible sites, since
// one that this site beats now may beat it once the cell has changed.
pub fn for_column(plan: Brief, entry: Entry, rivals: [Site], column: Size) -> Offer? {
  Reading { as_figures, as_values } = reading_of(plan, entry, column)
  if not as_figures and not as_values { return none }
  if column == entry.columns.name or as_figures { return :not_worked_out }
  :values(values(plan, entry, rivals, column))
}
