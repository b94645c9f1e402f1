// Works out what one cell of a site could be set to, for the site to be unbeaten.
import ./brief { Brief }
import ./candidates { Entry }
import ./goal { Aim, Condition, Label, Span, Step }
import ./number { Number }
import ./preference { Preference, Profile, Standing }
import ./ranges
import ./ranking { Site }

pub type Offer = not_worked_out | values(Values) | figures(Figures)

// `listed` is in byte order.
pub data Values { listed: List<Text>, any_unlisted: Bool }

// `spans` is lowest first. `marks` has the figures that their ends should be put in terms of.
pub data Figures { spans: List<Span>, marks: Set<i128> }

// The values that any line lists for a column, with their repeats.
fn listed_values(plan: Brief, entry: Entry, column: Size) -> List<Label> {
  var labels = List<Label>()
  for at, requirement in plan.requirements {
    if entry.columns.requirements[at] == column
        and requirement.condition is :one_of(listed) | :none_of(listed) {
      labels.extend(listed)
    }
  }

  for at, wish in plan.wishes {
    if entry.columns.wishes[at] == column and wish.goal is :label(tiers) {
      labels.extend(tiers.listed.flat_map(tier => tier))
    }
  }

  labels
}

// No line can tell one unlisted value from another, so this one stands for them all.
fn an_unlisted_value(labels: [Label]) -> Text {
  var text = "?"
  while goal.lists(labels, Label(text)) { text += "?" }
  text
}

fn is_unbeaten(plan: Brief, entry: Entry, rivals: [Site]) -> Bool {
  standings = entry.profile(plan) else return false
  rivals.all(rival => plan.preference.compare(rival.standings, standings) is not :wins)
}

// Tries each value in the cell.
fn values(plan: Brief, entry: Entry, rivals: [Site], column: Size) -> Values {
  labels = listed_values(plan, entry, column)
  var listed = List<Text>(), seen = Set<Text>()
  for label in labels {
    if not seen.add(label.key) { continue }
    changed = entry.with_cell(column, label.text)
    if is_unbeaten(plan, changed, rivals) and not changed.repeats_header() {
      listed.push(label.text)
    }
  }

  any_unlisted = is_unbeaten(plan, entry.with_cell(column, an_unlisted_value(labels)), rivals)
  Values { listed: listed.sorted(), any_unlisted }
}

// Where the site stands on a wish, as the figure in one cell varies.
type Position = fixed(Standing) | varying(Aim, Step)

// All that depends on the figure: the conditions on its column, and a position for each wish.
data Question { conditions: List<Condition>, positions: List<Position> }

// This is none if another cell keeps the site from being ranked, whatever the figure.
fn question_for(plan: Brief, entry: Entry, column: Size) -> Question? {
  var conditions = List<Condition>(), positions = List<Position>()
  for at, requirement in plan.requirements {
    if entry.columns.requirements[at] == column {
      conditions.push(requirement.condition)
    } else if not entry.meets(plan, at) {
      return none
    }
  }

  for at, wish in plan.wishes {
    if entry.columns.wishes[at] == column and wish.goal is :figure(aim, step) {
      positions.push(:varying(aim, step))
    } else {
      positions.push(:fixed(try entry.standing(plan, at)))
    }
  }

  Question { conditions, positions }
}

fn profile_at(positions: [Position], figure: Number) -> Profile {
  positions.map(position => match position {
    :fixed(standing) => standing
    :varying(aim, step) => goal.figure_standing(aim, step, figure)
  })
}

// The only figures at which the site's outcome against a rival can change.
fn turning_points(positions: [Position], rival: [Standing]) -> List<i128> {
  var points = List<i128>()
  for at, position in positions {
    if position is :varying(aim, step) { points.extend(goal.turning_points(aim, step, rival[at])) }
  }

  points.sort()
  points.dedup()
  points
}

// Each condition and each rival rules out some figures, and the rest will do. Each has only a few
// marks of its own, and one figure settles the whole stretch between two of them. Trying every
// stretch against every rival would take time in proportion to the square of the number of sites.
fn figures(preference: Preference, question: Question, rivals: [Site]) -> Figures {
  var ruled_out = List<Span>(), marks = Set<i128>()
  for condition in question.conditions {
    limits = condition.limits()
    ruled_out.extend(ranges.pieces(limits).filter(piece => not condition.allows(piece.low)))
    marks.extend(limits)
  }

  for rival in rivals {
    points = turning_points(question.positions, rival.standings)
    ruled_out.extend(ranges.pieces(points).filter(piece => {
      preference.compare(rival.standings, profile_at(question.positions, piece.low)) is :wins
    }))

    marks.extend(points)
  }

  Figures { spans: ranges.gaps(ruled_out), marks }
}

// How the lines of the wishes file read a column.
data Reading { as_figures: Bool, as_values: Bool }

fn reading_of(plan: Brief, entry: Entry, column: Size) -> Reading {
  var reading = Reading { as_figures: false, as_values: false }
  for at, requirement in plan.requirements {
    if entry.columns.requirements[at] != column { continue }
    match requirement.condition {
      :within(_) | :above(_) | :below(_) => reading.as_figures = true
      :one_of(_) | :none_of(_) => reading.as_values = true
    }
  }

  for at, wish in plan.wishes {
    if entry.columns.wishes[at] != column { continue }
    match wish.goal {
      :figure(_, _) => reading.as_figures = true
      :label(_) => reading.as_values = true
    }
  }

  reading
}

// This is none if nothing reads the column. `rivals` has to be all the other eligible sites, since
// one that this site beats now may beat it once the cell has changed.
pub fn for_column(plan: Brief, entry: Entry, rivals: [Site], column: Size) -> Offer? {
  Reading { as_figures, as_values } = reading_of(plan, entry, column)
  if not as_figures and not as_values { return none }
  if column == entry.columns.name or (as_figures and as_values) { return :not_worked_out }
  if as_values { return :values(values(plan, entry, rivals, column)) }
  question =
    question_for(plan, entry, column) else return :figures(Figures { spans: [], marks: Set() })
  :figures(figures(plan.preference, question, rivals))
}
