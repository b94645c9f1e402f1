// Works out what one cell of a site could be set to, for the site to be unbeaten.
import unicode
import ./brief { Brief }
import ./entry { Entry, can_judge, is_odd }
import ./goal { Aim, Condition, Label, Span, Step }
import ./number { Number }
import ./preference { Preference, Profile, Standing, beats }
import ./preference as order
import ./ranges { covers }
import ./ranking { Site }
import ./reading { is_listed, is_read_as_figures, is_read_as_values, reading_of }
import ./spreadsheet { Mark }
import ./verdict

part proofs/offers

pub type Offer = not_worked_out | values(Values) | figures(Figures, Mark)
pub data ColumnOffer { column: Text, offer: Offer }

// `listed` is in byte order.
pub data Values { listed: List<Text>, any_unlisted: Bool }

// `spans` is lowest first. `points` has the figures that their ends should be put in terms of.
pub data Figures { spans: List<Span>, points: Set<i128> }

// No line can tell one unlisted value from another, so this one stands for them all.
fn an_unlisted_value(labels: [Label]) -> Text {
  claim not result.is_empty() and not goal.is_among(labels, unicode.name_key(result))

  var text = "?"
  while goal.lists(labels, Label(text)) { text += "?" }
  text
}

// Whether the row would be ranked, and in the top layer.
fn is_unbeaten(plan: Brief, entry: Entry, rivals: [Site]) -> Bool {
  claim result
    == (entry.profile(plan) is some(standings)
      and every rival in rivals { not beats(plan.preference, rival.standings, standings) })

  standings = entry.profile(plan) else return false
  rivals.all(rival => plan.preference.compare(rival.standings, standings) is not :wins)
}

// Keeps the first spelling of each value.
fn distinct(labels: [Label]) -> List<Label> {
  claim every key: Text {
    result.count(label => label.key == key) == Int(goal.is_among(labels, key))
  }

  var kept = List<Label>(), seen = Set<Text>()
  for at, next in labels {
    invariant every key: Text { seen.has(key) == goal.is_among(labels[..at], key) }
    invariant every key: Text { kept.count(label => label.key == key) == Int(seen.has(key)) }

    if seen.add(next.key) { kept.push(next) }
  }

  kept
}

fn would_do(plan: Brief, entry: Entry, rivals: [Site], column: Size, value: Str) -> Bool {
  changed = entry.with_cell(column, value)
  is_unbeaten(plan, changed, rivals) and not changed.repeats_header()
}

// Tries each value in the cell.
fn values(plan: Brief, entry: Entry, rivals: [Site], column: Size, labels: [Label]) -> Values {
  listed = labels
    .filter(label => would_do(plan, entry, rivals, column, label.text))
    .map(label => label.text)

  any_unlisted = is_unbeaten(plan, entry.with_cell(column, an_unlisted_value(labels)), rivals)
  Values { listed: listed.sorted(), any_unlisted }
}

// Where the site stands on a wish, as the figure in one cell varies.
type Position = fixed(Standing) | varying(Aim, Step)

// All that depends on the figure: the conditions on its column, and a position for each wish.
data Question { conditions: List<Condition>, positions: List<Position> }

// This is none if another cell keeps the site from being ranked, whatever the figure.
fn question_for(plan: Brief, entry: Entry, column: Size) -> Question? {
  claim (result is not none) == is_otherwise_ranked(plan, entry, column)
  claim if result is some(question) {
    has_conditions(plan, entry, column, plan.requirements.size, question.conditions)
      and question.positions.size == plan.wishes.size
      and has_positions(plan, entry, column, question.positions)
  }

  var conditions = List<Condition>(), positions = List<Position>()
  for at, requirement in plan.requirements {
    // So far, no other cell has made the site ineligible.
    invariant every done in 0..at { is_met_elsewhere(plan, entry, column, done) }

    if entry.columns.requirements[at] == column {
      conditions.push(requirement.condition)
    } else if not verdict.meets(plan, entry.columns, entry.cells, at) {
      return none
    }
  }

  for at, wish in plan.wishes {
    // Each wish so far has a position, which varies only if it reads the column.
    invariant positions.size == at and has_positions(plan, entry, column, positions)

    if entry.columns.wishes[at] == column and wish.goal is :figure(aim, step) {
      positions.push(:varying(aim, step))
    } else {
      positions.push(:fixed(try entry.standing(plan, at)))
    }
  }

  Question { conditions, positions }
}

fn profile_at(positions: [Position], figure: Number) -> Profile {
  claim result == standings_at(positions, figure)

  positions.map(position => match position {
    :fixed(standing) => standing
    :varying(aim, step) => goal.figure_standing(aim, step, figure)
  })
}

// The only figures at which the site's outcome against a rival can change.
fn turning_points(positions: [Position], rival: [Standing]) -> List<i128> {
  claim every at in 0..positions.size {
    turns_only_at(positions[at], order.standing(rival, at), result)
  }

  var points = List<i128>()
  for at, position in positions {
    invariant every done in 0..at {
      turns_only_at(positions[done], order.standing(rival, done), points)
    }

    if position is :varying(aim, step) { points.extend(goal.turning_points(aim, step, rival[at])) }
  }

  points.sort()
  points.dedup()
  points
}

fn disallowed(condition: Condition) -> List<Span> {
  claim every figure: Number { covers(result, figure) != goal.is_allowed(figure, condition) }

  ranges.pieces(condition.limits()).filter(piece => not condition.allows(piece.low))
}

// The figures at which a rival beats the site. One figure settles the whole stretch between two
// turning points.
fn beaten(
  preference: Preference,
  positions: [Position],
  rival: [Standing],
  points: [i128],
) -> List<Span> {
  proved require every at in 0..positions.size {
    turns_only_at(positions[at], order.standing(rival, at), points)
  }

  claim every figure: Number {
    covers(result, figure) == beats(preference, rival, standings_at(positions, figure))
  }

  pieces = ranges.pieces(points)
  prove every piece in pieces {
    every figure: Number {
      if piece.low <= figure <= piece.high {
        beats(preference, rival, standings_at(positions, figure))
          == beats(preference, rival, standings_at(positions, piece.low))
      }
    }
  } by {
    fares_alike(preference, positions, rival, points, piece.low, figure)
  }

  pieces.filter(piece => preference.compare(rival, profile_at(positions, piece.low)) is :wins)
}

// Each condition and each rival rules out some figures, and the rest will do. A rival is only
// tried at its own few turning points, since trying it at everyone's would take quadratic time.
fn figures(preference: Preference, question: Question, rivals: [Site]) -> Figures {
  claim ranges.are_separate(result.spans)
  claim every figure: Number {
    covers(result.spans, figure)
      == (all_allow(question.conditions, figure)
        and none_beats(preference, rivals, standings_at(question.positions, figure)))
  }

  var ruled_out = List<Span>(), all_points = Set<i128>()
  for at, condition in question.conditions {
    invariant every figure: Number {
      covers(ruled_out, figure) != all_allow(question.conditions[..at], figure)
    }

    ruled_out.extend(disallowed(condition))
    all_points.extend(condition.limits())
  }

  for at, rival in rivals {
    invariant every figure: Number {
      covers(ruled_out, figure)
        != (all_allow(question.conditions, figure)
          and none_beats(preference, rivals[..at], standings_at(question.positions, figure)))
    }

    points = turning_points(question.positions, rival.standings)
    ruled_out.extend(beaten(preference, question.positions, rival.standings, points))
    all_points.extend(points)
  }

  Figures { spans: ranges.gaps(ruled_out), points: all_points }
}

// This is none if nothing reads the column.
fn for_column(plan: Brief, entry: Entry, rivals: [Site], column: Size) -> Offer? {
  spec as_figures = is_read_as_figures(plan, entry.columns, column)
  spec as_values = is_read_as_values(plan, entry.columns, column)
  claim (result is not none) == (as_figures or as_values)
  claim if result is some(offer) {
    (offer is :not_worked_out) == (column == entry.columns.name or (as_figures and as_values))
  }

  // A listed value is offered exactly if it would do. One that's unlisted stands for the others.
  claim if result is some(:values(found)) {
    labels = distinct(reading_of(plan, entry.columns, column).listed)
    not as_figures
      and found.listed
        == labels
          .filter(label => would_do(plan, entry, rivals, column, label.text))
          .map(label => label.text)
          .sorted()
      and found.any_unlisted
        == is_unbeaten(plan, entry.with_cell(column, an_unlisted_value(labels)), rivals)
  }

  claim if result is some(:figures(found, mark)) {
    not as_values and ranges.are_separate(found.spans) and mark == entry.mark_for(column)
  }

  reading = reading_of(plan, entry.columns, column)
  if not reading.as_figures() and not reading.as_values { return none }
  if column == entry.columns.name or (reading.as_figures() and reading.as_values) {
    return :not_worked_out
  }

  if reading.as_values {
    return :values(values(plan, entry, rivals, column, distinct(reading.listed)))
  }

  mark = entry.mark_for(column)
  question = question_for(plan, entry, column)
    else return :figures(Figures { spans: [], points: Set() }, mark)
  :figures(figures(plan.preference, question, rivals), mark)
}

// Returns an offer for each column that's read, in the header's order. The rivals are all the other
// eligible sites, since one that this site beats now may beat it once a cell has changed.
pub fn for_site(plan: Brief, entry: Entry, eligible: [Site]) -> List<ColumnOffer> {
  rivals = eligible.filter(site => site.name != entry.name())
  var found = List<ColumnOffer>()
  for at, name in entry.header.names {
    if for_column(plan, entry, rivals, at) is some(offer) {
      found.push(ColumnOffer { column: name.text, offer })
    }
  }

  found
}

// A cell that isn't blank leaves the site unbeaten exactly if it's a figure in an offered range,
// and no wish would compare it with figures of another mark. With the offer's mark, none would.
pub proof fn the_right_figures_are_offered(
  plan: Brief,
  entry: Entry,
  rivals: [Site],
  column: Size,
  cell: Str,
) {
  require entry.columns.wishes.size == plan.wishes.size, not cell.is_empty()
  claim if for_column(plan, entry, rivals, column) returns some(:figures(found, mark))
      and entry.with_cell(column, cell) returns changed
      and is_unbeaten(plan, changed, rivals) returns is_in {
    (if spreadsheet.parse(cell) returns figure {
      is_in == (covers(found.spans, figure) and fits_marks(plan, changed, column))
        and if spreadsheet.mark_of(cell) == mark { is_in == covers(found.spans, figure) }
    }) and if spreadsheet.parse(cell) fails { not is_in }
  }

  if for_column(plan, entry, rivals, column) returns some(:figures(_, _))
      and entry.with_cell(column, cell) returns changed {
    if spreadsheet.parse(cell) returns figure {
      asks_the_right_question(plan, entry, column, cell, changed, figure)
    }
  }
}

// Trying one spelling of a value settles them all, and so does trying one unlisted value.
pub proof fn like_values_fare_alike(
  plan: Brief,
  entry: Entry,
  rivals: [Site],
  column: Size,
  one: Str,
  other: Str,
) {
  require entry.columns.wishes.size == plan.wishes.size, not one.is_empty(), not other.is_empty()
  require not is_read_as_figures(plan, entry.columns, column)
  require unicode.name_key(one) == unicode.name_key(other)
    or not (is_listed(plan, entry.columns, column, unicode.name_key(one))
      or is_listed(plan, entry.columns, column, unicode.name_key(other)))
  claim if entry.with_cell(column, one) returns a
      and entry.with_cell(column, other) returns b
      and (every at in 0..plan.wishes.size {
        a.standing(plan, at) returns _ and b.standing(plan, at) returns _
      })
      and is_unbeaten(plan, a, rivals) returns a_is_in
      and is_unbeaten(plan, b, rivals) returns b_is_in {
    a_is_in == b_is_in
  }

  if entry.with_cell(column, one) returns a
      and entry.with_cell(column, other) returns b
      and (every at in 0..plan.wishes.size {
        a.standing(plan, at) returns _ and b.standing(plan, at) returns _
      })
      and a.profile(plan) returns a_profile
      and b.profile(plan) returns b_profile {
    // The two rows meet the same requirements.
    prove every at in 0..plan.requirements.size {
      verdict.is_met(plan, a.columns, a.cells, at) == verdict.is_met(plan, b.columns, b.cells, at)
    }

    // Each wish gives them the same standing, or refuses them both.
    prove every at in 0..plan.wishes.size { a.standing(plan, at) == b.standing(plan, at) }

    prove every at in 0..plan.wishes.size { can_judge(plan, a, at) == can_judge(plan, b, at) }

    // So the rivals see no difference.
    prove (a_profile is none) == (b_profile is none)
    prove a_profile == b_profile
  }
}
