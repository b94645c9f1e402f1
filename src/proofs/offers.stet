// Why trying a few figures and values settles them all.
part of offers

spec fn standing_at(position: Position, figure: Number) -> Standing {
  match position {
    :fixed(standing) => standing
    :varying(aim, step) => goal.figure_standing(aim, step, figure)
  }
}

spec fn standings_at(positions: [Position], figure: Number) -> [Standing] {
  positions.map(position => standing_at(position, figure))
}

spec fn all_allow(conditions: [Condition], figure: Int) -> Bool {
  every condition in conditions { goal.is_allowed(figure, condition) }
}

spec fn none_beats(preference: Preference, rivals: [Site], site: [Standing]) -> Bool {
  every rival in rivals { not beats(preference, rival.standings, site) }
}

// Whether the site only draws level with a rival on a wish, or stops being level, at these points.
spec fn turns_only_at(position: Position, rival: Standing, points: [i128]) -> Bool {
  every low: Number {
    every high: Number {
      if low <= high and goal.has_no_point(low, high, points) {
        order.is_same_side(standing_at(position, low), standing_at(position, high), rival)
      }
    }
  }
}

proof fn fares_alike(
  preference: Preference,
  positions: [Position],
  rival: [Standing],
  points: [i128],
  low: Number,
  high: Number,
) {
  require every at in 0..positions.size {
    turns_only_at(positions[at], order.standing(rival, at), points)
  }

  claim if low <= high and goal.has_no_point(low, high, points) {
    beats(preference, rival, standings_at(positions, low))
      == beats(preference, rival, standings_at(positions, high))
  }

  if low <= high and goal.has_no_point(low, high, points) {
    order.margins_are_ignored(
      preference,
      rival,
      standings_at(positions, low),
      standings_at(positions, high),
    )
  }
}

// A requirement is on the column, or else the site meets it.
spec fn is_met_elsewhere(plan: Brief, entry: Entry, column: Size, at: Int) -> Bool {
  entry.columns.requirements.get(at) == column
    or verdict.is_met(plan, entry.columns, entry.cells, at)
}

spec fn varies(plan: Brief, entry: Entry, column: Size, at: Int) -> Bool {
  entry.columns.wishes.get(at) == column
    and plan.wishes.get(at) is some(wish)
    and wish.goal is :figure(_, _)
}

// Whether each wish on the column can compare the site's figure with the other sites'.
spec fn fits_marks(plan: Brief, entry: Entry, column: Size) -> Bool {
  every at in 0..plan.wishes.size {
    not (varies(plan, entry, column, at) and is_odd(plan, entry, at))
  }
}

spec fn is_otherwise_ranked(plan: Brief, entry: Entry, column: Size) -> Bool {
  (every at in 0..plan.requirements.size { is_met_elsewhere(plan, entry, column, at) })
    and every at in 0..plan.wishes.size {
      varies(plan, entry, column, at) or can_judge(plan, entry, at)
    }
}

// Whether the conditions allow just what those of the first `count` requirements on the column do.
spec fn has_conditions(
  plan: Brief,
  entry: Entry,
  column: Size,
  count: Int,
  conditions: [Condition],
) -> Bool {
  count <= plan.requirements.size and every figure: Number {
    all_allow(conditions, figure) == every at in 0..count {
      entry.columns.requirements.get(at) != column
        or goal.is_allowed(figure, plan.requirements[at].condition)
    }
  }
}

spec fn has_positions(plan: Brief, entry: Entry, column: Size, positions: [Position]) -> Bool {
  positions.size <= plan.wishes.size and every at, position in positions {
    match position {
      :fixed(standing) => not varies(plan, entry, column, at)
        and verdict.stands_at(plan, entry.columns, entry.cells, at, standing)
      :varying(aim, step) =>
        varies(plan, entry, column, at) and plan.wishes[at].goal == :figure(aim, step)
    }
  }
}

spec fn is_changed(entry: Entry, column: Size, cell: Str, changed: Entry) -> Bool {
  changed.columns == entry.columns
    and changed.others_marks == entry.others_marks
    and changed.cells.size == entry.cells.size
    and column < entry.cells.size
    and changed.cells[column] == cell
    and every at in 0..entry.cells.size { at == column or changed.cells[at] == entry.cells[at] }
}

// The question says how a row with the figure in it would be judged.
proof fn asks_the_right_question(
  plan: Brief,
  entry: Entry,
  column: Size,
  cell: Str,
  changed: Entry,
  figure: Number,
) {
  require entry.columns.wishes.size == plan.wishes.size
  require is_changed(entry, column, cell, changed), not cell.is_empty()
  require spreadsheet.parse(cell) returns parsed and parsed == figure
  require not is_read_as_values(plan, entry.columns, column)
  claim if changed.profile(plan) returns profile
      and question_for(plan, entry, column) returns asked {
    (profile is not none)
      == (asked is some(question)
        and all_allow(question.conditions, figure)
        and fits_marks(plan, changed, column))
  }

  claim if changed.profile(plan) returns some(standings)
      and question_for(plan, entry, column) returns some(question) {
    standings == standings_at(question.positions, figure)
  }

  prove every at, requirement in plan.requirements {
    verdict.is_met(plan, changed.columns, changed.cells, at)
      == if entry.columns.requirements.get(at) == column {
        goal.is_allowed(figure, requirement.condition)
      } else {
        verdict.is_met(plan, entry.columns, entry.cells, at)
      }
  }

  prove every at in 0..plan.wishes.size {
    can_judge(plan, changed, at)
      == if varies(plan, entry, column, at) {
        not is_odd(plan, changed, at)
      } else {
        can_judge(plan, entry, at)
      }
  }
}
