// Judges one row: the requirements that it misses, or else where it stands on each wish.
import ./brief { Brief, Requirement, Wish }
import ./columns { Columns, cell_of, name_of }
import ./goal { Label }
import ./number
import ./preference { Standing }
import ./ranking { Site }
import ./spreadsheet

pub data Unmet { requirement: Text, cell: Text }
pub data Excluded { name: Text, unmet: List<Unmet> }
pub type Verdict = eligible(Site) | excluded(Excluded)

pub data BadCell { message: Text }

fn bad_number(column: Label, cell: Str, problem: number.Problem) -> BadCell {
  BadCell { message: "{column.text} is `{cell}`, which {problem.message}" }
}

fn check(requirement: Requirement, cell: Str) -> Bool {
  requirement.condition.is_met_by(cell) catch problem {
    fail bad_number(requirement.column, cell, problem)
  }
}

pub fn standing_on(wish: Wish, cell: Str) -> Standing {
  // A blank is refused unless the wish says `blanks last`.
  claim if cell.is_empty() { succeeds == wish.blanks_last }
  claim if not cell.is_empty() {
    if wish.goal.standing(cell) returns standing { succeeds and result == standing } else { fails }
  }

  if cell.is_empty() {
    if wish.blanks_last { return goal.blank_standing }
    fail BadCell {
      message: "{wish.column.text} is blank. Fill it in, or end the wish `{wish.name}` with `blanks last`",
    }
  }

  wish.goal.standing(cell) catch e {
    fail match e {
      number.Problem(problem) => bad_number(wish.column, cell, problem)
      goal.Unlisted(_) => BadCell {
        message: "{wish.column.text} is `{cell}`. Add that or `others` to the wish `{wish.name}`",
      }
    }
  }
}

// Under `blanks last`, a blank is behind every figure and every value, listed or not.
pub proof fn blanks_come_last(wish: Wish, cell: Str) {
  require wish.blanks_last, not cell.is_empty()
  claim if standing_on(wish, cell) returns filled { filled < standing_on(wish, "") }
}

pub spec fn is_met(plan: Brief, columns: Columns, row: [Text], at: Int) -> Bool {
  plan.requirements.get(at) is some(requirement)
    and goal.satisfies(cell_of(columns.requirements, at, row), requirement.condition)
}

pub spec fn is_eligible(plan: Brief, columns: Columns, row: [Text]) -> Bool {
  every at in 0..plan.requirements.size { is_met(plan, columns, row, at) }
}

// Takes the requirement's position. A cell that can't be read doesn't meet it.
pub fn meets(plan: Brief, columns: Columns, row: [Text], requirement: Size) -> Bool {
  claim result == is_met(plan, columns, row, requirement)

  cell = row[columns.requirements[requirement]]
  check(plan.requirements[requirement], cell) catch BadCell(_) { false }
}

pub fn meets_all(plan: Brief, columns: Columns, row: [Text]) -> Bool {
  claim result == is_eligible(plan, columns, row)

  for at in 0..plan.requirements.size {
    if not meets(plan, columns, row, at) { return false }
  }

  true
}

// Whether a wish, given its position, can judge the row's cell and gives it this standing.
pub spec fn stands_at(plan: Brief, columns: Columns, row: [Text], at: Int, standing: Int) -> Bool {
  plan.wishes.get(at) is some(wish)
    and standing_on(wish, cell_of(columns.wishes, at, row)) returns found
    and found == standing
}

// Whether each cell that matters can be read. An ineligible site's wishes don't matter.
pub spec fn is_readable(plan: Brief, columns: Columns, row: [Text]) -> Bool {
  (every at, requirement in plan.requirements {
    goal.can_check(cell_of(columns.requirements, at, row), requirement.condition)
  })
    and if is_eligible(plan, columns, row) {
      every at, wish in plan.wishes { standing_on(wish, cell_of(columns.wishes, at, row)) succeeds }
    }
}

// Whether each wish about a figure finds a figure or a blank.
pub spec fn wishes_find_figures(plan: Brief, columns: Columns, row: [Text]) -> Bool {
  every at, wish in plan.wishes {
    cell = cell_of(columns.wishes, at, row)
    wish.goal is :label(_) or cell.is_empty() or spreadsheet.parse(cell) returns _
  }
}

// The site has the row's name and cells, and each standing comes from the cell that's shown for it.
pub spec fn is_site_of(plan: Brief, columns: Columns, row: [Text], site: Site) -> Bool {
  site.name == name_of(columns, row)
    and site.cells.size == plan.wishes.size
    and site.standings.size == plan.wishes.size
    and wishes_find_figures(plan, columns, row)
    and every at, wish in plan.wishes {
      site.cells[at] == cell_of(columns.wishes, at, row)
        and standing_on(wish, site.cells[at]) returns standing
        and standing == site.standings[at]
    }
}

// Whether `unmet` has just what the row misses of the first `count` requirements, in order.
spec fn lists_misses(
  plan: Brief,
  columns: Columns,
  row: [Text],
  count: Int,
  unmet: [Unmet],
) -> Bool {
  missed = range_list(0, count).filter(at => not is_met(plan, columns, row, at))
  unmet.size == missed.size and every index, at in missed {
    plan.requirements.get(at)?.written == unmet[index].requirement
      and cell_of(columns.requirements, at, row) == unmet[index].cell
  }
}

pub spec fn is_exclusion_of(plan: Brief, columns: Columns, row: [Text], site: Excluded) -> Bool {
  site.name == name_of(columns, row)
    and lists_misses(plan, columns, row, plan.requirements.size, site.unmet)
}

// An ineligible site's wishes aren't read, so their cells may hold anything.
pub fn judge(plan: Brief, columns: Columns, row: [Text]) -> Verdict {
  proved require columns.wishes.size == plan.wishes.size
  claim succeeds == is_readable(plan, columns, row)
  claim if succeeds { (result is :eligible(_)) == is_eligible(plan, columns, row) }
  claim if succeeds and result is :eligible(site) { is_site_of(plan, columns, row, site) }
  claim if succeeds and result is :excluded(site) { is_exclusion_of(plan, columns, row, site) }

  name = row[columns.name]
  var unmet = List<Unmet>()
  for at, requirement in plan.requirements {
    invariant lists_misses(plan, columns, row, at, unmet)
    invariant unmet.is_empty() == every done in 0..at { is_met(plan, columns, row, done) }

    invariant every done in 0..at {
      goal.can_check(cell_of(columns.requirements, done, row), plan.requirements[done].condition)
    }

    cell = row[columns.requirements[at]]
    if not check(requirement, cell) { unmet.push(Unmet { requirement: requirement.written, cell }) }
  }

  if not unmet.is_empty() { return :excluded(Excluded { name, unmet }) }
  cells = columns.wishes.map(at => row[at])
  standings = List.filled_by(cells.size, at => standing_on(plan.wishes[at], cells[at]))

  // A wish about a figure gives a standing only to a figure or a blank. This is part of
  // `is_site_of`, whose proof takes much longer without it as a step.
  prove wishes_find_figures(plan, columns, row)
  :eligible(Site { name, standings, cells })
}
