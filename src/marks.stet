// The figures in a column must all have the same mark, since one that differs is probably a slip.
part of candidates

fn is_required_figure(plan: Brief, columns: Columns, column: Size) -> Bool {
  for at, requirement in plan.requirements {
    if columns.requirements[at] == column
        and requirement.condition is not :one_of(_) | :none_of(_) {
      return true
    }
  }

  false
}

fn is_wished_figure(plan: Brief, columns: Columns, column: Size) -> Bool {
  for at, wish in plan.wishes {
    if columns.wishes[at] == column and wish.goal is :figure(_, _) { return true }
  }

  false
}

fn meets_all(plan: Brief, columns: Columns, row: [Text]) -> Bool {
  for at, requirement in plan.requirements {
    is_met = meets(requirement, row[columns.requirements[at]]) catch BadCell(_) { false }
    if not is_met { return false }
  }

  true
}

// Finds the first wanted row that has a figure in a column, in a cell that's checked as one. A row
// of the wrong length is passed over, since its cells may have shifted.
// shifted.
fn Sheet.find_figure(
  self,
  plan: Brief,
  columns: Columns,
  column: Size,
  is_wanted: fn([Text]) -> Bool,
) -> Size? {
  is_required = is_required_figure(plan, columns, column)
  if not is_required and not is_wished_figure(plan, columns, column) { return none }
  @rows.find_where(row => {
    row.cells.size == @header.size
      and is_wanted(row.cells)
      and (is_required or meets_all(plan, columns, row.cells))
      and spreadsheet.is_figure(row.cells[column])
  })
}

// A column gets one problem at most, since the first figure may be the slip and all the rest right.
fn Sheet.mixed_marks(self, plan: Brief, columns: Columns, column: Size) -> Problem? {
  // This is only for speed. It saves checking the requirements again in a column with no marks.
  _ = try @find_figure(plan, columns, column, row => mark_of(row[column]) is not :unmarked)

  first = @rows[try @find_figure(plan, columns, column, _ => true)]
  mark = mark_of(first.cells[column])
  odd = @rows[try @find_figure(plan, columns, column, row => mark_of(row[column]) != mark)]
  Problem {
    line: odd.line,
    message: "{@header[column].text} is `{odd.cells[column]}` here, but `{first.cells[column]}` on "
      + "line {first.line}. Give all its figures the same mark, or none",
  }
}

// The mark that the other sites hold one site's figure to, if any of theirs is checked.
fn Sheet.others_mark(self, plan: Brief, columns: Columns, column: Size, name: Str) -> Mark? {
  at = try @find_figure(plan, columns, column, row => row[columns.name] != name)
  mark_of(@rows[at].cells[column])
}

// Whether a wish finds a figure that can't be compared with the other sites'. That's allowed only
// while the site is ineligible.
fn Entry.has_odd_mark(self, plan: Brief, wish: Size) -> Bool {
  cell = @wish_cell(wish)
  plan.wishes[wish].goal is :figure(_, _)
    and not cell.is_empty()
    and @others_marks[wish] is some(mark)
    and mark_of(cell) != mark
}
