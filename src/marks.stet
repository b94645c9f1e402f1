// The figures in a column must all have the same mark, since one that differs is probably a slip.
part of candidates

spec fn requires_figure(plan: Brief, columns: Columns, column: Int) -> Bool {
  any at, requirement in plan.requirements {
    columns.requirements.get(at) == column
      and requirement.condition is :within(_) | :above(_) | :below(_)
  }
}

spec fn wishes_for_figure(plan: Brief, columns: Columns, column: Int) -> Bool {
  any at, wish in plan.wishes {
    columns.wishes.get(at) == column and wish.goal is :figure(_, _)
  }
}

// Whether a row has a figure in a column that's read as one. An ineligible site's wishes don't
// count.
spec fn is_checked(plan: Brief, columns: Columns, row: [Text], column: Int) -> Bool {
  row.get(column) is some(cell)
    and spreadsheet.parse(cell) succeeds
    and (requires_figure(plan, columns, column)
      or (wishes_for_figure(plan, columns, column) and is_eligible(plan, columns, row)))
}

spec fn mark_at(row: [Text], column: Int) -> Mark { mark_of(row.get(column) else "") }

spec fn has_one_mark(plan: Brief, columns: Columns, rows: [Row], column: Int) -> Bool {
  every a in rows {
    every b in rows {
      if is_checked(plan, columns, a.cells, column) and is_checked(plan, columns, b.cells, column) {
        mark_at(a.cells, column) == mark_at(b.cells, column)
      }
    }
  }
}

spec fn marks_agree(plan: Brief, columns: Columns, sheet: Sheet) -> Bool {
  opaque
  every column in 0..sheet.header.names.size { has_one_mark(plan, columns, sheet.rows, column) }
}

// A row of the wrong length may have shifted cells, and a second header has only names.
spec fn is_site_row(header: Header, row: [Text]) -> Bool {
  row.size == header.names.size and not is_second_header(header, row)
}

spec fn has_only_sites(sheet: Sheet) -> Bool {
  opaque
  every row in sheet.rows { is_site_row(sheet.header, row.cells) }
}

fn is_required_figure(plan: Brief, columns: Columns, column: Size) -> Bool {
  claim result == requires_figure(plan, columns, column)

  for at, requirement in plan.requirements {
    if columns.requirements[at] == column
        and requirement.condition is not :one_of(_) | :none_of(_) {
      return true
    }
  }

  false
}

fn is_wished_figure(plan: Brief, columns: Columns, column: Size) -> Bool {
  claim result == wishes_for_figure(plan, columns, column)

  for at, wish in plan.wishes {
    if columns.wishes[at] == column and wish.goal is :figure(_, _) { return true }
  }

  false
}

// Finds the first wanted site's row that has a figure in a column, in a cell that's checked as one.
fn find_figure(
  sheet: Sheet,
  plan: Brief,
  columns: Columns,
  column: Size,
  is_wanted: fn([Text]) -> Bool,
) -> Size? {
  claim if result is some(at) {
    at < sheet.rows.size and is_site_row(sheet.header, sheet.rows[at].cells)
  }

  is_required = is_required_figure(plan, columns, column)
  if not is_required and not is_wished_figure(plan, columns, column) { return none }
  sheet.rows.find_where(row => {
    row.cells.size == sheet.header.names.size
      and is_wanted(row.cells)
      and (is_required or meets_all(plan, columns, row.cells))
      and spreadsheet.is_figure(row.cells[column])
      and not sheet.header.is_repeated_by(row.cells)
  })
}

// A column gets one problem at most, since the first figure may be the slip and all the rest right.
fn mixed_marks(sheet: Sheet, plan: Brief, columns: Columns, column: Size) -> Problem? {
  claim if has_only_sites(sheet) {
    (result is none) == has_one_mark(plan, columns, sheet.rows, column)
  }

  // If every row is a site's, the searches below pass over none.
  prove if has_only_sites(sheet) {
    every row in sheet.rows {
      row.cells.size == sheet.header.names.size and not sheet.header.is_repeated_by(row.cells)
    }
  }

  // This is only for speed. It saves checking the requirements again in a column with no marks.
  _ = try find_figure(sheet, plan, columns, column, row => mark_of(row[column]) is not :unmarked)

  first = sheet.rows[try find_figure(sheet, plan, columns, column, _ => true)]
  mark = mark_of(first.cells[column])
  odd = sheet.rows[
    try find_figure(sheet, plan, columns, column, row => mark_of(row[column]) != mark)
  ]
  name = sheet.header.names[column].text
  Problem {
    line: odd.line,
    message: "{name} is `{odd.cells[column]}` here, but `{first.cells[column]}` on "
      + "line {first.line}. Give all its figures the same mark, or none",
  }
}

fn mixed_columns(sheet: Sheet, plan: Brief, columns: Columns) -> List<Problem> {
  claim if has_only_sites(sheet) { result.is_empty() == marks_agree(plan, columns, sheet) }

  var problems = List<Problem>()
  for column in 0..sheet.header.names.size {
    invariant if has_only_sites(sheet) {
      problems.is_empty()
        == every done in 0..column { has_one_mark(plan, columns, sheet.rows, done) }
    }

    if mixed_marks(sheet, plan, columns, column) is some(problem) { problems.push(problem) }
  }

  problems
}

spec fn is_others_mark(
  plan: Brief,
  columns: Columns,
  rows: [Row],
  column: Int,
  name: Str,
  mark: Mark?,
) -> Bool {
  if mark is some(found) {
    any row in rows {
      name_of(columns, row.cells) != name
        and is_checked(plan, columns, row.cells, column)
        and mark_at(row.cells, column) == found
    }
  } else {
    every row in rows {
      name_of(columns, row.cells) == name or not is_checked(plan, columns, row.cells, column)
    }
  }
}

spec fn has_others_marks(plan: Brief, rows: [Row], entry: Entry) -> Bool {
  opaque
  name = name_of(entry.columns, entry.cells)
  entry.others_marks.size == entry.header.names.size and every column, mark in entry.others_marks {
    is_others_mark(plan, entry.columns, rows, column, name, mark)
  }
}

// The mark that the other sites hold one site's figure to, if any of theirs is checked.
fn others_mark(sheet: Sheet, plan: Brief, columns: Columns, column: Size, name: Str) -> Mark? {
  claim if has_only_sites(sheet) {
    is_others_mark(plan, columns, sheet.rows, column, name, result)
  }

  at = try find_figure(sheet, plan, columns, column, row => row[columns.name] != name)
  mark_of(sheet.rows[at].cells[column])
}

// The mark to write a new figure with, in one of the site's cells.
pub fn Entry.mark_for(self, column: Size) -> Mark {
  own = @cells[column]
  @others_marks[column] else if spreadsheet.is_figure(own) { mark_of(own) } else { :unmarked }
}

// Whether a wish finds a figure that can't be compared with the other sites'. That's allowed only
// while the site is ineligible.
pub spec fn is_odd(plan: Brief, entry: Entry, at: Int) -> Bool {
  cell = cell_of(entry.columns.wishes, at, entry.cells)
  plan.wishes.get(at) is some(wish)
    and wish.goal is :figure(_, _)
    and not cell.is_empty()
    and entry.columns.wishes.get(at) is some(column)
    and entry.others_marks.get(column) is some(some(mark))
    and mark_of(cell) != mark
}

fn Entry.has_odd_mark(self, plan: Brief, wish: Size) -> Bool {
  claim result == is_odd(plan, self, wish)

  cell = @wish_cell(wish)
  plan.wishes[wish].goal is :figure(_, _)
    and not cell.is_empty()
    and @others_marks[@columns.wishes[wish]] is some(mark)
    and mark_of(cell) != mark
}

// Whether a wish, given its position, would read a cell as a figure.
spec fn has_figure_for(plan: Brief, at: Int, cell: Str) -> Bool {
  plan.wishes.get(at) is some(wish) and wish.goal is :figure(_, _) and not cell.is_empty()
}

// Whether it would find different marks on a cell and on a rival's.
spec fn would_mix(plan: Brief, at: Int, cell: Str, rival: Site) -> Bool {
  has_figure_for(plan, at, cell)
    and has_figure_for(plan, at, rival.cells.get(at) else "")
    and mark_of(cell) != mark_at(rival.cells, at)
}

// No wish finds different marks on any two of the sites that are ranked.
pub proof fn marks_are_never_mixed(
  plan: Brief,
  text: Str,
  name: Text?,
  a: Site,
  b: Site,
  at: Size,
) {
  claim if read(text, plan, name) returns found
      and found.eligible.has(a)
      and found.eligible.has(b) {
    not would_mix(plan, at, a.cells.get(at) else "", b)
  }

  if read(text, plan, name) returns found
      and found.eligible.has(a)
      and found.eligible.has(b)
      and read_sheet(text) returns sheet
      and find_columns(sheet.header, plan) returns columns
      and columns.wishes.get(at) is some(column) {
    comes_from_checked_row(plan, columns, sheet.rows, found, a, at, column)
    comes_from_checked_row(plan, columns, sheet.rows, found, b, at, column)
    column_agrees(plan, columns, sheet, column)
  }
}

// Nor can it judge the chosen site by a figure whose mark isn't a rival's, whatever the cells are
// changed to.
pub proof fn rivals_marks_are_never_mixed(
  plan: Brief,
  text: Str,
  name: Text,
  cells: List<Text>,
  rival: Site,
  at: Size,
) {
  claim if read(text, plan, name) returns found
      and found.chosen is some(entry)
      and found.eligible.has(rival)
      and rival.name != name_of(entry.columns, entry.cells)
      and can_judge(plan, Entry { ..entry, cells }, at) {
    not would_mix(plan, at, cell_of(entry.columns.wishes, at, cells), rival)
  }

  if read(text, plan, name) returns found
      and found.chosen is some(entry)
      and found.eligible.has(rival)
      and read_sheet(text) returns sheet
      and find_columns(sheet.header, plan) returns columns
      and columns.wishes.get(at) is some(column) {
    comes_from_checked_row(plan, columns, sheet.rows, found, rival, at, column)
    column_agrees(plan, columns, sheet, column)
    others_mark_is_everyones(plan, sheet.rows, entry, column)
    prove if rival.name != name_of(columns, entry.cells)
        and has_figure_for(plan, at, rival.cells.get(at) else "") {
      entry.others_marks.get(column) is some(some(mark)) and mark == mark_at(rival.cells, at)
    }
  }
}

// A figure that's written with the offered mark matches every other site's that's checked, whether
// by a wish or only by a requirement.
pub proof fn the_offered_mark_is_everyones(plan: Brief, text: Str, name: Text, column: Size) {
  claim if read(text, plan, name) returns found
      and found.chosen is some(entry)
      and read_sheet(text) returns sheet
      and entry.mark_for(column) returns mark {
    every row in sheet.rows {
      if name_of(entry.columns, row.cells) != name_of(entry.columns, entry.cells)
          and is_checked(plan, entry.columns, row.cells, column) {
        mark_at(row.cells, column) == mark
      }
    }
  }

  if read(text, plan, name) returns found
      and found.chosen is some(entry)
      and read_sheet(text) returns sheet
      and find_columns(sheet.header, plan) returns columns
      and column < sheet.header.names.size {
    column_agrees(plan, columns, sheet, column)
    others_mark_is_everyones(plan, sheet.rows, entry, column)
  }
}
