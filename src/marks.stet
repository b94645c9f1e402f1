// The figures in a column must all have the same mark, since one that differs is probably a slip.
import ./brief { Brief }
import ./columns { Columns, name_of }
import ./header { Header, is_second_header }
import ./reading { Reading, reading_of, requires_figure, wishes_for_figure }
import ./sheet { Problem, Row, Sheet }
import ./spreadsheet { Mark, mark_of }
import ./verdict { is_eligible, meets_all }

// Whether a row has a figure in a column that's read as one. An ineligible site's wishes don't
// count.
pub spec fn is_checked(plan: Brief, columns: Columns, row: [Text], column: Int) -> Bool {
  row.get(column) is some(cell)
    and spreadsheet.parse(cell) succeeds
    and (requires_figure(plan, columns, column)
      or (wishes_for_figure(plan, columns, column) and is_eligible(plan, columns, row)))
}

pub spec fn mark_at(row: [Text], column: Int) -> Mark { mark_of(row.get(column) else "") }

pub spec fn has_one_mark(plan: Brief, columns: Columns, rows: [Row], column: Int) -> Bool {
  every a in rows {
    every b in rows {
      if is_checked(plan, columns, a.cells, column) and is_checked(plan, columns, b.cells, column) {
        mark_at(a.cells, column) == mark_at(b.cells, column)
      }
    }
  }
}

pub spec fn marks_agree(plan: Brief, columns: Columns, sheet: Sheet) -> Bool {
  opaque
  every column in 0..sheet.header.names.size { has_one_mark(plan, columns, sheet.rows, column) }
}

// A row of the wrong length may have shifted cells, and a second header has only names.
spec fn is_site_row(header: Header, row: [Text]) -> Bool {
  row.size == header.names.size and not is_second_header(header, row)
}

pub spec fn has_only_sites(sheet: Sheet) -> Bool {
  opaque
  every row in sheet.rows { is_site_row(sheet.header, row.cells) }
}

// Finds the first wanted site's row that has a figure in a column, in a cell that's checked as one.
fn find_figure(
  sheet: Sheet,
  plan: Brief,
  columns: Columns,
  reading: Reading,
  is_wanted: fn([Text]) -> Bool,
) -> Size? {
  claim if result is some(at) {
    at < sheet.rows.size and is_site_row(sheet.header, sheet.rows[at].cells)
  }

  if not reading.as_figures() { return none }
  sheet.rows.find_where(row => {
    row.cells.size == sheet.header.names.size
      and is_wanted(row.cells)
      and (reading.is_required_figure or meets_all(plan, columns, row.cells))
      and spreadsheet.is_figure(row.cells[reading.column])
      and not sheet.header.is_repeated_by(row.cells)
  })
}

// A column gets one problem at most, since the first figure may be the slip and all the rest right.
fn mixed_marks(sheet: Sheet, plan: Brief, columns: Columns, column: Size) -> Problem? {
  claim if has_only_sites(sheet) {
    (result is none) == has_one_mark(plan, columns, sheet.rows, column)
  }

  // If every row is a site's, the searches below pass over none.
  prove if has_only_sites(sheet) {
    every row in sheet.rows {
      row.cells.size == sheet.header.names.size and not sheet.header.is_repeated_by(row.cells)
    }
  }

  reading = reading_of(plan, columns, column)

  // This is only for speed. It saves checking the requirements again in a column with no marks.
  _ = try find_figure(sheet, plan, columns, reading, row => mark_of(row[column]) is not :unmarked)

  first = sheet.rows[try find_figure(sheet, plan, columns, reading, _ => true)]
  mark = mark_of(first.cells[column])
  odd = sheet.rows[
    try find_figure(sheet, plan, columns, reading, row => mark_of(row[column]) != mark)
  ]
  name = sheet.header.names[column].text
  Problem {
    line: odd.line,
    message: "{name} is `{odd.cells[column]}` here, but `{first.cells[column]}` on "
      + "line {first.line}. Give all its figures the same mark, or none",
  }
}

pub fn mixed_columns(sheet: Sheet, plan: Brief, columns: Columns) -> List<Problem> {
  claim if has_only_sites(sheet) { result.is_empty() == marks_agree(plan, columns, sheet) }

  var problems = List<Problem>()
  for column in 0..sheet.header.names.size {
    invariant if has_only_sites(sheet) {
      problems.is_empty()
        == every done in 0..column { has_one_mark(plan, columns, sheet.rows, done) }
    }

    if mixed_marks(sheet, plan, columns, column) is some(problem) { problems.push(problem) }
  }

  problems
}

pub spec fn is_others_mark(
  plan: Brief,
  columns: Columns,
  rows: [Row],
  column: Int,
  name: Str,
  mark: Mark?,
) -> Bool {
  opaque
  if mark is some(found) {
    any row in rows {
      name_of(columns, row.cells) != name
        and is_checked(plan, columns, row.cells, column)
        and mark_at(row.cells, column) == found
    }
  } else {
    every row in rows {
      name_of(columns, row.cells) == name or not is_checked(plan, columns, row.cells, column)
    }
  }
}

// The mark that the other sites hold one site's figure to, if any of theirs is checked.
pub fn others_mark(sheet: Sheet, plan: Brief, columns: Columns, column: Size, name: Str) -> Mark? {
  claim if has_only_sites(sheet) {
    is_others_mark(plan, columns, sheet.rows, column, name, result)
  }

  reading = reading_of(plan, columns, column)
  at = try find_figure(sheet, plan, columns, reading, row => row[columns.name] != name)
  mark_of(sheet.rows[at].cells[column])
}
