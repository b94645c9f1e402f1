// Takes a sites file through each step of reading it, and states what holds of the whole.
import csv
import unicode
import ./brief { Brief }
import ./columns { BadHeader, Columns, cell_of, find_columns, name_key_of, name_of }
import ./entry { Entry, can_judge, find_entry, has_others_marks }
import ./goal { Label }
import ./header { is_second_header }
import ./marks { has_one_mark, is_checked, mark_at, marks_agree }
import ./ranking { Site }
import ./screening {
  BadSites, Sites, accounts_for, are_sound, has_name, is_by_name, is_listed_once, screen,
}
import ./sheet { Problem, Row, Sheet, have_same_rows, read_joined_at, read_sheet }
import ./spreadsheet { mark_of }
import ./verdict { is_eligible, is_site_of }
import ./warnings { warnings_for, warns_of }

part proofs/candidates

// `chosen` is the site that was asked for by name, if there is one.
pub data Candidates { sites: Sites, warnings: List<Text>, chosen: Entry? }

fn one_problem(line: Int, message: Str) -> BadSites {
  BadSites { problems: [Problem { line, message }] }
}

// If the mistake is a second header, the user is told that, along with any other bad rows. That
// takes a file whose rows can be checked, so otherwise it's reported like any other mistake.
fn invalid_csv(text: Str, plan: Brief, mistake: csv.ParseError) -> BadSites {
  csv_problem = one_problem(mistake.line, "{mistake.kind.message()}")
  sheet = read_joined_at(text, mistake.line) else return csv_problem
  columns = find_columns(sheet.header, plan) catch BadHeader(_) { return csv_problem }
  _ = screen(plan, columns, sheet) catch bad_rows { return bad_rows }
  panic("a second header is always refused")
}

pub fn read(text: Str, plan: Brief, chosen_name: Text? = none) -> Candidates {
  // Valid CSV is refused only for a missing or repeated column, an unsound row or mixed marks.
  claim succeeds
    == (read_sheet(text) returns sheet
      and find_columns(sheet.header, plan) returns columns
      and are_sound(plan, columns, sheet, sheet.rows.size)
      and marks_agree(plan, columns, sheet))
  claim if succeeds {
    is_by_name(result.sites.excluded) and ranking.have_own_names(result.sites.eligible)
  }

  claim if succeeds {
    read_sheet(text) returns sheet
      and find_columns(sheet.header, plan) returns columns
      and accounts_for(plan, columns, sheet.rows, result.sites)
  }

  // The chosen site is the row with that name, and there's none only if no row has it.
  claim if succeeds
      and read_sheet(text) returns sheet
      and find_columns(sheet.header, plan) returns columns
      and chosen_name is some(name) {
    if result.chosen is some(entry) {
      entry.header == sheet.header and entry.columns == columns and any row in sheet.rows {
        row.cells == entry.cells and name_key_of(columns, row) == unicode.name_key(name)
      }
    } else {
      every row in sheet.rows { name_key_of(columns, row) != unicode.name_key(name) }
    }
  }

  claim if succeeds
      and read_sheet(text) returns sheet
      and chosen_name is not none
      and result.chosen is some(entry) {
    has_others_marks(plan, sheet.rows, entry)
  }

  // No lookalike goes unmentioned, whether its site is eligible or not.
  claim if succeeds
      and read_sheet(text) returns sheet
      and find_columns(sheet.header, plan) returns columns {
    every row in sheet.rows { warns_of(plan, columns, row.cells, result.warnings) }
  }

  // Whatever the wishes read, a file with a second header gives no sites to report.
  claim if succeeds and read_sheet(text) returns sheet {
    every row in sheet.rows { not is_second_header(sheet.header, row.cells) }
  }

  claim if succeeds {
    every site in result.sites.eligible { site.standings.size == plan.wishes.size }
  }

  sheet = read_sheet(text) catch e { fail invalid_csv(text, plan, e) }
  columns = find_columns(sheet.header, plan) catch e {
    fail one_problem(sheet.header_line, e.message)
  }

  Candidates {
    sites: screen(plan, columns, sheet),
    warnings: warnings_for(sheet, plan, columns),
    chosen: if chosen_name is some(name) {
      find_entry(sheet, plan, columns, Label(name))
    } else {
      none
    },
  }
}

// Reordering the rows doesn't get a file refused.
pub proof fn row_order_is_never_refused(plan: Brief, one: Str, other: Str) {
  require have_same_rows(one, other)
  claim if read(one, plan) succeeds { not (read(other, plan) fails) }

  if read(one, plan) succeeds
      and read_sheet(one) returns a_sheet
      and read_sheet(other) returns b_sheet
      and find_columns(a_sheet.header, plan) returns columns {
    // The other file has the same columns, and its rows are as sound.
    prove find_columns(b_sheet.header, plan) returns same and same == columns
    has_each_row(b_sheet.rows, a_sheet.rows)
    stays_sound(plan, columns, a_sheet, b_sheet)
  }
}

// Nor does it change which sites are found.
pub proof fn row_order_is_ignored(plan: Brief, one: Str, other: Str) {
  require have_same_rows(one, other)
  claim if read(one, plan) returns a and read(other, plan) returns b {
    is_permutation(a.sites.eligible, b.sites.eligible) and a.sites.excluded == b.sites.excluded
  }

  if read(one, plan) returns a
      and read(other, plan) returns b
      and read_sheet(one) returns a_sheet
      and read_sheet(other) returns b_sheet
      and find_columns(a_sheet.header, plan) returns columns {
    // Each file has every row of the other.
    has_each_row(a_sheet.rows, b_sheet.rows)
    has_each_row(b_sheet.rows, a_sheet.rows)
    finds_the_same(plan, columns, a_sheet.rows, b_sheet.rows, a.sites, b.sites)
  }
}

// Whether a wish, given its position, would read a cell as a figure.
spec fn is_figure_for_wish(plan: Brief, at: Int, cell: Str) -> Bool {
  plan.wishes.get(at) is some(wish) and wish.goal is :figure(_, _) and not cell.is_empty()
}

// Whether it would find different marks on a cell and on a rival's.
spec fn would_mix(plan: Brief, at: Int, cell: Str, rival: Site) -> Bool {
  is_figure_for_wish(plan, at, cell)
    and is_figure_for_wish(plan, at, rival.cells.get(at) else "")
    and mark_of(cell) != mark_at(rival.cells, at)
}

// No wish finds different marks on any two of the sites that are ranked.
pub proof fn marks_are_never_mixed(
  plan: Brief,
  text: Str,
  name: Text?,
  a: Site,
  b: Site,
  at: Size,
) {
  claim if read(text, plan, name) returns found
      and found.sites.eligible.has(a)
      and found.sites.eligible.has(b) {
    not would_mix(plan, at, a.cells.get(at) else "", b)
  }

  if read(text, plan, name) returns found
      and found.sites.eligible.has(a)
      and found.sites.eligible.has(b)
      and read_sheet(text) returns sheet
      and find_columns(sheet.header, plan) returns columns
      and columns.wishes.get(at) is some(column) {
    comes_from_checked_row(plan, columns, sheet.rows, found.sites, a, at, column)
    comes_from_checked_row(plan, columns, sheet.rows, found.sites, b, at, column)
    column_agrees(plan, columns, sheet, column)
  }
}

// Nor can it judge the chosen site by a figure whose mark isn't a rival's, whatever the cells are
// changed to.
pub proof fn rivals_marks_are_never_mixed(
  plan: Brief,
  text: Str,
  name: Text,
  cells: List<Text>,
  rival: Site,
  at: Size,
) {
  claim if read(text, plan, name) returns found
      and found.chosen is some(entry)
      and found.sites.eligible.has(rival)
      and rival.name != name_of(entry.columns, entry.cells)
      and can_judge(plan, Entry { ..entry, cells }, at) {
    not would_mix(plan, at, cell_of(entry.columns.wishes, at, cells), rival)
  }

  if read(text, plan, name) returns found
      and found.chosen is some(entry)
      and found.sites.eligible.has(rival)
      and read_sheet(text) returns sheet
      and find_columns(sheet.header, plan) returns columns
      and columns.wishes.get(at) is some(column) {
    comes_from_checked_row(plan, columns, sheet.rows, found.sites, rival, at, column)
    column_agrees(plan, columns, sheet, column)
    others_mark_is_everyones(plan, sheet.rows, entry, column)
    prove if rival.name != name_of(columns, entry.cells)
        and is_figure_for_wish(plan, at, rival.cells.get(at) else "") {
      entry.others_marks.get(column) is some(some(mark)) and mark == mark_at(rival.cells, at)
    }
  }
}

// A figure that's written with the offered mark matches every other site's that's checked, whether
// by a wish or only by a requirement.
pub proof fn the_offered_mark_is_everyones(plan: Brief, text: Str, name: Text, column: Size) {
  claim if read(text, plan, name) returns found
      and found.chosen is some(entry)
      and read_sheet(text) returns sheet
      and entry.mark_for(column) returns mark {
    every row in sheet.rows {
      if name_of(entry.columns, row.cells) != name_of(entry.columns, entry.cells)
          and is_checked(plan, entry.columns, row.cells, column) {
        mark_at(row.cells, column) == mark
      }
    }
  }

  if read(text, plan, name) returns found
      and found.chosen is some(entry)
      and read_sheet(text) returns sheet
      and find_columns(sheet.header, plan) returns columns
      and column < sheet.header.names.size {
    column_agrees(plan, columns, sheet, column)
    others_mark_is_everyones(plan, sheet.rows, entry, column)
  }
}
