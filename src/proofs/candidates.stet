// Why the order of the rows doesn't change what's found, and why marks are never mixed.
part of candidates

spec fn are_among(rows: [Row], others: [Row]) -> Bool {
  every row in rows {
    any other in others { other.cells == row.cells }
  }
}

proof fn has_each_row(rows: [Row], others: [Row]) {
  require is_permutation(rows.map(row => row.cells), others.map(row => row.cells))
  claim are_among(rows, others)
}

proof fn row_gives_one_site(plan: Brief, columns: Columns, row: [Text], a: Sites, b: Sites) {
  require is_listed_once(plan, columns, row, a), is_listed_once(plan, columns, row, b)
  claim every site in a.eligible { site.name != name_of(columns, row) or b.eligible.has(site) }
  claim every site in a.excluded { site.name != name_of(columns, row) or b.excluded.has(site) }

  // `b` has a site of that name in the same list, and the row settles all that's in it.
  name = name_of(columns, row)
  if b.eligible.first_where(site => site.name == name) is some(same) {
    // Its cells and standings are the row's.
    prove every site in a.eligible {
      if site.name == name { site == same }
    } by {
      // Both sites took their cells from the row.
      prove site.cells == same.cells

      // Equal cells give equal standings.
      prove site.standings == same.standings
    }
  }

  if b.excluded.first_where(site => site.name == name) is some(same) {
    // Its misses are the row's.
    prove every site in a.excluded {
      if site.name == name { site == same }
    } by {
      // Both miss the same number of requirements.
      prove site.unmet.size == same.unmet.size

      // And both list them in the brief's order.
      prove every at in 0..site.unmet.size { site.unmet[at] == same.unmet[at] }
    }
  }
}

proof fn finds_no_more(
  plan: Brief,
  columns: Columns,
  a_rows: [Row],
  b_rows: [Row],
  a: Sites,
  b: Sites,
) {
  require accounts_for(plan, columns, a_rows, a), accounts_for(plan, columns, b_rows, b)
  require are_among(b_rows, a_rows), are_among(a_rows, b_rows)
  claim every site in a.eligible { b.eligible.has(site) }
  claim every site in a.excluded { b.excluded.has(site) }

  prove every row in a_rows {
    (every site in a.eligible {
      site.name != name_of(columns, row.cells) or b.eligible.has(site)
    })
      and every site in a.excluded {
        site.name != name_of(columns, row.cells) or b.excluded.has(site)
      }
  } by {
    row_gives_one_site(plan, columns, row.cells, a, b)
  }
}

proof fn finds_the_same(
  plan: Brief,
  columns: Columns,
  a_rows: [Row],
  b_rows: [Row],
  a: Sites,
  b: Sites,
) {
  require accounts_for(plan, columns, a_rows, a), accounts_for(plan, columns, b_rows, b)
  require are_among(b_rows, a_rows), are_among(a_rows, b_rows)
  require is_by_name(a.excluded), is_by_name(b.excluded)
  claim is_permutation(a.eligible, b.eligible) and a.excluded == b.excluded

  finds_no_more(plan, columns, a_rows, b_rows, a, b)
  finds_no_more(plan, columns, b_rows, a_rows, b, a)
  same_members_sorted(a.excluded, b.excluded, (x, y) => x.name < y.name)
}

proof fn stays_sound(plan: Brief, columns: Columns, a: Sheet, b: Sheet) {
  require a.header == b.header, are_among(b.rows, a.rows)
  require is_permutation(a.rows.map(row => row.cells), b.rows.map(row => row.cells))
  claim if are_sound(plan, columns, a, a.rows.size) { are_sound(plan, columns, b, b.rows.size) }
  claim if marks_agree(plan, columns, a) { marks_agree(plan, columns, b) }
}

// Each figure that a site is ranked by comes from a cell that was checked for its mark.
proof fn comes_from_checked_row(
  plan: Brief,
  columns: Columns,
  rows: [Row],
  found: Sites,
  site: Site,
  at: Size,
  column: Size,
) {
  require accounts_for(plan, columns, rows, found), found.eligible.has(site)
  require columns.wishes.get(at) == column
  claim if is_figure_for_wish(plan, at, site.cells.get(at) else "") {
    any row in rows {
      name_of(columns, row.cells) == site.name
        and is_checked(plan, columns, row.cells, column)
        and mark_at(row.cells, column) == mark_at(site.cells, at)
    }
  }

  prove has_name(columns, rows, site.name)

  if rows.first_where(row => name_of(columns, row.cells) == site.name) is some(row) {
    prove is_listed_once(plan, columns, row.cells, found)
    prove is_eligible(plan, columns, row.cells) and is_site_of(plan, columns, row.cells, site)
    row_is_checked(plan, columns, row.cells, site, at, column)
  }
}

proof fn row_is_checked(
  plan: Brief,
  columns: Columns,
  row: [Text],
  site: Site,
  at: Size,
  column: Size,
) {
  require is_eligible(plan, columns, row), is_site_of(plan, columns, row, site)
  require columns.wishes.get(at) == column
  claim if is_figure_for_wish(plan, at, site.cells.get(at) else "") {
    is_checked(plan, columns, row, column) and mark_at(row, column) == mark_at(site.cells, at)
  }
}

proof fn column_agrees(plan: Brief, columns: Columns, sheet: Sheet, column: Size) {
  require marks_agree(plan, columns, sheet), column < sheet.header.names.size
  claim has_one_mark(plan, columns, sheet.rows, column)
}

proof fn others_mark_is_everyones(plan: Brief, rows: [Row], entry: Entry, column: Size) {
  require has_others_marks(plan, rows, entry), has_one_mark(plan, entry.columns, rows, column)
  require column < entry.header.names.size
  claim every row in rows {
    if name_of(entry.columns, row.cells) != name_of(entry.columns, entry.cells)
        and is_checked(plan, entry.columns, row.cells, column) {
      entry.others_marks.get(column) is some(some(mark)) and mark == mark_at(row.cells, column)
    }
  }
}
