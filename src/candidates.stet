// Reads the candidate sites from CSV, and sets aside those that miss a requirement.
import csv
import unicode
import ./bom
import ./brief { Brief }
import ./columns { Columns, cell_of, find_columns, name_of }
import ./goal { Label }
import ./header { Header, is_second_header }
import ./preference { Profile, Standing }
import ./ranking { Site }
import ./sheet { Problem, Row, Sheet, have_same_rows, read_sheet }
import ./spreadsheet { Mark, mark_of }
import ./verdict {
  BadCell, Excluded, has_figures, is_eligible, is_exclusion_of, is_readable, is_site_of, judge,
  meets_all, standing_on, stands_at,
}
import ./warnings { warnings_for, warns_of }

part marks, proofs/candidates

// One site's whole row, with what it takes to judge that again. `others_marks` has the mark of the
// other sites' checked figures, for each column.
pub data Entry { header: Header, columns: Columns, cells: List<Text>, others_marks: List<Mark?> }

// `excluded` is in order of name. `chosen` is the site that was asked for by name, if there is one.
pub data Candidates {
  eligible: List<Site>,
  excluded: List<Excluded>,
  warnings: List<Text>,
  chosen: Entry? = none,
}

// This has every problem that was found, so that they can be fixed in one go.
pub data BadSites { problems: List<Problem> }

fn one_problem(line: Int, message: Str) -> BadSites {
  BadSites { problems: [Problem { line, message }] }
}

fn second_header(line: Int) -> Problem { Problem { line, message: "this row repeats the header" } }

spec fn name_key_of(columns: Columns, row: Row) -> Str {
  unicode.name_key(name_of(columns, row.cells))
}

// Whether the first `count` rows are complete and readable sites, each with a name of its own.
spec fn are_sound(plan: Brief, columns: Columns, sheet: Sheet, count: Int) -> Bool {
  opaque
  count <= sheet.rows.size and every at in 0..count {
    row = sheet.rows[at]
    row.cells.size == sheet.header.names.size
      and not is_second_header(sheet.header, row.cells)
      and not name_of(columns, row.cells).is_empty()
      and (every earlier in 0..at {
        name_key_of(columns, sheet.rows[earlier]) != name_key_of(columns, row)
      })
      and is_readable(plan, columns, row.cells)
  }
}

// The row is among the eligible sites once if it meets every requirement, and otherwise among the
// ineligible ones once. It's never in both lists.
spec fn is_listed_once(plan: Brief, columns: Columns, row: [Text], found: Candidates) -> Bool {
  name = name_of(columns, row)
  is_in = is_eligible(plan, columns, row)
  found.eligible.count(site => site.name == name) == Int(is_in)
    and found.excluded.count(site => site.name == name) == Int(not is_in)
    and (every site in found.eligible { site.name != name or is_site_of(plan, columns, row, site) })
    and every site in found.excluded {
      site.name != name or is_exclusion_of(plan, columns, row, site)
    }
}

spec fn has_name(columns: Columns, rows: [Row], name: Str) -> Bool {
  any row in rows { name_of(columns, row.cells) == name }
}

// The two lists have each row once, and nothing else.
spec fn accounts_for(plan: Brief, columns: Columns, rows: [Row], found: Candidates) -> Bool {
  opaque
  (every row in rows { is_listed_once(plan, columns, row.cells, found) })
    and (every site in found.eligible { has_name(columns, rows, site.name) })
    and every site in found.excluded { has_name(columns, rows, site.name) }
}

spec fn is_by_name(sites: [Excluded]) -> Bool {
  every later in 0..sites.size {
    every earlier in 0..later { sites[earlier].name <= sites[later].name }
  }
}

fn screen(plan: Brief, columns: Columns, sheet: Sheet) -> Candidates {
  proved require columns.wishes.size == plan.wishes.size
  claim succeeds
    == (are_sound(plan, columns, sheet, sheet.rows.size) and marks_agree(plan, columns, sheet))
  claim if succeeds { accounts_for(plan, columns, sheet.rows, result) }
  claim if succeeds { is_by_name(result.excluded) }

  var found = Candidates { eligible: [], excluded: [], warnings: [] }
  var problems = List<Problem>(), lines_by_name = Map<Text, Int>()
  for at, Row { line, cells } in sheet.rows {
    invariant problems.is_empty() == are_sound(plan, columns, sheet, at)
    invariant if problems.is_empty() {
      every done in 0..at { lines_by_name.has(name_key_of(columns, sheet.rows[done])) }
    }

    invariant every key, _ in lines_by_name {
      any done in 0..at { name_key_of(columns, sheet.rows[done]) == key }
    }

    invariant if problems.is_empty() { accounts_for(plan, columns, sheet.rows[..at], found) }

    if cells.size != sheet.header.names.size {
      problems.push(Problem { line, message: "{csv.ErrorKind.wrong_cell_count.message()}" })
      continue
    }

    if sheet.header.is_repeated_by(cells) {
      problems.push(second_header(line))
      continue
    }

    name = Label(cells[columns.name])
    if name.text.is_empty() {
      problems.push(Problem { line, message: "this site has no name" })
    } else if lines_by_name.get(name.key) is some(first) {
      problems.push(Problem { line, message: "`{name.text}` is already on line {first}" })
    } else {
      lines_by_name[name.key] = line
      verdict = judge(plan, columns, cells) catch e {
        problems.push(Problem { line, message: "{name.text}: {e.message}" })
        continue
      }

      spec earlier = found
      match take verdict {
        :eligible(site) => found.eligible.push(site)
        :excluded(site) => found.excluded.push(site)
      }

      proof if problems.is_empty() { add_row(plan, columns, sheet.rows, at, earlier, found) }
    }
  }

  problems.extend(mixed_columns(sheet, plan, columns))
  if not problems.is_empty() { fail BadSites { problems } }
  found.excluded.sort_by(site => site.name[..])
  found
}

// A second header that begins with byte order marks and then a quote isn't valid CSV. If that's
// the mistake, this reports the bad rows as if the marks weren't there.
fn invalid_csv(text: Str, plan: Brief, mistake: csv.ParseError) -> BadSites {
  lines = text.split('\n')
    .map(line => if bom.skip(line).starts_with("\"") { bom.skip(line) } else { line })
  {
    sheet = read_sheet(lines.join("\n"))
    _ = screen(plan, find_columns(sheet.header, plan), sheet)
  } catch e {
    if e is BadSites(bad) and bad.problems.has(second_header(mistake.line)) { return bad }
  }

  one_problem(mistake.line, "{mistake.kind.message()}")
}

fn find_entry(sheet: Sheet, plan: Brief, columns: Columns, name: Label) -> Entry? {
  claim if result is some(entry) {
    entry.header == sheet.header and entry.columns == columns and any row in sheet.rows {
      row.cells == entry.cells and name_key_of(columns, row) == name.key
    }
  } else {
    every row in sheet.rows { name_key_of(columns, row) != name.key }
  }

  claim if has_only_sites(sheet) and result is some(entry) {
    has_others_marks(plan, sheet.rows, entry)
  }

  row = try sheet.rows.first_where(row => Label(row.cells[columns.name]).key == name.key)
  others_marks = List.filled_by(
    sheet.header.names.size,
    at => others_mark(sheet, plan, columns, at, row.cells[columns.name]),
  )
  Entry { header: sheet.header, columns, cells: row.cells, others_marks }
}

pub fn Entry.name(self) -> Str { @cells[@columns.name] }

// The cell that a wish reads, given the wish's position.
pub fn Entry.wish_cell(self, wish: Size) -> Str { @cells[@columns.wishes[wish]] }

// Whether a wish can judge a row's cell, given the wish's position.
pub spec fn can_judge(plan: Brief, entry: Entry, at: Int) -> Bool {
  plan.wishes.get(at) is some(wish)
    and standing_on(wish, cell_of(entry.columns.wishes, at, entry.cells)) succeeds
    and not is_odd(plan, entry, at)
}

// This is none if the wish can't judge the site's cell.
pub fn Entry.standing(self, plan: Brief, wish: Size) -> Standing? {
  claim (result is not none) == can_judge(plan, self, wish)
  claim if result is some(standing) { stands_at(plan, @columns, @cells, wish, standing) }

  if @has_odd_mark(plan, wish) { return none }
  standing_on(plan.wishes[wish], @wish_cell(wish)) catch BadCell(_) { return none }
}

pub fn Entry.with_cell(self, column: Size, cell: Str) -> Entry {
  var changed = self
  changed.cells[column] = cell
  changed
}

// This is none if the site is ineligible, or has a cell that would get the file refused.
pub fn Entry.profile(self, plan: Brief) -> Profile? {
  require @columns.wishes.size == plan.wishes.size
  claim (result is not none)
    == (is_eligible(plan, @columns, @cells)
      and is_readable(plan, @columns, @cells)
      and every at in 0..plan.wishes.size { not is_odd(plan, self, at) })
  claim if result is not none { has_figures(plan, @columns, @cells) }
  claim if result is some(standings) {
    standings.size == plan.wishes.size
      and every at, standing in standings { stands_at(plan, @columns, @cells, at, standing) }
  }

  for wish in 0..plan.wishes.size {
    if @has_odd_mark(plan, wish) { return none }
  }

  verdict = judge(plan, @columns, @cells) catch BadCell(_) { return none }
  if verdict is :eligible(site) { site.standings } else { none }
}

pub fn Entry.repeats_header(self) -> Bool {
  claim result == is_second_header(@header, @cells)

  @header.is_repeated_by(@cells)
}

pub fn read(text: Str, plan: Brief, chosen_name: Text? = none) -> Candidates {
  // Valid CSV is refused only for a missing or repeated column, an unsound row or mixed marks.
  claim succeeds
    == (read_sheet(text) returns sheet
      and find_columns(sheet.header, plan) returns columns
      and are_sound(plan, columns, sheet, sheet.rows.size)
      and marks_agree(plan, columns, sheet))
  claim if succeeds {
    is_by_name(result.excluded) and ranking.have_own_names(result.eligible)
  }

  claim if succeeds {
    read_sheet(text) returns sheet
      and find_columns(sheet.header, plan) returns columns
      and accounts_for(plan, columns, sheet.rows, result)
  }

  // The chosen site is the row with that name, and there's none only if no row has it.
  claim if succeeds
      and read_sheet(text) returns sheet
      and find_columns(sheet.header, plan) returns columns
      and chosen_name is some(name) {
    if result.chosen is some(entry) {
      entry.header == sheet.header and entry.columns == columns and any row in sheet.rows {
        row.cells == entry.cells and name_key_of(columns, row) == unicode.name_key(name)
      }
    } else {
      every row in sheet.rows { name_key_of(columns, row) != unicode.name_key(name) }
    }
  }

  claim if succeeds
      and read_sheet(text) returns sheet
      and chosen_name is not none
      and result.chosen is some(entry) {
    has_others_marks(plan, sheet.rows, entry)
  }

  // No lookalike goes unmentioned, whether its site is eligible or not.
  claim if succeeds
      and read_sheet(text) returns sheet
      and find_columns(sheet.header, plan) returns columns {
    every row in sheet.rows { warns_of(plan, columns, row.cells, result.warnings) }
  }

  // Whatever the wishes read, a file with a second header gives no sites to report.
  claim if succeeds and read_sheet(text) returns sheet {
    every row in sheet.rows { not is_second_header(sheet.header, row.cells) }
  }

  claim if succeeds {
    every site in result.eligible { site.standings.size == plan.wishes.size }
  }

  sheet = read_sheet(text) catch e { fail invalid_csv(text, plan, e) }
  columns = find_columns(sheet.header, plan) catch e {
    fail one_problem(sheet.header_line, e.message)
  }

  var found = screen(plan, columns, sheet)
  found.warnings = warnings_for(sheet, plan, columns)
  if chosen_name is some(name) { found.chosen = find_entry(sheet, plan, columns, Label(name)) }
  found
}

// Reordering the rows doesn't get a file refused.
pub proof fn row_order_is_never_refused(plan: Brief, one: Str, other: Str) {
  require have_same_rows(one, other)
  claim if read(one, plan) succeeds { not (read(other, plan) fails) }

  if read(one, plan) succeeds
      and read_sheet(one) returns a_sheet
      and read_sheet(other) returns b_sheet
      and find_columns(a_sheet.header, plan) returns columns {
    // The other file has the same columns, and its rows are as sound.
    prove find_columns(b_sheet.header, plan) returns same and same == columns
    has_each_row(b_sheet.rows, a_sheet.rows)
    stays_sound(plan, columns, a_sheet, b_sheet)
  }
}

// Nor does it change which sites are found.
pub proof fn row_order_is_ignored(plan: Brief, one: Str, other: Str) {
  require have_same_rows(one, other)
  claim if read(one, plan) returns a and read(other, plan) returns b {
    is_permutation(a.eligible, b.eligible) and a.excluded == b.excluded
  }

  if read(one, plan) returns a
      and read(other, plan) returns b
      and read_sheet(one) returns a_sheet
      and read_sheet(other) returns b_sheet
      and find_columns(a_sheet.header, plan) returns columns {
    // Each file has every row of the other.
    has_each_row(a_sheet.rows, b_sheet.rows)
    has_each_row(b_sheet.rows, a_sheet.rows)
    finds_the_same(plan, columns, a_sheet.rows, b_sheet.rows, a, b)
  }
}
