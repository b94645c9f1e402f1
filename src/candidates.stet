// Reads the candidate sites from CSV, and sets aside those that miss a requirement.
import csv
import unicode
import ./bom
import ./brief { Brief, Requirement, Wish }
import ./columns { Columns, cell_of, find_columns, name_of }
import ./goal { Label }
import ./header { Header, is_second_header }
import ./number
import ./preference { Profile, Standing }
import ./ranking { Site }
import ./sheet { Problem, Row, Sheet, have_same_rows, read_sheet }
import ./spreadsheet { Mark, mark_of }
import ./warnings { warnings_for, warns_of }

part marks, proofs/candidates

pub data Unmet { requirement: Text, cell: Text }
pub data Excluded { name: Text, unmet: List<Unmet> }

// One site's whole row, with what it takes to judge that again. `others_marks` has the mark of the
// other sites' checked figures, for each column.
pub data Entry { header: Header, columns: Columns, cells: List<Text>, others_marks: List<Mark?> }

// `excluded` is in order of name. `chosen` is the site that was asked for by name, if there is one.
pub data Candidates {
  eligible: List<Site>,
  excluded: List<Excluded>,
  warnings: List<Text>,
  chosen: Entry? = none,
}

// This has every problem that was found, so that they can be fixed in one go.
pub data BadSites { problems: List<Problem> }

fn one_problem(line: Int, message: Str) -> BadSites {
  BadSites { problems: [Problem { line, message }] }
}

fn second_header(line: Int) -> Problem { Problem { line, message: "this row repeats the header" } }

type BadCell { message: Text }

fn bad_number(column: Label, cell: Str, problem: number.Problem) -> BadCell {
  BadCell { message: "{column.text} is `{cell}`, which {problem.message}" }
}

fn meets(requirement: Requirement, cell: Str) -> Bool {
  requirement.condition.is_met_by(cell) catch problem {
    fail bad_number(requirement.column, cell, problem)
  }
}

fn standing_on(wish: Wish, cell: Str) -> Standing {
  // A blank is refused unless the wish says `blanks last`.
  claim if cell.is_empty() { succeeds == wish.blanks_last }
  claim if not cell.is_empty() {
    if wish.goal.standing(cell) returns standing { succeeds and result == standing } else { fails }
  }

  if cell.is_empty() {
    if wish.blanks_last { return goal.blank_standing }
    fail BadCell {
      message: "{wish.column.text} is blank. Fill it in, or end the wish `{wish.name}` with `blanks last`",
    }
  }

  wish.goal.standing(cell) catch e {
    fail match e {
      number.Problem(problem) => bad_number(wish.column, cell, problem)
      goal.Unlisted(_) => BadCell {
        message: "{wish.column.text} is `{cell}`. Add that or `others` to the wish `{wish.name}`",
      }
    }
  }
}

// Under `blanks last`, a blank is behind every figure and every value, listed or not.
pub proof fn blanks_come_last(wish: Wish, cell: Str) {
  require wish.blanks_last, not cell.is_empty()
  claim if standing_on(wish, cell) returns filled { filled < standing_on(wish, "") }
}

pub spec fn is_met(plan: Brief, columns: Columns, row: [Text], at: Int) -> Bool {
  plan.requirements.get(at) is some(requirement)
    and goal.satisfies(cell_of(columns.requirements, at, row), requirement.condition)
}

pub spec fn is_eligible(plan: Brief, columns: Columns, row: [Text]) -> Bool {
  every at in 0..plan.requirements.size { is_met(plan, columns, row, at) }
}

// Whether each cell that matters can be read. An ineligible site's wishes don't matter.
pub spec fn is_readable(plan: Brief, columns: Columns, row: [Text]) -> Bool {
  (every at, requirement in plan.requirements {
    goal.can_check(cell_of(columns.requirements, at, row), requirement.condition)
  })
    and if is_eligible(plan, columns, row) {
      every at, wish in plan.wishes { standing_on(wish, cell_of(columns.wishes, at, row)) succeeds }
    }
}

// The site has the row's name and cells, and each standing comes from the cell that's shown for it.
spec fn is_site_of(plan: Brief, columns: Columns, row: [Text], site: Site) -> Bool {
  site.name == name_of(columns, row)
    and site.cells.size == plan.wishes.size
    and site.standings.size == plan.wishes.size
    and has_figures(plan, columns, row)
    and every at, wish in plan.wishes {
      site.cells[at] == cell_of(columns.wishes, at, row)
        and standing_on(wish, site.cells[at]) returns standing
        and standing == site.standings[at]
    }
}

// Whether `unmet` has just what the row misses of the first `count` requirements, in order.
spec fn lists_misses(
  plan: Brief,
  columns: Columns,
  row: [Text],
  count: Int,
  unmet: [Unmet],
) -> Bool {
  missed = range_list(0, count).filter(at => not is_met(plan, columns, row, at))
  unmet.size == missed.size and every index, at in missed {
    plan.requirements.get(at)?.written == unmet[index].requirement
      and cell_of(columns.requirements, at, row) == unmet[index].cell
  }
}

spec fn is_exclusion_of(plan: Brief, columns: Columns, row: [Text], site: Excluded) -> Bool {
  site.name == name_of(columns, row)
    and lists_misses(plan, columns, row, plan.requirements.size, site.unmet)
}

// Whether each wish about a figure finds a figure or a blank.
spec fn has_figures(plan: Brief, columns: Columns, row: [Text]) -> Bool {
  every at, wish in plan.wishes {
    cell = cell_of(columns.wishes, at, row)
    wish.goal is :label(_) or cell.is_empty() or spreadsheet.parse(cell) returns _
  }
}

type Verdict = eligible(Site) | excluded(Excluded)

// An ineligible site's wishes aren't read, so their cells may hold anything.
fn judge(plan: Brief, columns: Columns, row: [Text]) -> Verdict {
  proved require columns.wishes.size == plan.wishes.size
  claim succeeds == is_readable(plan, columns, row)
  claim if succeeds { (result is :eligible(_)) == is_eligible(plan, columns, row) }
  claim if succeeds and result is :eligible(site) { is_site_of(plan, columns, row, site) }
  claim if succeeds and result is :eligible(_) { has_figures(plan, columns, row) }
  claim if succeeds and result is :excluded(site) { is_exclusion_of(plan, columns, row, site) }

  name = row[columns.name]
  var unmet = List<Unmet>()
  for at, requirement in plan.requirements {
    invariant lists_misses(plan, columns, row, at, unmet)
    invariant unmet.is_empty() == every done in 0..at { is_met(plan, columns, row, done) }

    invariant every done in 0..at {
      goal.can_check(cell_of(columns.requirements, done, row), plan.requirements[done].condition)
    }

    cell = row[columns.requirements[at]]
    if not meets(requirement, cell) { unmet.push(Unmet { requirement: requirement.written, cell }) }
  }

  if not unmet.is_empty() { return :excluded(Excluded { name, unmet }) }
  cells = columns.wishes.map(at => row[at])
  standings = List.filled_by(cells.size, at => standing_on(plan.wishes[at], cells[at]))

  // A wish about a figure gives a standing only to a figure or a blank.
  prove has_figures(plan, columns, row)
  :eligible(Site { name, standings, cells })
}

spec fn name_key_of(columns: Columns, row: Row) -> Str {
  unicode.name_key(name_of(columns, row.cells))
}

// Whether the first `count` rows are complete and readable sites, each with a name of its own.
spec fn are_sound(plan: Brief, columns: Columns, sheet: Sheet, count: Int) -> Bool {
  opaque
  count <= sheet.rows.size and every at in 0..count {
    row = sheet.rows[at]
    row.cells.size == sheet.header.names.size
      and not is_second_header(sheet.header, row.cells)
      and not name_of(columns, row.cells).is_empty()
      and (every earlier in 0..at {
        name_key_of(columns, sheet.rows[earlier]) != name_key_of(columns, row)
      })
      and is_readable(plan, columns, row.cells)
  }
}

// The row is among the eligible sites once if it meets every requirement, and otherwise among the
// ineligible ones once. It's never in both lists.
spec fn is_listed_once(plan: Brief, columns: Columns, row: [Text], found: Candidates) -> Bool {
  name = name_of(columns, row)
  is_in = is_eligible(plan, columns, row)
  found.eligible.count(site => site.name == name) == Int(is_in)
    and found.excluded.count(site => site.name == name) == Int(not is_in)
    and (every site in found.eligible { site.name != name or is_site_of(plan, columns, row, site) })
    and every site in found.excluded {
      site.name != name or is_exclusion_of(plan, columns, row, site)
    }
}

spec fn has_name(columns: Columns, rows: [Row], name: Str) -> Bool {
  any row in rows { name_of(columns, row.cells) == name }
}

// The two lists have each row once, and nothing else.
spec fn accounts_for(plan: Brief, columns: Columns, rows: [Row], found: Candidates) -> Bool {
  opaque
  (every row in rows { is_listed_once(plan, columns, row.cells, found) })
    and (every site in found.eligible { has_name(columns, rows, site.name) })
    and every site in found.excluded { has_name(columns, rows, site.name) }
}

spec fn is_by_name(sites: [Excluded]) -> Bool {
  every later in 0..sites.size {
    every earlier in 0..later { sites[earlier].name <= sites[later].name }
  }
}

fn screen(plan: Brief, columns: Columns, sheet: Sheet) -> Candidates {
  proved require columns.wishes.size == plan.wishes.size
  claim succeeds
    == (are_sound(plan, columns, sheet, sheet.rows.size) and marks_agree(plan, columns, sheet))
  claim if succeeds { accounts_for(plan, columns, sheet.rows, result) }
  claim if succeeds { is_by_name(result.excluded) }

  var found = Candidates { eligible: [], excluded: [], warnings: [] }
  var problems = List<Problem>(), lines_by_name = Map<Text, Int>()
  for at, Row { line, cells } in sheet.rows {
    invariant problems.is_empty() == are_sound(plan, columns, sheet, at)
    invariant if problems.is_empty() {
      every done in 0..at { lines_by_name.has(name_key_of(columns, sheet.rows[done])) }
    }

    invariant every key, _ in lines_by_name {
      any done in 0..at { name_key_of(columns, sheet.rows[done]) == key }
    }

    invariant if problems.is_empty() { accounts_for(plan, columns, sheet.rows[..at], found) }

    if cells.size != sheet.header.names.size {
      problems.push(Problem { line, message: "{csv.ErrorKind.wrong_cell_count.message()}" })
      continue
    }

    if sheet.header.is_repeated_by(cells) {
      problems.push(second_header(line))
      continue
    }

    name = Label(cells[columns.name])
    if name.text.is_empty() {
      problems.push(Problem { line, message: "this site has no name" })
    } else if lines_by_name.get(name.key) is some(first) {
      problems.push(Problem { line, message: "`{name.text}` is already on line {first}" })
    } else {
      lines_by_name[name.key] = line
      verdict = judge(plan, columns, cells) catch e {
        problems.push(Problem { line, message: "{name.text}: {e.message}" })
        continue
      }

      spec earlier = found
      match take verdict {
        :eligible(site) => found.eligible.push(site)
        :excluded(site) => found.excluded.push(site)
      }

      proof if problems.is_empty() { add_row(plan, columns, sheet.rows, at, earlier, found) }
    }
  }

  problems.extend(mixed_columns(sheet, plan, columns))
  if not problems.is_empty() { fail BadSites { problems } }
  found.excluded.sort_by(site => site.name[..])
  found
}

// A second header that begins with byte order marks and then a quote isn't valid CSV. If that's
// the mistake, this reports the bad rows as if the marks weren't there.
fn invalid_csv(text: Str, plan: Brief, mistake: csv.ParseError) -> BadSites {
  lines = text.split('\n')
    .map(line => if bom.skip(line).starts_with("\"") { bom.skip(line) } else { line })
  {
    sheet = read_sheet(lines.join("\n"))
    _ = screen(plan, find_columns(sheet.header, plan), sheet)
  } catch e {
    if e is BadSites(bad) and bad.problems.has(second_header(mistake.line)) { return bad }
  }

  one_problem(mistake.line, "{mistake.kind.message()}")
}

fn find_entry(sheet: Sheet, plan: Brief, columns: Columns, name: Label) -> Entry? {
  claim if result is some(entry) {
    entry.header == sheet.header and entry.columns == columns and any row in sheet.rows {
      row.cells == entry.cells and name_key_of(columns, row) == name.key
    }
  } else {
    every row in sheet.rows { name_key_of(columns, row) != name.key }
  }

  claim if has_only_sites(sheet) and result is some(entry) {
    has_others_marks(plan, sheet.rows, entry)
  }

  row = try sheet.rows.first_where(row => Label(row.cells[columns.name]).key == name.key)
  others_marks = List.filled_by(
    sheet.header.names.size,
    at => others_mark(sheet, plan, columns, at, row.cells[columns.name]),
  )
  Entry { header: sheet.header, columns, cells: row.cells, others_marks }
}

pub fn Entry.name(self) -> Str { @cells[@columns.name] }

// The cell that a wish reads, given the wish's position.
pub fn Entry.wish_cell(self, wish: Size) -> Str { @cells[@columns.wishes[wish]] }

// Whether a wish can judge a row's cell, given the wish's position.
pub spec fn can_judge(plan: Brief, entry: Entry, at: Int) -> Bool {
  plan.wishes.get(at) is some(wish)
    and standing_on(wish, cell_of(entry.columns.wishes, at, entry.cells)) succeeds
    and not is_odd(plan, entry, at)
}

// Whether it can, and gives the cell this standing.
pub spec fn stands_at(plan: Brief, columns: Columns, row: [Text], at: Int, standing: Int) -> Bool {
  plan.wishes.get(at) is some(wish)
    and standing_on(wish, cell_of(columns.wishes, at, row)) returns found
    and found == standing
}

// This is none if the wish can't judge the site's cell.
pub fn Entry.standing(self, plan: Brief, wish: Size) -> Standing? {
  claim (result is not none) == can_judge(plan, self, wish)
  claim if result is some(standing) { stands_at(plan, @columns, @cells, wish, standing) }

  if @has_odd_mark(plan, wish) { return none }
  standing_on(plan.wishes[wish], @wish_cell(wish)) catch BadCell(_) { return none }
}

// Takes the requirement's position.
pub fn Entry.meets(self, plan: Brief, requirement: Size) -> Bool {
  claim result == is_met(plan, @columns, @cells, requirement)

  cell = @cells[@columns.requirements[requirement]]
  meets(plan.requirements[requirement], cell) catch BadCell(_) { false }
}

pub fn Entry.with_cell(self, column: Size, cell: Str) -> Entry {
  var changed = self
  changed.cells[column] = cell
  changed
}

// This is none if the site is ineligible, or has a cell that would get the file refused.
pub fn Entry.profile(self, plan: Brief) -> Profile? {
  require @columns.wishes.size == plan.wishes.size
  claim (result is not none)
    == (is_eligible(plan, @columns, @cells)
      and is_readable(plan, @columns, @cells)
      and every at in 0..plan.wishes.size { not is_odd(plan, self, at) })
  claim if result is not none { has_figures(plan, @columns, @cells) }
  claim if result is some(standings) {
    standings.size == plan.wishes.size
      and every at, standing in standings { stands_at(plan, @columns, @cells, at, standing) }
  }

  for wish in 0..plan.wishes.size {
    if @has_odd_mark(plan, wish) { return none }
  }

  verdict = judge(plan, @columns, @cells) catch BadCell(_) { return none }
  if verdict is :eligible(site) { site.standings } else { none }
}

pub fn Entry.repeats_header(self) -> Bool {
  claim result == is_second_header(@header, @cells)

  @header.is_repeated_by(@cells)
}

pub fn read(text: Str, plan: Brief, chosen_name: Text? = none) -> Candidates {
  // Valid CSV is refused only for a missing or repeated column, an unsound row or mixed marks.
  claim succeeds
    == (read_sheet(text) returns sheet
      and find_columns(sheet.header, plan) returns columns
      and are_sound(plan, columns, sheet, sheet.rows.size)
      and marks_agree(plan, columns, sheet))
  claim if succeeds {
    is_by_name(result.excluded) and ranking.have_own_names(result.eligible)
  }

  claim if succeeds {
    read_sheet(text) returns sheet
      and find_columns(sheet.header, plan) returns columns
      and accounts_for(plan, columns, sheet.rows, result)
  }

  // The chosen site is the row with that name, and there's none only if no row has it.
  claim if succeeds
      and read_sheet(text) returns sheet
      and find_columns(sheet.header, plan) returns columns
      and chosen_name is some(name) {
    if result.chosen is some(entry) {
      entry.header == sheet.header and entry.columns == columns and any row in sheet.rows {
        row.cells == entry.cells and name_key_of(columns, row) == unicode.name_key(name)
      }
    } else {
      every row in sheet.rows { name_key_of(columns, row) != unicode.name_key(name) }
    }
  }

  claim if succeeds
      and read_sheet(text) returns sheet
      and chosen_name is not none
      and result.chosen is some(entry) {
    has_others_marks(plan, sheet.rows, entry)
  }

  // No lookalike goes unmentioned, whether its site is eligible or not.
  claim if succeeds
      and read_sheet(text) returns sheet
      and find_columns(sheet.header, plan) returns columns {
    every row in sheet.rows { warns_of(plan, columns, row.cells, result.warnings) }
  }

  // Whatever the wishes read, a file with a second header gives no sites to report.
  claim if succeeds and read_sheet(text) returns sheet {
    every row in sheet.rows { not is_second_header(sheet.header, row.cells) }
  }

  claim if succeeds {
    every site in result.eligible { site.standings.size == plan.wishes.size }
  }

  sheet = read_sheet(text) catch e { fail invalid_csv(text, plan, e) }
  columns = find_columns(sheet.header, plan) catch e {
    fail one_problem(sheet.header_line, e.message)
  }

  var found = screen(plan, columns, sheet)
  found.warnings = warnings_for(sheet, plan, columns)
  if chosen_name is some(name) { found.chosen = find_entry(sheet, plan, columns, Label(name)) }
  found
}

// Reordering the rows doesn't get a file refused.
pub proof fn row_order_is_never_refused(plan: Brief, one: Str, other: Str) {
  require have_same_rows(one, other)
  claim if read(one, plan) succeeds { not (read(other, plan) fails) }

  if read(one, plan) succeeds
      and read_sheet(one) returns a_sheet
      and read_sheet(other) returns b_sheet
      and find_columns(a_sheet.header, plan) returns columns {
    // The other file has the same columns, and its rows are as sound.
    prove find_columns(b_sheet.header, plan) returns same and same == columns
    has_each_row(b_sheet.rows, a_sheet.rows)
    stays_sound(plan, columns, a_sheet, b_sheet)
  }
}

// Nor does it change which sites are found.
pub proof fn row_order_is_ignored(plan: Brief, one: Str, other: Str) {
  require have_same_rows(one, other)
  claim if read(one, plan) returns a and read(other, plan) returns b {
    is_permutation(a.eligible, b.eligible) and a.excluded == b.excluded
  }

  if read(one, plan) returns a
      and read(other, plan) returns b
      and read_sheet(one) returns a_sheet
      and read_sheet(other) returns b_sheet
      and find_columns(a_sheet.header, plan) returns columns {
    // Each file has every row of the other.
    has_each_row(a_sheet.rows, b_sheet.rows)
    has_each_row(b_sheet.rows, a_sheet.rows)
    finds_the_same(plan, columns, a_sheet.rows, b_sheet.rows, a, b)
  }
}
