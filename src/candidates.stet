// Reads the candidate sites from CSV, and sets aside those that miss a requirement.
import csv
import unicode
import ./brief { Brief, Requirement, Wish }
import ./goal { Label }
import ./number
import ./preference { Standing }
import ./ranking { Site }

pub data Unmet { requirement: Text, cell: Text }
pub data Excluded { name: Text, unmet: List<Unmet> }

// `excluded` is in order of name.
pub data Candidates { eligible: List<Site>, excluded: List<Excluded>, warnings: List<Text> }

pub data Problem { line: Int, message: Text }

// This has every problem that was found, so that they can be fixed in one go.
pub data BadSites { problems: List<Problem> }

type Row { line: Int, cells: List<Text> }
type Sheet { header: List<Label>, rows: List<Row> }

fn one_problem(line: Int, message: Str) -> BadSites {
  BadSites { problems: [Problem { line, message }] }
}

fn read_sheet(text: Str) -> Sheet {
  header = csv.named_reader(text, ',').names.map(name => Label(name))

  // A named reader would stop at the first row of the wrong length, even a blank one.
  var reader = csv.reader(text, ','), rows = List<Row>()
  _ = reader.next()
  while reader.next() {
    cells = reader.row.map(cell => Text(unicode.trim(cell)))
    if cells.any(cell => not cell.is_empty()) { rows.push(Row { line: reader.line, cells }) }
  }

  Sheet { header, rows }
}

fn Sheet.column(self, wanted: Label) -> Size {
  if @header.count(name => name.key == wanted.key) > 1 {
    fail one_problem(1, "more than one column is named `{wanted.text}`")
  }

  @header.find_where(name => name.key == wanted.key) else {
    names = @header.map(name => "`{name.text}`").join(", ")
    fail one_problem(1, "no column is named `{wanted.text}`. The columns are {names}")
  }
}

// A value that no site has may be a typo, which would quietly let the wrong sites through.
fn Sheet.unseen_labels(self, column: Label, labels: [Label]) -> List<Text> {
  if labels.is_empty() { return [] }
  at = @column(column)
  seen = Set.of(@rows.map(row => Label(row.cells[at]).key))
  labels
    .filter(label => not seen.has(label.key))
    .map(label => "no site has `{label.text}` as its {column.text}")
}

fn Sheet.warnings(self, plan: Brief) -> List<Text> {
  var warnings = Set<Text>()
  for requirement in plan.requirements {
    if requirement.condition is :one_of(labels) | :none_of(labels) {
      warnings.extend(@unseen_labels(requirement.column, labels))
    }
  }

  for wish in plan.wishes {
    if wish.goal is :label(tiers) {
      warnings.extend(@unseen_labels(wish.column, tiers.listed.flat_map(tier => tier)))
    }
  }

  warnings.keys()
}

type BadCell { message: Text }

fn bad_number(column: Label, cell: Str, problem: number.Problem) -> BadCell {
  BadCell { message: "{column.text} is `{cell}`, which {problem.message}" }
}

fn meets(requirement: Requirement, cell: Str) -> Bool {
  requirement.condition.is_met_by(cell) catch problem {
    fail bad_number(requirement.column, cell, problem)
  }
}

fn standing_on(wish: Wish, cell: Str) -> Standing {
  // A blank is refused unless the wish says `blanks last`.
  claim if cell.is_empty() { succeeds == wish.blanks_last }
  claim if not cell.is_empty() {
    if wish.goal.standing(cell) returns standing { succeeds and result == standing } else { fails }
  }

  if cell.is_empty() {
    if wish.blanks_last { return goal.blank_standing }
    fail BadCell {
      message: "{wish.column.text} is blank. Fill it in, or end the wish `{wish.name}` with `blanks last`",
    }
  }

  wish.goal.standing(cell) catch e {
    fail match e {
      number.Problem(problem) => bad_number(wish.column, cell, problem)
      goal.Unlisted(_) => BadCell {
        message: "{wish.column.text} is `{cell}`. Add that or `others` to the wish `{wish.name}`",
      }
    }
  }
}

// Under `blanks last`, a blank is behind every figure and every value, listed or not.
pub proof fn blanks_come_last(wish: Wish, cell: Str) {
  require wish.blanks_last, not cell.is_empty()
  claim if standing_on(wish, cell) returns filled { filled < standing_on(wish, "") }
}

// Where the brief's name, requirements and wishes are in a row.
type Columns { name: Size, requirements: List<Size>, wishes: List<Size> }

// An ineligible site's wishes aren't read, so their cells may hold anything.
fn Candidates.add(edit self, plan: Brief, columns: Columns, row: [Text]) {
  name = row[columns.name]
  var unmet = List<Unmet>()
  for at, requirement in plan.requirements {
    cell = row[columns.requirements[at]]
    if not meets(requirement, cell) { unmet.push(Unmet { requirement: requirement.written, cell }) }
  }

  if not unmet.is_empty() { return @excluded.push(Excluded { name, unmet }) }
  cells = columns.wishes.map(at => row[at])
  standings = List.filled_by(cells.size, at => standing_on(plan.wishes[at], cells[at]))
  @eligible.push(Site { name, standings, cells })
}

pub fn read(text: Str, plan: Brief) -> Candidates {
  sheet = read_sheet(text) catch e { fail one_problem(e.line, "{e.kind.message()}") }
  if sheet.header.is_empty() { fail one_problem(1, "expected a row of column names") }
  columns = Columns {
    name: if plan.name_column is some(column) { sheet.column(column) } else { 0 },
    requirements: plan.requirements.map(requirement => sheet.column(requirement.column)),
    wishes: plan.wishes.map(wish => sheet.column(wish.column)),
  }

  var found = Candidates { eligible: [], excluded: [], warnings: [] }
  var problems = List<Problem>(), lines_by_name = Map<Text, Int>()
  for Row { line, cells } in sheet.rows {
    if cells.size != sheet.header.size {
      problems.push(Problem { line, message: "{csv.ErrorKind.wrong_cell_count.message()}" })
      continue
    }

    name = Label(cells[columns.name])
    if name.text.is_empty() {
      problems.push(Problem { line, message: "this site has no name" })
    } else if lines_by_name.get(name.key) is some(first) {
      problems.push(Problem { line, message: "`{name.text}` is already on line {first}" })
    } else {
      lines_by_name[name.key] = line
      found.add(plan, columns, cells) catch e {
        problems.push(Problem { line, message: "{name.text}: {e.message}" })
      }
    }
  }

  if not problems.is_empty() { fail BadSites { problems } }
  found.excluded.sort_by(site => site.name[..])
  found.warnings = sheet.warnings(plan)
  found
}
