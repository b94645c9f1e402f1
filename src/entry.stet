// The site that `--site` names, kept so that it can be judged again with a cell changed.
import ./brief { Brief }
import ./columns { Columns, cell_of, name_key_of, name_of }
import ./goal { Label }
import ./header { Header, is_second_header }
import ./marks { has_only_sites, is_others_mark, others_mark }
import ./preference { Profile, Standing }
import ./sheet { Row, Sheet }
import ./spreadsheet { Mark, mark_of }
import ./verdict {
  BadCell, wishes_find_figures, is_eligible, is_readable, judge, standing_on, stands_at,
}

// One site's whole row, with what it takes to judge that again. `others_marks` has the mark of the
// other sites' checked figures, for each column.
pub data Entry { header: Header, columns: Columns, cells: List<Text>, others_marks: List<Mark?> }

pub spec fn has_others_marks(plan: Brief, rows: [Row], entry: Entry) -> Bool {
  opaque
  name = name_of(entry.columns, entry.cells)
  entry.others_marks.size == entry.header.names.size and every column, mark in entry.others_marks {
    is_others_mark(plan, entry.columns, rows, column, name, mark)
  }
}

pub fn find_entry(sheet: Sheet, plan: Brief, columns: Columns, name: Label) -> Entry? {
  claim if result is some(entry) {
    entry.header == sheet.header and entry.columns == columns and any row in sheet.rows {
      row.cells == entry.cells and name_key_of(columns, row) == name.key
    }
  } else {
    every row in sheet.rows { name_key_of(columns, row) != name.key }
  }

  claim if has_only_sites(sheet) and result is some(entry) {
    has_others_marks(plan, sheet.rows, entry)
  }

  row = try sheet.rows.first_where(row => Label(row.cells[columns.name]).key == name.key)
  own_name = row.cells[columns.name]
  others_marks =
    List.filled_by(sheet.header.names.size, at => others_mark(sheet, plan, columns, at, own_name))
  Entry { header: sheet.header, columns, cells: row.cells, others_marks }
}

pub fn Entry.name(self) -> Str { @cells[@columns.name] }

// The cell that a wish reads, given the wish's position.
pub fn Entry.wish_cell(self, wish: Size) -> Str { @cells[@columns.wishes[wish]] }

pub fn Entry.with_cell(self, column: Size, cell: Str) -> Entry {
  var changed = self
  changed.cells[column] = cell
  changed
}

pub fn Entry.repeats_header(self) -> Bool {
  claim result == is_second_header(@header, @cells)

  @header.is_repeated_by(@cells)
}

// The mark to write a new figure with, in one of the site's cells.
pub fn Entry.mark_for(self, column: Size) -> Mark {
  own = @cells[column]
  @others_marks[column] else if spreadsheet.is_figure(own) { mark_of(own) } else { :unmarked }
}

// Whether a wish finds a figure that can't be compared with the other sites'. That's allowed only
// while the site is ineligible.
pub spec fn is_odd(plan: Brief, entry: Entry, at: Int) -> Bool {
  cell = cell_of(entry.columns.wishes, at, entry.cells)
  plan.wishes.get(at) is some(wish)
    and wish.goal is :figure(_, _)
    and not cell.is_empty()
    and entry.columns.wishes.get(at) is some(column)
    and entry.others_marks.get(column) is some(some(mark))
    and mark_of(cell) != mark
}

fn Entry.has_odd_mark(self, plan: Brief, wish: Size) -> Bool {
  claim result == is_odd(plan, self, wish)

  cell = @wish_cell(wish)
  plan.wishes[wish].goal.reads_figures()
    and not cell.is_empty()
    and @others_marks[@columns.wishes[wish]] is some(mark)
    and mark_of(cell) != mark
}

// Whether a wish can judge a row's cell, given the wish's position.
pub spec fn can_judge(plan: Brief, entry: Entry, at: Int) -> Bool {
  plan.wishes.get(at) is some(wish)
    and standing_on(wish, cell_of(entry.columns.wishes, at, entry.cells)) succeeds
    and not is_odd(plan, entry, at)
}

// This is none if the wish can't judge the site's cell.
pub fn Entry.standing(self, plan: Brief, wish: Size) -> Standing? {
  claim (result is not none) == can_judge(plan, self, wish)
  claim if result is some(standing) { stands_at(plan, @columns, @cells, wish, standing) }

  if @has_odd_mark(plan, wish) { return none }
  standing_on(plan.wishes[wish], @wish_cell(wish)) catch BadCell(_) { return none }
}

// This is none if the site is ineligible, or has a cell that would get the file refused.
pub fn Entry.profile(self, plan: Brief) -> Profile? {
  require @columns.wishes.size == plan.wishes.size
  claim (result is not none)
    == (is_eligible(plan, @columns, @cells)
      and is_readable(plan, @columns, @cells)
      and every at in 0..plan.wishes.size { not is_odd(plan, self, at) })

  // This follows from the claim above, but offers.the_right_figures_are_offered needs it as a step.
  claim if result is not none { wishes_find_figures(plan, @columns, @cells) }

  claim if result is some(standings) {
    standings.size == plan.wishes.size
      and every at, standing in standings { stands_at(plan, @columns, @cells, at, standing) }
  }

  for wish in 0..plan.wishes.size {
    if @has_odd_mark(plan, wish) { return none }
  }

  verdict = judge(plan, @columns, @cells) catch BadCell(_) { return none }
  if verdict is :eligible(site) { site.standings } else { none }
}
