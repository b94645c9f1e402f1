// Finds the column that each line of the wishes file names.
import unicode
import ./brief { Brief }
import ./goal { Label }
import ./header { Header }
import ./sheet { Row }

// Where the brief's name, requirements and wishes are in a row.
pub data Columns { name: Size, requirements: List<Size>, wishes: List<Size> }

spec fn has_column(names: [Label], wanted: Label) -> Bool {
  names.count(name => name.key == wanted.key) == 1
}

// Whether the column at a position has the wanted name, and no other column does.
spec fn is_column(names: [Label], at: Size, wanted: Label) -> Bool {
  at < names.size
    and every other in 0..names.size { (names[other].key == wanted.key) == (other == at) }
}

pub data BadHeader { message: Text }

fn find_column(names: [Label], wanted: Label) -> Size {
  claim succeeds == has_column(names, wanted)
  claim if succeeds { is_column(names, result, wanted) }

  if names.count(name => name.key == wanted.key) > 1 {
    fail BadHeader { message: "more than one column is named `{wanted.text}`" }
  }

  names.find_where(name => name.key == wanted.key) else {
    known = names.map(name => "`{name.text}`").join(", ")
    fail BadHeader { message: "no column is named `{wanted.text}`. The columns are {known}" }
  }
}

spec fn has_columns(names: [Label], plan: Brief) -> Bool {
  not names.is_empty()
    and (if plan.name_column is some(wanted) { has_column(names, wanted) })
    and (every requirement in plan.requirements { has_column(names, requirement.column) })
    and every wish in plan.wishes { has_column(names, wish.column) }
}

// Each requirement and each wish reads the column that it names.
spec fn are_columns(names: [Label], columns: Columns, plan: Brief) -> Bool {
  (if plan.name_column is some(wanted) {
    is_column(names, columns.name, wanted)
  } else {
    columns.name == 0
  })
    and columns.requirements.size == plan.requirements.size
    and columns.wishes.size == plan.wishes.size
    and (every at, requirement in plan.requirements {
      is_column(names, columns.requirements[at], requirement.column)
    })
    and every at, wish in plan.wishes { is_column(names, columns.wishes[at], wish.column) }
}

pub fn find_columns(header: Header, plan: Brief) -> Columns {
  claim succeeds == has_columns(header.names, plan)
  claim if succeeds { are_columns(header.names, result, plan) }

  names = header.names
  if names.is_empty() { fail BadHeader { message: "expected a row of column names" } }
  Columns {
    name: if plan.name_column is some(column) { find_column(names, column) } else { 0 },
    requirements: plan.requirements.map(requirement => find_column(names, requirement.column)),
    wishes: plan.wishes.map(wish => find_column(names, wish.column)),
  }
}

pub spec fn name_of(columns: Columns, row: [Text]) -> Str { row.get(columns.name) else "" }

// What two names have to share to be the same site's.
pub spec fn name_key_of(columns: Columns, row: Row) -> Str {
  unicode.name_key(name_of(columns, row.cells))
}

// The cell that a requirement or a wish reads, given its position in the brief.
pub spec fn cell_of(positions: [Size], at: Int, row: [Text]) -> Str {
  column = positions.get(at) else return ""
  row.get(column) else ""
}
