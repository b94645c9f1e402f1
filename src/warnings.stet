// Checks the values that the wishes file lists against those that the sites have.
import ./brief { Brief, Requirement, Wish }
import ./columns { Columns, cell_of }
import ./goal { Label }
import ./lookalike
import ./sheet { Sheet }

// A value that no site has may be a typo, and so may a cell that only resembles a value. Either
// would quietly let the wrong sites through.
fn label_warnings(sheet: Sheet, column: Label, at: Size, labels: [Label]) -> List<Text> {
  claim every row in sheet.rows {
    lookalike.is_warned_of(column, row.cells.get(at) else "", labels, result)
  }

  // This is only for speed. It saves going through a column for a line about figures.
  if labels.is_empty() { return [] }

  cells = sheet.rows.map(row => row.cells[at])
  seen = Set.of(cells.map(cell => Label(cell).key))
  unseen = labels
    .filter(label => not seen.has(label.key))
    .map(label => "no site has `{label.text}` as its {column.text}")
  unseen + lookalike.warnings(column, cells, labels)
}

spec fn warns_for_requirements(
  lines: [Requirement],
  columns: Columns,
  row: [Text],
  told: [Text],
) -> Bool {
  every at, line in lines {
    if line.condition is :one_of(labels) | :none_of(labels) {
      lookalike.is_warned_of(line.column, cell_of(columns.requirements, at, row), labels, told)
    }
  }
}

spec fn warns_for_wishes(lines: [Wish], columns: Columns, row: [Text], told: [Text]) -> Bool {
  every at, line in lines {
    if line.goal is :label(tiers) {
      labels = tiers.listed.flat_map(tier => tier)
      lookalike.is_warned_of(line.column, cell_of(columns.wishes, at, row), labels, told)
    }
  }
}

// Whether `told` has every lookalike in a row, under each line that lists values.
pub spec fn warns_of(plan: Brief, columns: Columns, row: [Text], told: [Text]) -> Bool {
  warns_for_requirements(plan.requirements, columns, row, told)
    and warns_for_wishes(plan.wishes, columns, row, told)
}

pub fn warnings_for(sheet: Sheet, plan: Brief, columns: Columns) -> List<Text> {
  claim every row in sheet.rows { warns_of(plan, columns, row.cells, result) }

  var warnings = List<Text>()
  for at, requirement in plan.requirements {
    invariant every row in sheet.rows {
      warns_for_requirements(plan.requirements[..at], columns, row.cells, warnings)
    }

    labels = requirement.condition.listed()
    warnings.extend(label_warnings(sheet, requirement.column, columns.requirements[at], labels))
  }

  for at, wish in plan.wishes {
    invariant every row in sheet.rows {
      warns_for_requirements(plan.requirements, columns, row.cells, warnings)
    }

    invariant every row in sheet.rows {
      warns_for_wishes(plan.wishes[..at], columns, row.cells, warnings)
    }

    warnings.extend(label_warnings(sheet, wish.column, columns.wishes[at], wish.goal.listed()))
  }

  distinct = Set.of(warnings).keys()
  prove every warning in warnings { distinct.has(warning) }
  distinct
}
