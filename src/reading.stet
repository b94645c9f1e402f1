// What the lines of the wishes file ask of one column, taken together.
import ./brief { Brief, Requirement, Wish }
import ./columns { Columns }
import ./goal { Label }

// `listed` has the values that any line lists, with their repeats, going by requirement and then by
// wish.
pub data Reading {
  column: Size,
  is_required_figure: Bool,
  is_wished_figure: Bool,
  as_values: Bool,
  listed: List<Label>,
}

pub fn Reading.as_figures(self) -> Bool { @is_required_figure or @is_wished_figure }

pub spec fn requires_figure(plan: Brief, columns: Columns, column: Int) -> Bool {
  any at, requirement in plan.requirements {
    columns.requirements.get(at) == column
      and requirement.condition is :within(_) | :above(_) | :below(_)
  }
}

pub spec fn wishes_for_figure(plan: Brief, columns: Columns, column: Int) -> Bool {
  any at, wish in plan.wishes {
    columns.wishes.get(at) == column and wish.goal is :figure(_, _)
  }
}

pub spec fn is_read_as_figures(plan: Brief, columns: Columns, column: Int) -> Bool {
  requires_figure(plan, columns, column) or wishes_for_figure(plan, columns, column)
}

pub spec fn is_read_as_values(plan: Brief, columns: Columns, column: Int) -> Bool {
  (any at, requirement in plan.requirements {
    columns.requirements.get(at) == column and requirement.condition is :one_of(_) | :none_of(_)
  }) or any at, wish in plan.wishes { columns.wishes.get(at) == column and wish.goal is :label(_) }
}

spec fn a_requirement_lists(lines: [Requirement], columns: Columns, column: Int, key: Str) -> Bool {
  any at, line in lines {
    columns.requirements.get(at) == column
      and line.condition is :one_of(labels) | :none_of(labels)
      and goal.is_among(labels, key)
  }
}

spec fn a_wish_lists(lines: [Wish], columns: Columns, column: Int, key: Str) -> Bool {
  any at, line in lines {
    columns.wishes.get(at) == column and line.goal is :label(tiers) and goal.is_listed(tiers, key)
  }
}

// Whether any line lists a value for the column.
pub spec fn is_listed(plan: Brief, columns: Columns, column: Int, key: Str) -> Bool {
  a_requirement_lists(plan.requirements, columns, column, key)
    or a_wish_lists(plan.wishes, columns, column, key)
}

pub fn reading_of(plan: Brief, columns: Columns, column: Size) -> Reading {
  claim result.column == column
  claim result.is_required_figure == requires_figure(plan, columns, column)
  claim result.is_wished_figure == wishes_for_figure(plan, columns, column)
  claim result.as_values == is_read_as_values(plan, columns, column)
  claim every key: Text {
    goal.is_among(result.listed, key) == is_listed(plan, columns, column, key)
  }

  var is_required_figure = false, is_wished_figure = false, as_values = false
  var listed = List<Label>()
  for at, position in columns.requirements {
    if position != column { continue }
    requirement = plan.requirements[at]
    if requirement.condition.reads_figures() { is_required_figure = true } else { as_values = true }
    listed.append(requirement.condition.listed())
  }

  for at, position in columns.wishes {
    invariant every key: Text {
      goal.is_among(listed, key)
        == (a_requirement_lists(plan.requirements, columns, column, key)
          or a_wish_lists(plan.wishes.first_items(at), columns, column, key))
    }

    if position != column { continue }
    wish = plan.wishes[at]
    if wish.goal.reads_figures() { is_wished_figure = true } else { as_values = true }
    listed.append(wish.goal.listed())
  }

  Reading { column, is_required_figure, is_wished_figure, as_values, listed }
}
