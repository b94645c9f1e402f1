// The preference language. A wishes file is read into a Brief. README.md has the grammar.
import ./goal { Aim, Condition, Goal, Label, Span, Step, Tiers }
import ./number { Number }
import ./preference { Preference, mentions }
import ./tokens { Tokens }

pub data Wish { name: Text, column: Label, goal: Goal, blanks_last: Bool }

// `written` is the requirement in the user's words, such as "acres at least 15".
pub data Requirement { column: Label, condition: Condition, written: Text }

// The preference names each of the wishes, by its position.
pub type Brief {
  pub readonly name_column: Label?,
  pub readonly requirements: List<Requirement>,
  pub readonly wishes: List<Wish>,
  pub readonly preference: Preference,
}
  claim every wish: Size { mentions(@preference, wish) == (wish < @wishes.size) }

fn read_number(edit tokens: Tokens) -> Number {
  start = tokens.at
  text = tokens.text("a number")
  value = number.parse(text) catch problem {
    fail tokens.error(start, "`{text}` {problem.message}")
  }

  if tokens.eat(",") { fail tokens.error(start, "write numbers without commas") }
  value
}

fn read_span(edit tokens: Tokens) -> Span? {
  start = tokens.at
  if tokens.eat("at least") {
    return Span { low: read_number(edit tokens), high: number.largest }
  }

  if tokens.eat("at most") {
    return Span { low: -number.largest, high: read_number(edit tokens) }
  }

  if not tokens.eat("between") { return none }

  low = read_number(edit tokens)
  tokens.need("and")
  high = read_number(edit tokens)
  if low > high { fail tokens.error(start, "put the smaller number first") }
  Span { low, high }
}

fn read_column(edit tokens: Tokens) -> Label { Label(tokens.text("a column's name")) }

fn read_labels(edit tokens: Tokens) -> List<Label> {
  var labels = List<Label>()
  loop {
    labels.push(Label(tokens.text("a value")))
    if not tokens.eat(",") { return labels }
  }
}

fn read_condition(edit tokens: Tokens) -> Condition {
  if read_span(edit tokens) is some(span) { return :within(span) }
  if tokens.eat("above") { return :above(read_number(edit tokens)) }
  if tokens.eat("below") { return :below(read_number(edit tokens)) }
  if tokens.eat("is not") { return :none_of(read_labels(edit tokens)) }
  if tokens.eat("is") { return :one_of(read_labels(edit tokens)) }
  fail tokens.expected("`at least`, `at most`, `between`, `above`, `below` or `is`")
}

fn read_requirement(edit tokens: Tokens) -> Requirement {
  start = tokens.at
  column = read_column(edit tokens)
  condition = read_condition(edit tokens)
  Requirement { column, condition, written: tokens.written_since(start) }
}

// Reads what follows `is` in a wish, such as `M2 over M1, MX over others`.
fn read_tiers(edit tokens: Tokens) -> Tiers {
  if tokens.eat("not") { return Tiers([[], read_labels(edit tokens)], others: 0) }

  var listed: List<List<Label>> = [[]], others: Size? = none, seen = Set<Text>()
  loop {
    invariant goal.are_apart(listed)
    invariant every labels in listed {
      every label in labels { seen.has(label.key) }
    }

    start = tokens.at
    tier = listed.size - 1
    if tokens.eat("others") {
      if others is not none { fail tokens.error(start, "`others` is listed twice") }
      others = tier
    } else {
      label = Label(tokens.text("a value"))
      if not seen.add(label.key) { fail tokens.error(start, "`{label.text}` is listed twice") }
      listed[tier].push(label)
    }

    if tokens.eat("over") { listed.push([]) } else if not tokens.eat(",") { break }
  }

  // `sewer is yes` is short for `sewer is yes over others`.
  if listed.size == 1 {
    if others is not none { fail tokens.expected("`over`") }
    others = 1
  }

  Tiers(listed, others)
}

fn read_figure(edit tokens: Tokens, aim: Aim) -> Goal {
  if not tokens.eat("in steps of") { return :figure(aim, goal.exact) }
  start = tokens.at
  step = Step.of(read_number(edit tokens)) else fail tokens.error(start, "a step has to be above 0")
  :figure(aim, step)
}

fn read_goal(edit tokens: Tokens) -> (Label, Goal) {
  if tokens.eat("lowest") {
    return (read_column(edit tokens), read_figure(edit tokens, :lowest))
  }

  if tokens.eat("highest") {
    return (read_column(edit tokens), read_figure(edit tokens, :highest))
  }

  column = read_column(edit tokens)
  if tokens.eat("is") { return (column, :label(read_tiers(edit tokens))) }
  if tokens.eat("around") {
    target = read_number(edit tokens)
    return (column, read_figure(edit tokens, :near(Span { low: target, high: target })))
  }

  span = read_span(edit tokens) else fail tokens.expected(
    "`lowest` or `highest` before the column, or else `around`, `between`, `at least`, `at most` or `is`"
  )
  (column, read_figure(edit tokens, :near(span)))
}

fn read_wish(edit tokens: Tokens) -> Wish {
  name = tokens.text("a name for the wish")
  tokens.need(":")
  (column, wanted) = read_goal(edit tokens)
  Wish { name, column, goal: wanted, blanks_last: tokens.eat("blanks last") }
}

// Both ways of combining are associative, so a chain is split in halves to keep the tree shallow.
fn combine(parts: [Preference], are_equal: Bool) -> Preference {
  claim every wish: Size {
    mentions(result, wish) == any part in parts { mentions(part, wish) }
  }

  if parts.size == 1 { return parts[0] }
  half = parts.size / 2
  first = combine(parts[..half], are_equal)
  second = combine(parts[half..], are_equal)
  if are_equal { :equal(first, second) } else { :ranked(first, second) }
}

spec fn names_only(preference: Preference, count: Int) -> Bool {
  every wish: Size { wish < count or not mentions(preference, wish) }
}

// `and` binds more tightly than `then`.
fn read_preference(edit tokens: Tokens, wishes: [Wish]) -> Preference {
  max_depth 1000
  claim if succeeds { names_only(result, wishes.size) }

  var priorities = List<Preference>(), equals = List<Preference>()
  loop {
    invariant every part in priorities { names_only(part, wishes.size) }
    invariant every part in equals { names_only(part, wishes.size) }

    start = tokens.at
    if tokens.eat("(") {
      equals.push(read_preference(edit tokens, wishes))
      if not tokens.eat(")") { fail tokens.expected("`and`, `then` or `)`") }
    } else {
      name = tokens.text("a wish's name")
      wish = wishes.find_where(wish => wish.name == name)
        else fail tokens.error(start, "no wish above this line is named `{name}`")
      equals.push(:wish(wish))
    }

    if tokens.eat("and") { continue }
    priorities.push(combine(equals, are_equal: true))
    equals.clear()
    if not tokens.eat("then") { break }
  }

  combine(priorities, are_equal: false)
}

pub fn parse(source: Str) -> Brief {
  var tokens = Tokens(source), requirements = List<Requirement>()
  var wishes = List<Wish>(), wish_starts = List<Size>()
  var name_column: Label? = none, chosen: Preference? = none
  while not tokens.is_at_end() {
    invariant if chosen is some(preferred) { names_only(preferred, wishes.size) }

    start = tokens.at
    if tokens.eat("require") {
      requirements.push(read_requirement(edit tokens))
    } else if tokens.eat("wish") {
      wish = read_wish(edit tokens)
      if wishes.any(earlier => earlier.name == wish.name) {
        fail tokens.error(start, "there's already a wish named `{wish.name}`")
      }

      wishes.push(wish)
      wish_starts.push(start)
    } else if tokens.eat("prefer") {
      if chosen is not none { fail tokens.error(start, "there's already a `prefer` line") }
      chosen = read_preference(edit tokens, wishes) catch TooDeep {} {
        fail tokens.error(start, "the parentheses are nested too deeply")
      }
    } else if tokens.eat("identify") {
      if name_column is not none {
        fail tokens.error(start, "there's already an `identify` line")
      }

      tokens.need("sites by")
      name_column = read_column(edit tokens)
    } else {
      fail tokens.expected("the next `require`, `wish`, `prefer` or `identify`")
    }
  }

  preferred = chosen else fail tokens.expected("a `prefer` line")
  for at, wish in wishes {
    if not preferred.names_wish(at) {
      fail tokens.error(wish_starts[at], "the wish `{wish.name}` isn't in the `prefer` line")
    }
  }

  Brief { name_column, requirements, wishes, preference: preferred }
}

// Writes the preference back, with parentheses wherever `and` and `then` meet.
pub fn Brief.describe(self) -> Text { describe(@preference, @wishes, none) }

fn describe(part: Preference, wishes: [Wish], outer: Str?) -> Text {
  match part {
    :wish(wish) => wishes[wish].name
    :equal(first, second) | :ranked(first, second) => {
      word = if part is :equal(_, _) { "and" } else { "then" }
      text = "{describe(first, wishes, word)} {word} {describe(second, wishes, word)}"
      if outer is some(around) and around != word { "({text})" } else { text }
    }
  }
}
