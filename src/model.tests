// A slow, plain version of the whole program, written from SPEC.md, README.md and NOTES.md. It
// calls none of the program's code. end_to_end/against_model.tests compares the two on the random
// cases of samples.tests.

// A figure is a count of some unit, such as a hundredth, which is the same throughout a case.
// A label is in capitals.
pub type Value = blank | figure(Int) | label(Text)

// `written` is how the file spells the value, and `mark` is any `$`, `€`, `£` or `%` in that.
pub data Cell { value: Value, written: Text, mark: Text = "" }
pub data Lot { name: Text, cells: List<Cell> }

pub type Check =
  | at_least(Int)
  | at_most(Int)
  | between(Int, Int)
  | above(Int)
  | below(Int)
  | among(List<Text>)
  | not_among(List<Text>)

// `in_order` has the groups of an `over` list, one of which may hold the word "others".
pub type Kind = lowest | highest | around(Int) | meeting(Check) | in_order(List<List<Text>>)

pub data Requirement { column: Size, check: Check, written: Text }

pub data Wish { name: Text, column: Size, kind: Kind, step: Int?, blanks_last: Bool, written: Text }

pub type Tree = one(Wish) | equals(List<Tree>) | priorities(List<Tree>)

pub data Rules { requirements: List<Requirement>, wishes: List<Wish>, tree: Tree }

fn passes(value: Value, check: Check) -> Bool {
  match check {
    :at_least(low) => value is :figure(n) and n >= low
    :at_most(high) => value is :figure(n) and n <= high
    :between(low, high) => value is :figure(n) and low <= n <= high
    :above(low) => value is :figure(n) and n > low
    :below(high) => value is :figure(n) and n < high
    :among(labels) => value is :label(own) and labels.has(own)
    :not_among(labels) => value is :label(own) and not labels.has(own)
  }
}

fn missed(rules: Rules, lot: Lot) -> List<Requirement> {
  rules.requirements.filter(each => not passes(lot.cells[each.column].value, each.check))
}

// Walks away from a figure, both ways, until the check passes.
fn distance(figure: Int, check: Check) -> Int {
  var far = 0
  while not passes(:figure(figure - far), check) and not passes(:figure(figure + far), check) {
    far += 1
  }

  far
}

fn rounded(amount: Int, step: Int?) -> Int {
  var left = amount
  while left % (step else 1) != 0 { left -= 1 }
  left
}

fn is_better_figure(wish: Wish, a: Int, b: Int) -> Bool {
  match wish.kind {
    :lowest => rounded(a, wish.step) < rounded(b, wish.step)
    :highest => rounded(a, wish.step) > rounded(b, wish.step)
    :around(target) =>
      rounded((a - target).abs(), wish.step) < rounded((b - target).abs(), wish.step)
    :meeting(check) =>
      rounded(distance(a, check), wish.step) < rounded(distance(b, check), wish.step)
    :in_order(_) => panic("this wish is about labels")
  }
}

fn is_better_label(wish: Wish, a: Str, b: Str) -> Bool {
  if wish.kind is :meeting(check) {
    return passes(:label(a), check) and not passes(:label(b), check)
  }

  :in_order(groups) = wish.kind else panic("this wish is about figures")
  [first, second] = [a, b].map(
    label => Text(if groups.any(group => group.has(label)) { label } else { "others" })
  ) else panic("there are two")
  group =
    groups.first_where(group => group.has(first) or group.has(second)) else panic("both are listed")
  not group.has(second)
}

fn is_better(wish: Wish, a: Lot, b: Lot) -> Bool {
  match (a.cells[wish.column].value, b.cells[wish.column].value) {
    (:figure(own), :figure(other)) => is_better_figure(wish, own, other)
    (:label(own), :label(other)) => is_better_label(wish, own, other)
    (own, other) => own is not :blank and other is :blank
  }
}

fn cell(column: Size, lot: Lot) -> Text {
  if lot.cells[column].value is :blank { "blank" } else { lot.cells[column].written }
}

pub fn leaves(tree: Tree) -> List<Wish> {
  match tree {
    :one(wish) => [wish]
    :equals(parts) | :priorities(parts) => parts.flat_map(part => leaves(part))
  }
}

fn first_difference(tree: Tree, a: Lot, b: Lot) -> Wish? {
  for wish in leaves(tree) {
    if is_better(wish, a, b) or is_better(wish, b, a) { return wish }
  }

  none
}

// Returns the wishes by which `a` beats `b`, which are none if it doesn't.
fn wins_by(tree: Tree, a: Lot, b: Lot) -> List<Wish> {
  match tree {
    :one(wish) => if is_better(wish, a, b) { [wish] } else { [] }
    :equals(parts) => {
      differing = parts.filter(part => first_difference(part, a, b) is not none)
      if differing.any(part => wins_by(part, a, b).is_empty()) { return [] }
      Set.of(differing.flat_map(part => wins_by(part, a, b))).keys()
    }
    :priorities(parts) => {
      part = parts.first_where(part => first_difference(part, a, b) is not none) else return []
      wins_by(part, a, b)
    }
  }
}

fn contrast(wishes: [Wish], loser: Lot, winner: Lot) -> Text {
  wishes
    .map(wish => "{wish.name} ({cell(wish.column, loser)} vs {cell(wish.column, winner)})")
    .join(", ")
}

fn loss(rules: Rules, loser: Lot, above: [Lot]) -> Text {
  tree = rules.tree
  winners = above.filter(lot => not wins_by(tree, lot, loser).is_empty())
  winner = winners.first_where(lot => winners.all(rival => {
    wish = first_difference(tree, lot, rival) else return true
    is_better(wish, lot, rival)
  })) else panic("something in the layer above beats a loser")

  var text =
    "    loses to {winner.name} on {contrast(wins_by(tree, winner, loser), loser, winner)}\n"
  ahead = rules.wishes.filter(wish => is_better(wish, loser, winner))
  if not ahead.is_empty() {
    text += "    is better at a lower priority: {contrast(ahead, loser, winner)}\n"
  }

  text
}

// Parentheses are only where `and` and `then` meet.
fn heading(tree: Tree) -> Text {
  match tree {
    :one(wish) => wish.name
    :equals(parts) => parts
      .map(part => if part is :priorities(_) { "({heading(part)})" } else { heading(part) })
      .join(" and ")
    :priorities(parts) => parts
      .map(part => if part is :equals(_) { "({heading(part)})" } else { heading(part) })
      .join(" then ")
  }
}

pub fn report(rules: Rules, lots: [Lot]) -> Text {
  by_name = lots.sorted_by(lot => lot.name[..])
  var left = by_name.filter(lot => missed(rules, lot).is_empty()), above = List<Lot>(), number = 0
  var text = "Preference: {heading(rules.tree)}\n"
  if left.is_empty() { text += "\nNo site is eligible.\n" }
  while not left.is_empty() {
    layer = left.filter(lot => left.all(rival => wins_by(rules.tree, rival, lot).is_empty()))
    number += 1
    text += if number == 1 { "\nLayer 1 (unbeaten)\n" } else { "\nLayer {number}\n" }
    for lot in layer {
      figures = rules.wishes.map(wish => "{wish.name} {cell(wish.column, lot)}")
      text += "  {lot.name}: {figures.join(", ")}\n"
      if number > 1 { text += loss(rules, lot, above) }
    }

    left.retain(lot => not layer.has(lot))
    above = layer
  }

  ineligible = by_name.filter(lot => not missed(rules, lot).is_empty())
  if not ineligible.is_empty() { text += "\nNot eligible\n" }
  for lot in ineligible {
    misses = missed(rules, lot).map(each => "{each.written} (has {cell(each.column, lot)})")
    text += "  {lot.name} misses {misses.join("; ")}\n"
  }

  text
}

fn counted(tree: Tree, a: Lot, b: Lot) -> List<Wish> {
  match tree {
    :one(wish) => if first_difference(tree, a, b) is none { [] } else { [wish] }
    :equals(parts) => Set.of(parts.flat_map(part => counted(part, a, b))).keys()
    :priorities(parts) => {
      part = parts.first_where(part => first_difference(part, a, b) is not none) else return []
      counted(part, a, b)
    }
  }
}

fn rivalry(tree: Tree, lot: Lot, rival: Lot) -> Text {
  if first_difference(tree, lot, rival) is none { return "ties with {rival.name}" }
  lost = wins_by(tree, rival, lot)
  if not lost.is_empty() {
    return "loses to {rival.name} on {contrast(lost, lot, rival)}"
  }

  wishes = counted(tree, lot, rival)
  better = contrast(wishes.filter(wish => is_better(wish, lot, rival)), lot, rival)
  worse = contrast(wishes.filter(wish => is_better(wish, rival, lot)), lot, rival)
  "trades with {rival.name}: better on {better}; worse on {worse}"
}

pub fn is_unbeaten(rules: Rules, lot: Lot, others: [Lot]) -> Bool {
  missed(rules, lot).is_empty()
    and not is_refused(rules, lot)
    and not rules.wishes.any(wish => has_odd_mark(rules, wish, lot, others))
    and others.all(
      other => not missed(rules, other).is_empty() or wins_by(rules.tree, other, lot).is_empty()
    )
}

// What `--site` prints above the offers. The heading and the site's line are taken from the report.
pub fn one_site(rules: Rules, lots: [Lot], lot: Lot) -> Text {
  whole = report(rules, lots)
  lines = whole.lines()
  at = lines.find_where(
    line => line.starts_with("  {lot.name}:") or line.starts_with("  {lot.name} misses")
  ) else panic("the report has every site")
  above = lines[..at].last_where(line => not line.starts_with(" ")) else panic("it has a heading")
  var text = "{lines[0]}\n\n{above}\n{lines[at]}\n"
  if missed(rules, lot).is_empty() {
    for rival in lots.sorted_by(each => each.name[..]) {
      if rival != lot and is_unbeaten(rules, rival, lots) {
        text += "    {rivalry(rules.tree, lot, rival)}\n"
      }
    }
  }

  unjudged = rules.wishes
    .filter(
      wish => not can_judge(wish, lot.cells[wish.column].value)
        or has_odd_mark(rules, wish, lot, lots)
    )
    .map(wish => "{wish.name} (has {cell(wish.column, lot)})")
  if not unjudged.is_empty() { text += "    can't be judged on {unjudged.join(", ")}\n" }
  text
}

fn can_judge(wish: Wish, value: Value) -> Bool {
  match value {
    :blank => wish.blanks_last
    :figure(_) => true
    :label(own) => if wish.kind is :in_order(groups) {
      groups.any(group => group.has(own) or group.has("others"))
    } else {
      true
    }
  }
}

// Whether a row is an error, which stops the whole file from being ranked.
pub fn is_refused(rules: Rules, lot: Lot) -> Bool {
  missed(rules, lot).is_empty()
    and rules.wishes.any(wish => not can_judge(wish, lot.cells[wish.column].value))
}

// The figures in a column that a requirement reads, or that a wish reads of an eligible site.
pub fn checked_figures(rules: Rules, lots: [Lot], column: Size) -> List<Cell> {
  lots
    .filter(
      lot => rules.requirements.any(each => each.column == column)
        or (missed(rules, lot).is_empty() and rules.wishes.any(wish => wish.column == column))
    )
    .map(lot => lot.cells[column])
    .filter(cell => cell.value is :figure(_))
}

pub fn is_mixed(rules: Rules, lots: [Lot], column: Size) -> Bool {
  Set.of(checked_figures(rules, lots, column).map(cell => cell.mark)).size > 1
}

// Whether a wish would find a figure whose mark isn't that of another site's.
fn has_odd_mark(rules: Rules, wish: Wish, lot: Lot, lots: [Lot]) -> Bool {
  own = lot.cells[wish.column]
  own.value is :figure(_)
    and checked_figures(rules, lots, wish.column).any(other => other.mark != own.mark)
}

// The words of a text in capitals, with one space before and after each.
fn spaced(text: Str) -> Text {
  var kept = ""
  for char in text.chars {
    kept.push_char(if char is 'A'..='Z' | '0'..='9' { char } else { ' ' })
  }

  " {kept.words().list().join(" ")} "
}

fn listed(kind: Kind) -> List<Text> {
  match kind {
    :meeting(:among(labels)) | :meeting(:not_among(labels)) => labels
    :in_order(groups) => groups.flatten().filter(label => label != "others")
    else => []
  }
}

pub fn is_read(rules: Rules, column: Size) -> Bool {
  rules.requirements.any(each => each.column == column)
    or rules.wishes.any(wish => wish.column == column)
}

// The mark of the other sites' checked figures, or else that of the site's own figure.
fn offered_mark(rules: Rules, lots: [Lot], lot: Lot, column: Size) -> Text {
  others = checked_figures(rules, lots.filter(other => other != lot), column)
  others.first()?.mark else lot.cells[column].mark
}

fn would_do(rules: Rules, lots: [Lot], lot: Lot, column: Size, value: Value) -> Bool {
  var changed = lot
  changed.cells[column].value = value
  changed.cells[column].mark = offered_mark(rules, lots, lot, column)
  is_unbeaten(rules, changed, lots.filter(other => other != lot))
}

fn either(choices: [Text]) -> Text {
  if choices.is_empty() { "nothing will do" } else { choices.join(", or ") }
}

pub fn offered_values(rules: Rules, lots: [Lot], lot: Lot, column: Size) -> Text {
  labels = rules.requirements
      .filter(each => each.column == column)
      .flat_map(each => listed(:meeting(each.check)))
    + rules.wishes.filter(wish => wish.column == column).flat_map(wish => listed(wish.kind))
  choices = Set.of(labels).keys().sorted() + ["any unlisted value"]
  either(choices.filter(label => would_do(rules, lots, lot, column, :label(label))))
}

// Writes `count`, which isn't negative, times 10 to the power `power`.
fn decimal(count: Int, power: Int) -> Text {
  if count == 0 { return "0" }
  if power >= 0 { return "{count}{"0".repeat(power)}" }
  if count % 10 == 0 { return decimal(count / 10, power + 1) }
  digits = count.zero_pad(1 - power)
  "{digits[..digits.size + power]}.{digits[digits.size + power..]}"
}

fn as_cell(count: Int, power: Int, mark: Str) -> Text {
  if count < 0 { return "-{as_cell(-count, power, mark)}" }
  if mark == "%" { "{decimal(count, power)}%" } else { "{mark}{decimal(count, power)}" }
}

// In a coarse sample, nothing changes this far from 0 or beyond.
const reach = 50

// Tries every count. The sample has to be coarse, so that an odd count stands for all the figures
// between two even ones.
pub fn offered_figures(rules: Rules, lots: [Lot], lot: Lot, column: Size, power: Int) -> Text {
  mark = offered_mark(rules, lots, lot, column)
  tried = List.filled_by(
    2 * reach + 1,
    at => (at - reach, would_do(rules, lots, lot, column, :figure(at - reach))),
  )
  either(tried.chunks_by(each => each.1).filter(run => run[0].1).map(run => {
    low = run[0].0
    high = run[run.size - 1].0
    if low == high and low % 2 == 0 { return "exactly {as_cell(low, power, mark)}" }
    from = if low % 2 == 0 {
      "at least {as_cell(low, power, mark)}"
    } else {
      "above {as_cell(low - 1, power, mark)}"
    }

    to = if high % 2 == 0 {
      "at most {as_cell(high, power, mark)}"
    } else {
      "below {as_cell(high + 1, power, mark)}"
    }

    match (low == -reach, high == reach) {
      (true, true) => if mark == "" { "any figure" } else { "any figure in {mark}" }
      (true, false) => to
      (false, true) => from
      (false, false) => "{from} and {to}"
    }
  }))
}

// Each cell that resembles a listed value, as its column, the cell and the value.
pub fn lookalikes(rules: Rules, lots: [Lot]) -> List<(Size, Text, Text)> {
  lines = rules.requirements.map(each => (each.column, listed(:meeting(each.check))))
    + rules.wishes.map(wish => (wish.column, listed(wish.kind)))
  var found = List<(Size, Text, Text)>()
  for (column, labels) in lines {
    for lot in lots {
      if lot.cells[column].value is :label(own) and not labels.has(own) {
        for label in labels {
          if spaced(own).contains(spaced(label)) { found.push((column, own, label)) }
        }
      }
    }
  }

  found
}
