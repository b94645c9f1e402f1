// What a single wish or requirement asks of a single cell.
import unicode
import ./number { Number }
import ./preference { Standing }
import ./preference as order
import ./spreadsheet

// "Around 40" is the span from 40 to 40, and "at least 40" runs from there to the largest number.
pub data Span { low: Number, high: Number } where low <= high

pub type Aim = lowest | highest | near(Span)

// A wish counts only whole steps. The finest step, of one unit, rounds nothing.
pub type Step = Number where it > 0
pub const exact: Step = 1

// A value such as a zoning class, as it was written and as it's matched.
pub type Label { pub readonly text: Text, pub readonly key: Text }
  claim @key == unicode.name_key(@text)

pub fn Label.new(text: Str) -> Label { Label { text, key: unicode.name_key(text) } }

// The tiers are in order, best first. `others` is the tier of every value that isn't listed.
pub type Tiers { pub readonly listed: List<List<Label>>, pub readonly others: Size? }
  claim are_apart(@listed)

pub spec fn is_among(labels: [Label], key: Str) -> Bool {
  any label in labels { label.key == key }
}

// No value is in two tiers.
pub spec fn are_apart(listed: [List<Label>]) -> Bool {
  every later in 0..listed.size {
    every earlier in 0..later {
      every label in listed[later] { not is_among(listed[earlier], label.key) }
    }
  }
}

pub fn Tiers.new(take listed: List<List<Label>>, others: Size?) -> Tiers {
  proved require are_apart(listed)

  Tiers { listed, others }
}

// Whether a value belongs in a tier, by being listed there or by being one of the others.
spec fn is_in_tier(tiers: Tiers, key: Str, tier: Int) -> Bool {
  (0 <= tier < tiers.listed.size and is_among(tiers.listed[tier], key))
    or (tiers.others is some(others) and others == tier and not is_listed(tiers, key))
}

pub spec fn is_listed(tiers: Tiers, key: Str) -> Bool {
  any labels in tiers.listed { is_among(labels, key) }
}

pub type Goal = figure(Aim, Step) | label(Tiers)

pub type Condition =
  | within(Span)
  | above(Number)
  | below(Number)
  | one_of(List<Label>)
  | none_of(List<Label>)

// A wish or a requirement reads its cell either as a figure, or as a value that it may list.
pub fn Goal.reads_figures(self) -> Bool {
  match self {
    :figure(_, _) => true
    :label(_) => false
  }
}

pub fn Condition.reads_figures(self) -> Bool {
  match self {
    :within(_) | :above(_) | :below(_) => true
    :one_of(_) | :none_of(_) => false
  }
}

pub fn Goal.listed(self) -> List<Label> {
  match self {
    :figure(_, _) => []
    :label(tiers) => tiers.listed.flat_map(tier => tier)
  }
}

pub fn Condition.listed(self) -> List<Label> {
  match self {
    :within(_) | :above(_) | :below(_) => []
    :one_of(labels) | :none_of(labels) => labels
  }
}

pub type Unlisted {}

// This is behind every standing that a filled cell can have.
pub const blank_standing: Standing = 2 * number.largest + 1

spec fn gap(a: Int, b: Int) -> Int { max(a - b, b - a) }

// Whether `a` meets an aim better than `b`, in the words of the wish.
spec fn is_better(aim: Aim, a: Number, b: Number) -> Bool {
  match aim {
    :lowest => a < b
    :highest => a > b
    :near(span) => not (span.low <= b <= span.high)
      and (span.low <= a <= span.high
        or min(gap(a, span.low), gap(a, span.high)) < min(gap(b, span.low), gap(b, span.high)))
  }
}

// What steps round: the figure itself, or its distance from the target.
spec fn measure(aim: Aim, value: Number) -> Int {
  :near(span) = aim else return value
  if span.low <= value <= span.high { 0 } else { min(gap(value, span.low), gap(value, span.high)) }
}

// Step 0 runs from 0 up to the step's size, which begins step 1. Step -1 is the one below 0.
spec fn is_in_step(amount: Int, step: Int, count: Int) -> Bool {
  count * step <= amount < (count + 1) * step
}

pub fn figure_standing(aim: Aim, step: Step, value: Number) -> Standing {
  claim result < blank_standing
  claim is_in_step(measure(aim, value), step, if aim is :highest { -result } else { result })

  match aim {
    :lowest => value.floor_div(step)
    :highest => -value.floor_div(step)
    :near(span) => max(max(span.low - value, value - span.high), 0).floor_div(step)
  }
}

// Whether none of these points on the number line is in the range from `low` to `high`.
pub spec fn has_no_point(low: Int, high: Int, points: [i128]) -> Bool {
  every point in points { point < low or high < point }
}

// The figures at which a site draws level with a standing, or stops being level with it. Between
// two of these, it's always ahead, always level or always behind.
pub fn turning_points(aim: Aim, step: Step, standing: Standing) -> List<i128> {
  claim every low: Number {
    every high: Number {
      if low <= high and has_no_point(low, high, result) {
        order.is_same_side(
          figure_standing(aim, step, low),
          figure_standing(aim, step, high),
          standing,
        )
      }
    }
  }

  if standing == blank_standing { return [] }
  start = step * if aim is :highest { -standing } else { standing }

  // Without steps, a tie is at a single figure.
  end = if step == exact { start } else { start + step }
  :near(span) = aim else return [start, end]
  [span.low - end, span.low - start, span.high + start, span.high + end]
}

// Without steps, a site is ahead exactly when its figure is better. Steps can turn that into a tie,
// but they never put the worse figure ahead.
pub proof fn standings_follow_figures(aim: Aim, step: Step, a: Number, b: Number) {
  claim (figure_standing(aim, exact, a) < figure_standing(aim, exact, b)) == is_better(aim, a, b)
  claim if figure_standing(aim, step, a) < figure_standing(aim, step, b) { is_better(aim, a, b) }
}

// Two figures tie exactly when they're in the same step. Otherwise the better one is ahead.
pub proof fn only_a_shared_step_ties(aim: Aim, step: Step, a: Number, b: Number, count: i128) {
  require is_in_step(measure(aim, a), step, count)

  spec is_shared = is_in_step(measure(aim, b), step, count)
  claim (figure_standing(aim, step, a) == figure_standing(aim, step, b)) == is_shared
  claim (figure_standing(aim, step, a) < figure_standing(aim, step, b))
    == (is_better(aim, a, b) and not is_shared)
}

pub fn lists(labels: [Label], wanted: Label) -> Bool {
  labels.any(label => label.key == wanted.key)
}

// The cell must not be blank.
pub fn Goal.standing(self, cell: Str) -> Standing {
  claim if succeeds { result < blank_standing }

  // A cell is refused only if it isn't a number, or if no tier has a place for it.
  claim if self is :figure(aim, step) {
    if spreadsheet.parse(cell) returns value {
      succeeds and result == figure_standing(aim, step, value)
    } else {
      fails
    }
  }

  claim if self is :label(tiers) {
    succeeds == (is_listed(tiers, unicode.name_key(cell)) or tiers.others is not none)
  }

  claim if succeeds and self is :label(tiers) { is_in_tier(tiers, unicode.name_key(cell), result) }

  match self {
    :figure(aim, step) => figure_standing(aim, step, spreadsheet.parse(cell))
    :label(tiers) => {
      label = Label(cell)
      tiers.listed.find_where(tier => lists(tier, label)) else tiers.others else fail Unlisted {}
    }
  }
}

// A value that's earlier in an `over` list is ahead of a later one, and those in one tier tie.
// That goes for `others` too, wherever it is in the list.
pub proof fn earlier_values_are_ahead(tiers: Tiers, a: Str, b: Str, a_tier: Size, b_tier: Size) {
  require is_in_tier(tiers, unicode.name_key(a), a_tier),
    is_in_tier(tiers, unicode.name_key(b), b_tier)

  spec wanted = Goal.label(tiers)
  claim (wanted.standing(a) < wanted.standing(b)) == (a_tier < b_tier)
  claim (wanted.standing(a) == wanted.standing(b)) == (a_tier == b_tier)
}

// What each kind of `require` line asks. A blank cell meets none, since nobody knows what belongs
// in it.
pub spec fn satisfies(cell: Str, condition: Condition) -> Bool {
  not cell.is_empty() and match condition {
    :within(span) => spreadsheet.parse(cell) returns value and span.low <= value <= span.high
    :above(limit) => spreadsheet.parse(cell) returns value and limit < value
    :below(limit) => spreadsheet.parse(cell) returns value and value < limit
    :one_of(labels) => is_among(labels, unicode.name_key(cell))
    :none_of(labels) => not is_among(labels, unicode.name_key(cell))
  }
}

// Only a condition on a figure can find a cell unreadable.
pub spec fn can_check(cell: Str, condition: Condition) -> Bool {
  cell.is_empty() or condition is :one_of(_) | :none_of(_) or spreadsheet.parse(cell) succeeds
}

// The figures that a condition is stated in.
pub fn Condition.limits(self) -> List<i128> {
  match self {
    :within(span) => [span.low, span.high]
    :above(limit) | :below(limit) => [limit]
    :one_of(_) | :none_of(_) => []
  }
}

pub spec fn is_allowed(figure: Int, condition: Condition) -> Bool {
  match condition {
    :within(span) => span.low <= figure <= span.high
    :above(limit) => limit < figure
    :below(limit) => figure < limit
    :one_of(_) | :none_of(_) => false
  }
}

pub fn Condition.allows(self, figure: Number) -> Bool {
  claim result == is_allowed(figure, self)

  match self {
    :within(span) => span.low <= figure <= span.high
    :above(limit) => figure > limit
    :below(limit) => figure < limit
    :one_of(_) | :none_of(_) => panic("this condition is about values")
  }
}

pub fn Condition.is_met_by(self, cell: Str) -> Bool {
  claim succeeds == can_check(cell, self)
  claim if succeeds { result == satisfies(cell, self) }

  if cell.is_empty() { return false }
  match self {
    :within(_) | :above(_) | :below(_) => @allows(spreadsheet.parse(cell))
    :one_of(labels) => lists(labels, Label(cell))
    :none_of(labels) => not lists(labels, Label(cell))
  }
}

// A figure meets the same conditions without its mark and commas, and has the same standings.
pub proof fn formatting_never_counts(cell: Str, condition: Condition, aim: Aim, step: Step) {
  require condition is :within(_) | :above(_) | :below(_)

  spec wanted = Goal.figure(aim, step)
  claim if spreadsheet.parse(cell) succeeds and spreadsheet.unformatted(cell) returns plain {
    condition.is_met_by(plain) == condition.is_met_by(cell)
      and wanted.standing(plain) == wanted.standing(cell)
  }

  // Both cells are read as the same number.
  spreadsheet.formatting_is_ignored(cell)
}
