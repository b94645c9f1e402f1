fn span(low: Str, high: Str) -> Span { Span { low: number.parse(low), high: number.parse(high) } }

// Sorts the cells from best to worst, with = between those that tie.
fn ordered(goal: Goal, cells: Str) -> Text {
  sorted = cells.words().list().sorted_by(cell => goal.standing(cell))
  sorted.chunks_by(cell => goal.standing(cell)).map(tied => tied.join("=")).join(" ")
}

test "lowest and highest compare numbers, not text" {
  expect ordered(:figure(:lowest, exact), "10 9 -1 9.0") == "-1 9=9.0 10"
  expect ordered(:figure(:highest, exact), "10 9 -1 9.0") == "10 9=9.0 -1"
}

test "figures that are equally far from a target tie" {
  expect ordered(:figure(:near(span("0.2", "0.2")), exact), "0.1 0.31 0.3 0.2")
    == "0.2 0.1=0.3 0.31"
  expect ordered(:figure(:near(span("30", "50")), exact), "29 30 45 50 52 51")
    == "30=45=50 29=51 52"
}

test "steps round the figure or its distance down" {
  five = number.parse("5")
  expect ordered(:figure(:lowest, five), "-1 0 4.9 5 9 10") == "-1 0=4.9 5=9 10"
  expect ordered(:figure(:highest, five), "-1 0 4.9 5 9 10") == "10 5=9 0=4.9 -1"
  expect ordered(:figure(:near(span("40", "40")), five), "35 36 40 44.9 45") == "36=40=44.9 35=45"
}

test "labels follow their tiers, whatever their case" {
  listed: List<List<Label>> = [[Label("M2")], [], [Label("R1"), Label("Ré")]]
  expect ordered(:label(Tiers(listed, others: 1)), "RÉ C3 m2 r1 AG") == "m2 C3=AG RÉ=r1"
  expect Goal.label(Tiers(listed, others: none)).standing("C3") fails Unlisted {}
}

test "a span includes its ends, and above and below don't" {
  forty = number.parse("40")
  cells = ["39.9", "40", "50", "50.1"]
  expect cells.filter(cell => Condition.within(span("40", "50")).is_met_by(cell)) == ["40", "50"]
  expect cells.filter(cell => Condition.above(forty).is_met_by(cell)) == ["50", "50.1"]
  expect cells.filter(cell => Condition.below(forty).is_met_by(cell)) == ["39.9"]
}

test "a blank cell isn't taken for a safe one" {
  cells = ["ae", "X", ""]
  expect cells.filter(cell => Condition.none_of([Label("AE")]).is_met_by(cell)) == ["X"]
  expect cells.filter(cell => Condition.one_of([Label("AE")]).is_met_by(cell)) == ["ae"]
}

test "`is` compares a formatted figure as text" {
  cells = ["1000", "1,000", "$1000"]
  expect cells.filter(cell => Condition.one_of([Label("1000")]).is_met_by(cell)) == ["1000"]
  expect cells.filter(cell => Condition.one_of([Label("$1000")]).is_met_by(cell)) == ["$1000"]
}
