fn spans(ends: [(i128, i128)]) -> List<Span> { ends.map(((low, high)) => Span { low, high }) }

test "the gaps are what's left by spans that overlap, nest or touch, in any order" {
  expect gaps(spans([(7, 9), (0, 5), (1, 2), (10, 10), (8, 9)]))
    == spans([(-largest, -1), (6, 6), (11, largest)])
  expect gaps([]) == spans([(-largest, largest)])
  expect gaps(spans([(1, largest), (-largest, 0)])) == []
}

test "each point that a cell could hold is a piece by itself" {
  expect pieces([5, largest + 1, 1, 2, -largest]).sorted_by(piece => piece.low) == spans([
    (-largest, -largest),
    (-largest + 1, 0),
    (1, 1),
    (2, 2),
    (3, 4),
    (5, 5),
    (6, largest),
  ])
}

test "a range is put in terms of its points" {
  low = number.parse("-2")
  high = number.parse("0.8")
  ends = [
    (low, high),
    (low + 1, high - 1),
    (low + 1, largest),
    (-largest, high),
    (-largest, largest),
    (high, high),
  ]
  points = Set.of([i128(low), high])
  expect ends.map(((from, to)) => describe(Span { low: from, high: to }, points, :unmarked)) == [
    "at least -2 and at most 0.8",
    "above -2 and below 0.8",
    "above -2",
    "at most 0.8",
    "any figure",
    "exactly 0.8",
  ]
}
