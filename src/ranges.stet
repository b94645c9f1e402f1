// Ranges of figures. Figures are whole counts of a unit, so every range includes both of its ends.
import ./goal { Span }
import ./number { Number, largest }
import ./spreadsheet { Mark }

pub spec fn covers(spans: [Span], figure: Int) -> Bool {
  any span in spans { span.low <= figure <= span.high }
}

// The spans are lowest first, and there's a figure between any two.
pub spec fn are_separate(spans: [Span]) -> Bool {
  every at in 1..spans.size { spans[at - 1].high + 1 < spans[at].low }
}

// Returns the figures that are in none of the spans, lowest first, with those that touch made one.
pub fn gaps(spans: [Span]) -> List<Span> {
  claim every figure: Number { covers(result, figure) != covers(spans, figure) }
  claim are_separate(result)

  sorted = spans.sorted_by(span => span.low)
  var found = List<Span>(), next: i128 = -largest
  for at, span in sorted {
    invariant are_separate(found) and every gap in found { gap.high + 1 < next }
    invariant every done in 0..at { sorted[done].high < next }
    invariant every figure: Number {
      covers(found, figure) == (figure < next and not covers(sorted, figure))
    }

    if next < span.low { found.push(Span { low: next, high: span.low - 1 }) }
    next = max(next, span.high + 1)
  }

  if next <= largest { found.push(Span { low: next, high: largest }) }
  found
}

// Splits all figures into each point by itself and the stretches between them, in no special order.
// A point that no cell could hold splits nothing.
pub fn pieces(points: [i128]) -> List<Span> {
  claim every figure: Number { covers(result, figure) }
  claim every piece in result {
    piece.low == piece.high or goal.has_no_point(piece.low, piece.high, points)
  }

  singles =
    points.filter_map(point => Number.of(point)).map(point => Span { low: point, high: point })
  singles + gaps(singles)
}

// Each end has to be one of the points or next to one. It's put in terms of that point, so that a
// range that begins one unit past 32 reads "above 32".
pub fn describe(span: Span, points: Set<i128>, mark: Mark) -> Text {
  Span { low, high } = span
  if low == high { return "exactly {mark.on(low)}" }

  var ends = List<Text>()
  if low > -largest {
    ends.push(if points.has(low) { "at least {mark.on(low)}" } else { "above {mark.on(low - 1)}" })
  }

  if high < largest {
    ends.push(
      if points.has(high) { "at most {mark.on(high)}" } else { "below {mark.on(high + 1)}" }
    )
  }

  if not ends.is_empty() { return ends.join(" and ") }
  if mark is :unmarked { "any figure" } else { "any figure in {mark.symbol}" }
}
