// 0 then (1 and (2 then 3))
fn nested() -> Preference {
  :ranked(:wish(0), :equal(:wish(1), :ranked(:wish(2), :wish(3))))
}

test "a higher priority decides alone" {
  expect counted_wishes(nested(), [1, 1, 1, 1], each([0, 0, 9, 0], [2, 0, 0, 0])) == [0]
}

test "among equals, each wish that the winner is ahead on is named" {
  expect counted_wishes(nested(), [1, 1, 1, 1], [1, 0, 0, 0]) == [1, 2]
  expect counted_wishes(nested(), [1, 1, 1, 1], [1, 1, 1, 0]) == [3]
}

test "a wish that's used twice is named once" {
  twice = Preference.equal(:ranked(:wish(0), :wish(1)), :ranked(:wish(0), :wish(2)))
  expect counted_wishes(twice, [1, 1, 1], [0, 0, 0]) == [0]
}

test "a loser's advantages are listed, but not its ties" {
  expect outranked_wishes(proof_only(nested()), [0, 5, 5, 5], [1, 4, 5, 4]) == [1, 3]
  expect outranked_wishes(proof_only(nested()), [0, 5, 5, 5], [1, 5, 6, 5]) == []
}

test "in a tradeoff, the wishes on both sides count, but not those ranked below them" {
  expect counted_wishes(nested(), [1, 0, 2, 0], [1, 1, 1, 1]) == [1, 2]
  expect counted_wishes(nested(), [1, 0, 1, 2], [1, 1, 1, 1]) == [1, 3]
  expect counted_wishes(nested(), [1, 1, 1, 1], [1, 1, 1, 1]) == []
}

test "a wish that's used twice counts once, where it first told the sites apart" {
  twice =
    Preference.equal(:ranked(:wish(0), :wish(1)), :equal(:wish(2), :ranked(:wish(1), :wish(0))))
  expect counted_wishes(twice, [0, 2, 0], [1, 1, 1]) == [0, 2, 1]
  expect counted_wishes(twice, [1, 2, 0], [1, 1, 1]) == [1, 2]
}
