fn both() -> Preference { :equal(:wish(0), :wish(1)) }
fn in_order() -> Preference { :ranked(:wish(0), :wish(1)) }

test "among equals, a site wins only if it's ahead somewhere and behind nowhere" {
  expect both().compare([1, 5], [2, 5]) == :wins
  expect both().compare([1, 4], [2, 5]) == :wins
  expect both().compare([2, 6], [2, 5]) == :loses
  expect both().compare([2, 5], [2, 5]) == :tie
}

test "a huge gain doesn't cancel a tiny loss" {
  expect both().compare([0, 6], [1_000_000_000, 5]) == :tradeoff
}

test "a lower priority only breaks ties" {
  expect in_order().compare([1, 1_000_000_000], [2, 0]) == :wins
  expect in_order().compare([1, 7], [1, 6]) == :loses
  expect in_order().compare([1, 7], [1, 7]) == :tie
}

test "a lower priority doesn't settle a tradeoff above it" {
  expect Preference.ranked(both(), :wish(2)).compare([1, 2, 0], [2, 1, 9]) == :tradeoff
}
