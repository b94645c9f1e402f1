// Beating is a strict partial order, and sites that tie can stand in for each other.
part of preference

pub proof fn ties_itself(preference: Preference, a: [Standing]) {
  claim ties(preference, a, a) and not beats(preference, a, a)
}

pub proof fn one_outcome(preference: Preference, a: [Standing], b: [Standing]) {
  claim ties(preference, a, b) == ties(preference, b, a)
  claim not (beats(preference, a, b) and beats(preference, b, a))
  claim if ties(preference, a, b) { not beats(preference, a, b) and not beats(preference, b, a) }
}

proof fn ties_are_mutual(preference: Preference, a: [Standing], b: [Standing]) {
  claim if preference is :equal(first, second) | :ranked(first, second) {
    ties(first, a, b) == ties(first, b, a) and ties(second, a, b) == ties(second, b, a)
  }

  if preference is :equal(first, second) | :ranked(first, second) {
    one_outcome(first, a, b)
    one_outcome(second, a, b)
  }
}

pub proof fn tied_sites_fare_alike(
  preference: Preference,
  a: [Standing],
  b: [Standing],
  other: [Standing],
) {
  require ties(preference, a, b)
  claim ties(preference, a, other) == ties(preference, b, other)
  claim ties(preference, other, a) == ties(preference, other, b)
  claim beats(preference, a, other) == beats(preference, b, other)
  claim beats(preference, other, a) == beats(preference, other, b)
}

pub proof fn beating_is_transitive(
  preference: Preference,
  a: [Standing],
  b: [Standing],
  c: [Standing],
) {
  claim if beats(preference, a, b) and beats(preference, b, c) { beats(preference, a, c) }

  if preference is :equal(first, second) | :ranked(first, second) {
    beating_is_transitive(first, a, b, c)
    beating_is_transitive(second, a, b, c)
    if ties(first, a, b) { tied_sites_fare_alike(first, a, b, c) }
    if ties(first, b, c) { tied_sites_fare_alike(first, b, c, a) }
    if ties(second, a, b) { tied_sites_fare_alike(second, a, b, c) }
    if ties(second, b, c) { tied_sites_fare_alike(second, b, c, a) }
  }
}

pub spec fn key_of(preference: Preference, site: [Standing]) -> [Standing] {
  match preference {
    :wish(wish) => [standing(site, wish)]
    :equal(first, second) | :ranked(first, second) => key_of(first, site) + key_of(second, site)
  }
}

pub proof fn winners_sort_first(preference: Preference, a: [Standing], b: [Standing]) {
  claim key_of(preference, a).size == key_of(preference, b).size
  claim if ties(preference, a, b) { key_of(preference, a) == key_of(preference, b) }
  claim if beats(preference, a, b) { key_of(preference, a) < key_of(preference, b) }

  if preference is :equal(first, second) | :ranked(first, second) {
    winners_sort_first(first, a, b)
    winners_sort_first(second, a, b)
  }
}

// Whether two standings are both ahead of another, both level with it or both behind it.
pub spec fn is_same_side(a: Int, b: Int, other: Int) -> Bool {
  (a < other) == (b < other) and (a == other) == (b == other)
}

// It only matters who is ahead on each wish, and not by how much.
pub proof fn margins_are_ignored(
  preference: Preference,
  rival: [Standing],
  a: [Standing],
  b: [Standing],
) {
  require every wish: Size {
    is_same_side(standing(a, wish), standing(b, wish), standing(rival, wish))
  }

  claim beats(preference, rival, a) == beats(preference, rival, b)
  claim ties(preference, rival, a) == ties(preference, rival, b)
}
