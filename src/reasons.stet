// Which wishes decided how one site fares against another, and which ones they outranked.
import ./preference { Preference, Standing, beats, mentions, standing, ties }
import ./preference as order

// Among equals, every part that the winner is ahead on decides. Among priorities, only the first
// that isn't a tie does.
spec fn decides(preference: Preference, winner: [Standing], loser: [Standing], wish: Int) -> Bool {
  beats(preference, winner, loser) and match preference {
    :wish(own) => own == wish
    :equal(first, second) =>
      decides(first, winner, loser, wish) or decides(second, winner, loser, wish)
    :ranked(first, second) => if ties(first, winner, loser) {
      decides(second, winner, loser, wish)
    } else {
      decides(first, winner, loser, wish)
    }
  }
}

// A tied wish doesn't count, and among priorities only the first that isn't a tie does.
spec fn counts(preference: Preference, a: [Standing], b: [Standing], wish: Int) -> Bool {
  match preference {
    :wish(own) => own == wish and standing(a, wish) != standing(b, wish)
    :equal(first, second) => counts(first, a, b, wish) or counts(second, a, b, wish)
    :ranked(first, second) => if ties(first, a, b) {
      counts(second, a, b, wish)
    } else {
      counts(first, a, b, wish)
    }
  }
}

// Returns the wishes that tell two sites apart, whether or not either wins, in the order that
// they're written.
pub fn counted_wishes(preference: Preference, a: [Standing], b: [Standing]) -> List<Size> {
  claim every wish: Size { result.count_of(wish) == Int(counts(preference, a, b, wish)) }
  claim result.is_empty() == ties(preference, a, b)
  claim every wish in result { standing(a, wish) != standing(b, wish) }

  // If the site loses, they're the wishes that decided, and there's at least one.
  claim if beats(preference, b, a) {
    not result.is_empty()
      and every wish: Size { result.has(wish) == decides(preference, b, a, wish) }
  }

  // A site is behind on none of them exactly if it wins or ties. So a tradeoff has some each way.
  claim (every wish in result { standing(a, wish) < standing(b, wish) })
    == (beats(preference, a, b) or ties(preference, a, b))
  claim (every wish in result { standing(b, wish) < standing(a, wish) })
    == (beats(preference, b, a) or ties(preference, a, b))

  proof if preference is :equal(first, second) | :ranked(first, second) {
    order.one_outcome(first, a, b)
    order.one_outcome(second, a, b)
  }

  match preference {
    :wish(wish) => if a[wish] == b[wish] { [] } else { [wish] }
    :equal(first, second) => {
      var wishes = counted_wishes(first, a, b)
      more = counted_wishes(second, a, b)
      for at, next in more {
        invariant every wish: Size {
          wishes.count_of(wish) == Int(counts(first, a, b, wish) or more[..at].has(wish))
        }

        wishes.push_unique(next)
      }

      wishes
    }
    :ranked(first, second) => {
      wishes = counted_wishes(first, a, b)
      if wishes.is_empty() { counted_wishes(second, a, b) } else { wishes }
    }
  }
}

// No reason is left out. However the loser is improved, it still loses for as long as it stays as
// it is on the deciding wishes and on those where the two tie.
pub proof fn reasons_are_enough(
  preference: Preference,
  winner: [Standing],
  loser: [Standing],
  improved: [Standing],
) {
  require every wish: Size {
    if decides(preference, winner, loser, wish) or standing(winner, wish) == standing(loser, wish) {
      standing(improved, wish) == standing(loser, wish)
    }
  }

  claim if ties(preference, winner, loser) { ties(preference, winner, improved) }
  claim if beats(preference, winner, loser) { beats(preference, winner, improved) }

  if preference is :equal(first, second) | :ranked(first, second) {
    order.one_outcome(first, winner, loser)
    if beats(preference, winner, loser) or ties(preference, winner, loser) {
      reasons_are_enough(first, winner, loser, improved)
      if preference is :equal(_, _) or ties(first, winner, loser) {
        reasons_are_enough(second, winner, loser, improved)
      }
    }
  }
}

// Whether the `prefer` line has `wish` only below priorities that the winner wins.
spec fn is_outranked(
  preference: Preference,
  winner: [Standing],
  loser: [Standing],
  wish: Int,
) -> Bool {
  match preference {
    :wish(own) => own != wish
    :equal(first, second) =>
      is_outranked(first, winner, loser, wish) and is_outranked(second, winner, loser, wish)
    :ranked(first, second) => is_outranked(first, winner, loser, wish)
      and (beats(first, winner, loser) or is_outranked(second, winner, loser, wish))
  }
}

// Whether some `then` has one wish before it and the other after it.
spec fn ranks_above(preference: Preference, higher: Int, lower: Int) -> Bool {
  match preference {
    :wish(_) => false
    :equal(first, second) => ranks_above(first, higher, lower) or ranks_above(second, higher, lower)
    :ranked(first, second) => (mentions(first, higher) and mentions(second, lower))
      or ranks_above(first, higher, lower)
      or ranks_above(second, higher, lower)
  }
}

// Returns the wishes that the loser is better on, in the order of their positions.
pub fn outranked_wishes(
  preference: ProofOnly<Preference>,
  winner: [Standing],
  loser: [Standing],
) -> List<Size> {
  proved require beats(preference, winner, loser)
  proved require every wish in 0..loser.size { mentions(preference, wish) }
  claim every wish: Size {
    result.count_of(wish)
      == Int(wish < loser.size and standing(loser, wish) < standing(winner, wish))
  }

  // Each really is at a lower priority than one that decided, and never just equal to it.
  claim every wish in result {
    is_outranked(preference, winner, loser, wish) and any higher: Size {
      decides(preference, winner, loser, higher) and ranks_above(preference, higher, wish)
    }
  }

  var wishes = List<Size>()
  for at, own in loser {
    proof advantages_are_outranked(preference, winner, loser, at)
    if own < winner[at] { wishes.push(at) }
  }

  wishes
}

proof fn advantages_are_outranked(
  preference: Preference,
  winner: [Standing],
  loser: [Standing],
  wish: Int,
) {
  spec is_ahead = standing(loser, wish) < standing(winner, wish)
  claim if is_ahead and ties(preference, winner, loser) {
    not mentions(preference, wish) and is_outranked(preference, winner, loser, wish)
  }

  claim if is_ahead and beats(preference, winner, loser) {
    is_outranked(preference, winner, loser, wish)
  }

  claim if is_ahead and beats(preference, winner, loser) and mentions(preference, wish) {
    any higher: Size {
      decides(preference, winner, loser, higher) and ranks_above(preference, higher, wish)
    }
  }

  if preference is :equal(first, second) | :ranked(first, second) {
    order.one_outcome(first, winner, loser)
    has_a_decider(first, winner, loser)
    advantages_are_outranked(first, winner, loser, wish)
    advantages_are_outranked(second, winner, loser, wish)
  }
}

proof fn has_a_decider(preference: Preference, winner: [Standing], loser: [Standing]) {
  claim if beats(preference, winner, loser) {
    any wish: Size {
      decides(preference, winner, loser, wish) and mentions(preference, wish)
    }
  }

  if preference is :equal(first, second) | :ranked(first, second) {
    order.one_outcome(first, winner, loser)
    has_a_decider(first, winner, loser)
    has_a_decider(second, winner, loser)
  }
}
