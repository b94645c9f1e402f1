// Which wishes decided that one site beats another.
import ./preference { Preference, Standing, beats, standing, ties }
import ./preference as order

// Among equals, every part that the winner is ahead on decides. Among priorities, only the first
// that isn't a tie does.
spec fn decides(preference: Preference, winner: [Standing], loser: [Standing], wish: Int) -> Bool {
  beats(preference, winner, loser) and match preference {
    :wish(own) => own == wish
    :equal(first, second) =>
      decides(first, winner, loser, wish) or decides(second, winner, loser, wish)
    :ranked(first, second) => if ties(first, winner, loser) {
      decides(second, winner, loser, wish)
    } else {
      decides(first, winner, loser, wish)
    }
  }
}

// Returns the wishes in the order that they're written, or none of them if `winner` doesn't win.
pub fn deciding_wishes(
  preference: Preference,
  winner: [Standing],
  loser: [Standing],
) -> List<Size> {
  claim every wish: Size { result.has(wish) == decides(preference, winner, loser, wish) }

  // Every loss has a reason, and each reason is a wish that the loser really is behind on.
  claim beats(preference, winner, loser) == not result.is_empty()
  claim every wish in result { standing(winner, wish) < standing(loser, wish) }

  if preference.compare(winner, loser) is not :wins { return [] }
  match preference {
    :wish(wish) => [wish]
    :equal(first, second) => {
      var wishes = deciding_wishes(first, winner, loser)
      for wish in deciding_wishes(second, winner, loser) { wishes.push_unique(wish) }
      wishes
    }
    :ranked(first, second) => {
      wishes = deciding_wishes(first, winner, loser)
      if wishes.is_empty() { deciding_wishes(second, winner, loser) } else { wishes }
    }
  }
}

// No reason is left out. However the loser is improved, it still loses for as long as it stays as
// it is on the deciding wishes and on those where the two tie.
pub proof fn reasons_are_enough(
  preference: Preference,
  winner: [Standing],
  loser: [Standing],
  improved: [Standing],
) {
  require every wish: Size {
    if decides(preference, winner, loser, wish) or standing(winner, wish) == standing(loser, wish) {
      standing(improved, wish) == standing(loser, wish)
    }
  }

  claim if ties(preference, winner, loser) { ties(preference, winner, improved) }
  claim if beats(preference, winner, loser) { beats(preference, winner, improved) }

  if preference is :equal(first, second) | :ranked(first, second) {
    order.one_outcome(first, winner, loser)
    if beats(preference, winner, loser) or ties(preference, winner, loser) {
      reasons_are_enough(first, winner, loser, improved)
      if preference is :equal(_, _) or ties(first, winner, loser) {
        reasons_are_enough(second, winner, loser, improved)
      }
    }
  }
}
