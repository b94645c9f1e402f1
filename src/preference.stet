// How wishes combine, and what it means for one site to beat another.
part proofs/preference

// Where a site stands on one wish. Lower is better. A standing is only ever compared with another
// site's standing on the same wish, and never added to one.
pub type Standing = i128

// A site as the comparisons see it: its standing on each wish, by the wish's position.
pub type Profile = List<Standing>

pub type Preference =
  | wish(Size)
  | equal(Preference, Preference)   // equally important
  | ranked(Preference, Preference)  // the first is strictly more important

// How one site fares against another. In a tradeoff, each is ahead somewhere and neither wins.
pub type Outcome = wins | loses | tie | tradeoff

pub spec fn standing(site: [Standing], wish: Int) -> Standing { site.get(wish) else 0 }

// Two sites tie if no wish tells them apart.
pub spec fn ties(preference: Preference, a: [Standing], b: [Standing]) -> Bool {
  match preference {
    :wish(wish) => standing(a, wish) == standing(b, wish)
    :equal(first, second) | :ranked(first, second) => ties(first, a, b) and ties(second, a, b)
  }
}

// The definition of "a beats b", which all the claims about layers and explanations rest on.
pub spec fn beats(preference: Preference, a: [Standing], b: [Standing]) -> Bool {
  match preference {
    :wish(wish) => standing(a, wish) < standing(b, wish)
    :equal(first, second) => (beats(first, a, b) and (beats(second, a, b) or ties(second, a, b)))
      or (ties(first, a, b) and beats(second, a, b))
    :ranked(first, second) => beats(first, a, b) or (ties(first, a, b) and beats(second, a, b))
  }
}

table among_equals(first: Outcome, second: Outcome) -> Outcome {
  :tie   | _              => second
  :wins  | :wins or :tie  => :wins
  :loses | :loses or :tie => :loses
  _      | _              => :tradeoff
}

// Says how `a` fares against `b`.
pub fn Preference.compare(self, a: [Standing], b: [Standing]) -> Outcome {
  claim (result is :wins) == beats(self, a, b)
  claim (result is :loses) == beats(self, b, a)
  claim (result is :tie) == ties(self, a, b)

  proof ties_are_mutual(self, a, b)
  match self {
    :wish(wish) => if a[wish] < b[wish] { :wins } else if a[wish] > b[wish] { :loses } else { :tie }
    :equal(first, second) => match first.compare(a, b) {
      :tradeoff => :tradeoff
      outcome => among_equals(outcome, second.compare(a, b))
    }
    :ranked(first, second) => match first.compare(a, b) {
      :tie => second.compare(a, b)
      outcome => outcome
    }
  }
}

// Lists a site's standings in the order that the wishes are written. Sorting by that puts each site
// after all those that beat it, and next to those that it ties.
pub fn Preference.sort_key(self, site: [Standing]) -> List<Standing> {
  claim result == key_of(self, site)

  match self {
    :wish(wish) => [site[wish]]
    :equal(first, second) | :ranked(first, second) => first.sort_key(site) + second.sort_key(site)
  }
}

pub fn Preference.names_wish(self, wish: Size) -> Bool {
  claim result == mentions(self, wish)

  match self {
    :wish(own) => own == wish
    :equal(first, second) | :ranked(first, second) =>
      first.names_wish(wish) or second.names_wish(wish)
  }
}

pub spec fn mentions(preference: Preference, wish: Int) -> Bool {
  match preference {
    :wish(own) => own == wish
    :equal(first, second) | :ranked(first, second) =>
      mentions(first, wish) or mentions(second, wish)
  }
}

spec fn has_no_priorities(preference: Preference) -> Bool {
  match preference {
    :wish(_) => true
    :equal(first, second) => has_no_priorities(first) and has_no_priorities(second)
    :ranked(_, _) => false
  }
}

// However many equally important wishes there are, a site that's behind on one of them can't win.
pub proof fn gains_never_cancel_a_loss(
  preference: Preference,
  a: [Standing],
  b: [Standing],
  wish: Int,
) {
  require has_no_priorities(preference), mentions(preference, wish)
  require standing(b, wish) < standing(a, wish)
  claim not beats(preference, a, b) and not ties(preference, a, b)
}

// The same goes for equally important groups of wishes, whatever is inside them.
pub proof fn gains_never_cancel_a_lost_group(
  lost: Preference,
  other: Preference,
  a: [Standing],
  b: [Standing],
) {
  require beats(lost, b, a)
  claim not beats(:equal(lost, other), a, b) and not beats(:equal(other, lost), a, b)

  one_outcome(lost, a, b)
}

// Unless two sites tie on the higher priority, it doesn't matter what the lower one is.
pub proof fn lower_priorities_only_break_ties(
  higher: Preference,
  lower: Preference,
  a: [Standing],
  b: [Standing],
) {
  require not ties(higher, a, b)
  claim beats(:ranked(higher, lower), a, b) == beats(higher, a, b)
}

// So the parser may group a chain of `and`, or a chain of `then`, in any way.
pub proof fn chains_regroup(
  x: Preference,
  y: Preference,
  z: Preference,
  a: [Standing],
  b: [Standing],
) {
  claim beats(:equal(:equal(x, y), z), a, b) == beats(:equal(x, :equal(y, z)), a, b)
  claim beats(:ranked(:ranked(x, y), z), a, b) == beats(:ranked(x, :ranked(y, z)), a, b)
}
