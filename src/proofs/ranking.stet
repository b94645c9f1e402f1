// Why the search in ranking.stet finds the right layers.
part of ranking

spec fn has_winners_first(preference: Preference, sites: [Site]) -> Bool {
  every later in 0..sites.size {
    every earlier in 0..later {
      not beats(preference, sites[later].standings, sites[earlier].standings)
    }
  }
}
