// Why the search in ranking.stet finds the right layers.
part of ranking

spec fn has_winners_first(preference: Preference, sites: [Site]) -> Bool {
  every later in 0..sites.size {
    every earlier in 0..later {
      not beats(preference, sites[later].standings, sites[earlier].standings)
    }
  }
}

proof fn sorted_has_winners_first(preference: Preference, sites: [Site]) {
  require is_in_order(preference, sites)
  claim has_winners_first(preference, sites)

  prove every later in 0..sites.size {
    every earlier in 0..later {
      not beats(preference, sites[later].standings, sites[earlier].standings)
    }
  } by {
    order.winners_sort_first(preference, sites[later].standings, sites[earlier].standings)
  }
}

// `layers` lists only sites that are in those layers, in order, and has each placed site or an
// earlier one that it ties.
spec fn is_index(
  preference: Preference,
  sites: [Site],
  places: [Place],
  layers: [List<Size>],
) -> Bool {
  places.size <= sites.size
    and (every layer in 0..layers.size {
      every at in layers[layer] { at < places.size and places[at].layer == layer }
    })
    and (every layer in layers { is_rising(layer) })
    and every at in 0..places.size {
      places[at].layer < layers.size and has_twin(preference, sites, layers[places[at].layer], at)
    }
}

spec fn is_rising(layer: [Size]) -> Bool {
  every later in 0..layer.size {
    every earlier in 0..later { layer[earlier] < layer[later] }
  }
}

spec fn has_twin(preference: Preference, sites: [Site], layer: [Size], site: Int) -> Bool {
  any at in layer {
    at <= site < sites.size and ties(preference, sites[at].standings, sites[site].standings)
  }
}

spec fn has_winner(preference: Preference, sites: [Site], layer: [Size], site: [Standing]) -> Bool {
  any at in layer {
    at < sites.size and beats(preference, sites[at].standings, site)
  }
}

// Follows `beaten_by` up from a site that beats the newcomer.
proof fn winner_in_layer_above(
  preference: Preference,
  sites: [Site],
  places: [Place],
  layers: [List<Size>],
  newcomer: [Standing],
  layer: Int,
  better: Int,
) {
  require is_layered(preference, sites, places), is_index(preference, sites, places, layers)
  require 0 <= better < places.size, 0 <= layer <= places[better].layer
  require beats(preference, sites[better].standings, newcomer)
  claim layer < layers.size and has_winner(preference, sites, layers[layer], newcomer)
  decreases places[better].layer

  if places[better].layer == layer {
    prove every twin in layers[layer] {
      if ties(preference, sites[twin].standings, sites[better].standings) {
        beats(preference, sites[twin].standings, newcomer)
      }
    } by {
      order.tied_sites_fare_alike(
        preference,
        sites[twin].standings,
        sites[better].standings,
        newcomer,
      )
    }
  } else if places[better].beaten_by is some(above) {
    order.beating_is_transitive(
      preference,
      sites[above].standings,
      sites[better].standings,
      newcomer,
    )
    winner_in_layer_above(preference, sites, places, layers, newcomer, layer, above)
  }
}

proof fn no_winner_here_or_below(
  preference: Preference,
  sites: [Site],
  places: [Place],
  layers: [List<Size>],
  newcomer: [Standing],
  layer: Int,
) {
  require is_layered(preference, sites, places), is_index(preference, sites, places, layers)
  require 0 <= layer < layers.size
  claim has_winner(preference, sites, layers[layer], newcomer)
    or is_below_its_betters(preference, sites, places, newcomer, layer)

  prove every better in 0..places.size {
    if beats(preference, sites[better].standings, newcomer) and layer <= places[better].layer {
      has_winner(preference, sites, layers[layer], newcomer)
    }
  } by {
    winner_in_layer_above(preference, sites, places, layers, newcomer, layer, better)
  }
}

// A site that `layers` leaves out comes after its twin, so it's never the first winner.
proof fn first_found_is_first(
  preference: Preference,
  sites: [Site],
  places: [Place],
  layers: [List<Size>],
  newcomer: [Standing],
  layer: Int,
) {
  require is_index(preference, sites, places, layers), 0 <= layer < layers.size
  claim every index, winner in layers[layer] {
    has_winner(preference, sites, layers[layer][..index], newcomer)
      or is_first_winner(preference, sites, places, newcomer, winner)
  }

  prove every rival in 0..places.size {
    every twin in layers[layer] {
      if ties(preference, sites[twin].standings, sites[rival].standings) {
        beats(preference, sites[twin].standings, newcomer)
          == beats(preference, sites[rival].standings, newcomer)
      }
    }
  } by {
    order.tied_sites_fare_alike(preference, sites[twin].standings, sites[rival].standings, newcomer)
  }
}

proof fn add_place(preference: Preference, sites: [Site], places: [Place], place: Place) {
  require places.size < sites.size, has_winners_first(preference, sites)
  require is_layered(preference, sites, places)
  require is_below_its_betters(preference, sites, places, sites[places.size].standings, place.layer)
  require is_justified(preference, sites, places, sites[places.size].standings, place)
  claim is_layered(preference, sites, places + [place])

  order.ties_itself(preference, sites[places.size].standings)
}

proof fn add_twin(preference: Preference, sites: [Site], places: [Place], layers: [List<Size>]) {
  require 0 < places.size < sites.size, has_winners_first(preference, sites)
  require is_layered(preference, sites, places), is_index(preference, sites, places, layers)
  require ties(preference, sites[places.size - 1].standings, sites[places.size].standings)
  claim is_layered(preference, sites, places + [places[places.size - 1]])
  claim is_index(preference, sites, places + [places[places.size - 1]], layers)

  twin = sites[places.size - 1].standings
  newcomer = sites[places.size].standings
  prove every other in 0..sites.size {
    beats(preference, sites[other].standings, twin)
        == beats(preference, sites[other].standings, newcomer)
      and ties(preference, sites[other].standings, twin)
        == ties(preference, sites[other].standings, newcomer)
  } by {
    order.tied_sites_fare_alike(preference, twin, newcomer, sites[other].standings)
  }
}

proof fn add_to_index(
  preference: Preference,
  sites: [Site],
  places: [Place],
  place: Place,
  before: [List<Size>],
  after: [List<Size>],
) {
  require places.size < sites.size, is_index(preference, sites, places, before)
  require place.layer <= before.size, after.size == max(before.size, place.layer + 1)
  require every layer in 0..before.size { layer == place.layer or after[layer] == before[layer] }
  require after[place.layer] == (before.get(place.layer) else []) + [places.size]
  claim is_index(preference, sites, places + [place], after)

  order.ties_itself(preference, sites[places.size].standings)
}

// The chain of winners above a site in one ranking is above it in the other too.
proof fn is_no_higher(one: Ranking, other: Ranking, at: Size, other_at: Size) {
  require one.preference == other.preference, every site in one.sites { other.sites.has(site) }
  require at < one.sites.size, other_at < other.sites.size, one.sites[at] == other.sites[other_at]
  claim one.places[at].layer <= other.places[other_at].layer
  decreases one.places[at].layer

  if one.places[at].beaten_by is some(winner)
      and other.sites.find(one.sites[winner]) is some(same) {
    is_no_higher(one, other, winner, same)
  }
}

proof fn has_one_order(preference: Preference, one: [Site], other: [Site]) {
  require is_permutation(one, other), have_own_names(one)
  require is_in_order(preference, one), is_in_order(preference, other)
  claim one == other

  permutation_sorted(other, one, (a, b) => precedes(preference, a, b))
}
