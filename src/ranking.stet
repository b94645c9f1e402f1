// Peels sites into layers: those that nothing beats, then those that only they beat, and so on.
import ./preference { Preference, Profile, Standing, beats, ties }
import ./preference as order

part proofs/ranking

// `cells` has what the file says for each wish, to show to the user.
pub data Site { name: Text, standings: Profile, cells: List<Text> }

// Layer 0 is the top. `beaten_by` is the position of a better site in the layer just above.
pub data Place { layer: Size, beaten_by: Size? }

// `places[i]` is the place of `sites[i]`.
pub type Ranking {
  pub readonly preference: Preference,
  pub readonly sites: List<Site>,
  pub readonly places: List<Place>,
}
  claim is_layered(@preference, @sites, @places) and @places.size == @sites.size
  claim is_in_order(@preference, @sites)

// Whether `a` is better on the first wish in the `prefer` line that tells the two apart, or else
// comes first by name.
spec fn precedes(preference: Preference, a: Site, b: Site) -> Bool {
  (order.key_of(preference, a.standings), a.name) < (order.key_of(preference, b.standings), b.name)
}

spec fn is_in_order(preference: Preference, sites: [Site]) -> Bool {
  every later in 0..sites.size {
    every earlier in 0..later { not precedes(preference, sites[later], sites[earlier]) }
  }
}

// A site is below all that beat it, and is no lower than it has to be. This is about the sites that
// have a place so far.
spec fn is_layered(preference: Preference, sites: [Site], places: [Place]) -> Bool {
  places.size <= sites.size and every at in 0..places.size {
    is_below_its_betters(preference, sites, places, sites[at].standings, places[at].layer)
      and is_justified(preference, sites, places, sites[at].standings, places[at])
  }
}

spec fn is_below_its_betters(
  preference: Preference,
  sites: [Site],
  places: [Place],
  site: [Standing],
  layer: Int,
) -> Bool {
  places.size <= sites.size and every other in 0..places.size {
    if beats(preference, sites[other].standings, site) { places[other].layer < layer }
  }
}

spec fn is_justified(
  preference: Preference,
  sites: [Site],
  places: [Place],
  site: [Standing],
  place: Place,
) -> Bool {
  winner = place.beaten_by else return place.layer == 0
  winner < places.size <= sites.size
    and places[winner].layer + 1 == place.layer
    and beats(preference, sites[winner].standings, site)
    and is_first_winner(preference, sites, places, site, winner)
}

// No earlier site in the winner's layer beats `site` too.
spec fn is_first_winner(
  preference: Preference,
  sites: [Site],
  places: [Place],
  site: [Standing],
  winner: Size,
) -> Bool {
  winner < places.size <= sites.size and every rival in 0..winner {
    places[rival].layer != places[winner].layer
      or not beats(preference, sites[rival].standings, site)
  }
}

pub fn rank(preference: Preference, take sites: List<Site>) -> Ranking {
  claim is_permutation(result.sites, old sites)
  claim result.preference == preference

  // The name settles which of several tied sites is named as a winner, whatever order they came in.
  sites.sort_by(site => (preference.sort_key(site.standings), site.name[..]))
  prove is_in_order(preference, sites)
  proof sorted_has_winners_first(preference, sites)
  places = place_all(preference, sites)
  Ranking { preference, sites, places }
}

// Each site comes after all that beat it, so its place is final as soon as it's found.
fn place_all(preference: Preference, sites: [Site]) -> List<Place> {
  proved require has_winners_first(preference, sites)
  claim is_layered(preference, sites, result) and result.size == sites.size

  var places = List<Place>(), layers = List<List<Size>>()
  for at, site in sites {
    invariant places.size == at and is_layered(preference, sites, places)

    // Searching `layers` is as good as searching all the sites that have a place.
    invariant is_index(preference, sites, places, layers)

    // Sites that tie are next to each other. Only the first needs a search, or has to be searched.
    if at > 0 and preference.compare(sites[at - 1].standings, site.standings) is :tie {
      proof add_twin(preference, sites, places, layers)
      places.push(places[at - 1])
      continue
    }

    place = find_place(preference, sites, layers, site.standings, proof_only(places))
    spec earlier_layers = layers
    if place.layer == layers.size { layers.push([]) }
    layers[place.layer].push(at)
    proof add_place(preference, sites, places, place)
    proof add_to_index(preference, sites, places, place, earlier_layers, layers)
    places.push(place)
  }

  places
}

// If a layer has a site that beats the newcomer, so does each layer above it, since beating is
// transitive. So a binary search finds the first layer that has none.
fn find_place(
  preference: Preference,
  sites: [Site],
  layers: [List<Size>],
  newcomer: [Standing],
  places: ProofOnly<List<Place>>,
) -> Place {
  proved require is_layered(preference, sites, places)
  proved require is_index(preference, sites, places, layers)
  claim result.layer <= layers.size
  claim is_below_its_betters(preference, sites, places, newcomer, result.layer)
  claim is_justified(preference, sites, places, newcomer, result)

  var place = Place { layer: 0, beaten_by: none }, end = layers.size
  while place.layer < end {
    invariant place.layer <= end <= layers.size

    // Nothing from layer `end` down beats the newcomer.
    invariant is_below_its_betters(preference, sites, places, newcomer, end)

    // Something just above `place` does, unless that's the top.
    invariant is_justified(preference, sites, places, newcomer, place)

    middle = (place.layer + end) / 2
    proof no_winner_here_or_below(preference, sites, places, layers, newcomer, middle)
    proof first_found_is_first(preference, sites, places, layers, newcomer, middle)
    match layers[middle].first_where(
      at => preference.compare(sites[at].standings, newcomer) is :wins
    ) {
      some(winner) => place = Place { layer: middle + 1, beaten_by: winner }
      none => end = middle
    }
  }

  place
}

// Returns the positions of each layer's sites, in order of name.
pub fn Ranking.layers(self) -> List<List<Size>> {
  // Each site is listed once in its own layer, and nowhere else.
  claim lists_each_once(@places, result)

  var layers = List<List<Size>>()
  for at, place in @places {
    invariant lists_each_once(@places[..at], layers)

    layers.grow_to(place.layer + 1, [])
    layers[place.layer].push(at)
  }

  for layer in 0..layers.size { layers[layer].sort_by(at => @sites[at].name[..]) }

  layers
}

spec fn lists_each_once(places: [Place], layers: [List<Size>]) -> Bool {
  (every place in places { place.layer < layers.size }) and every layer in 0..layers.size {
    every at: Size {
      layers[layer].count_of(at)
        == if at < places.size and places[at].layer == layer { 1 } else { 0 }
    }
  }
}

// A site is in a given layer or above it exactly if no site from that layer down beats it. For
// layer 0, that says that the top layer is all the sites that nothing beats, and no others.
pub proof fn layers_are_peeled(ranking: Ranking, at: Size, layer: Size) {
  require at < ranking.sites.size
  claim (ranking.places[at].layer <= layer) == every other in 0..ranking.sites.size {
    ranking.places[other].layer < layer
      or not beats(ranking.preference, ranking.sites[other].standings, ranking.sites[at].standings)
  }
}

// Two rankings of the same sites, in any orders, put each site in the same layer.
pub proof fn input_order_is_ignored(one: Ranking, other: Ranking, at: Size, other_at: Size) {
  require one.preference == other.preference, is_permutation(one.sites, other.sites)
  require at < one.sites.size, other_at < other.sites.size, one.sites[at] == other.sites[other_at]
  claim one.places[at].layer == other.places[other_at].layer

  is_no_higher(one, other, at, other_at)
  is_no_higher(other, one, other_at, at)
}

// Of the sites in the layer just above that beat a loser, none precedes the one that's named.
pub proof fn the_best_winner_is_named(ranking: Ranking, at: Size, rival: Size) {
  require at < ranking.sites.size, rival < ranking.sites.size
  require ranking.places[rival].layer + 1 == ranking.places[at].layer
  require beats(ranking.preference, ranking.sites[rival].standings, ranking.sites[at].standings)
  claim ranking.places[at].beaten_by is some(winner)
    and not precedes(ranking.preference, ranking.sites[rival], ranking.sites[winner])
}

pub spec fn have_own_names(sites: [Site]) -> Bool {
  every site in sites { sites.count(other => other.name == site.name) == 1 }
}

// If no name is repeated, the two rankings are the same in every way, down to the winners named.
pub proof fn the_same_winners_are_named(one: Ranking, other: Ranking) {
  require one.preference == other.preference, is_permutation(one.sites, other.sites)
  require have_own_names(one.sites)
  claim one.sites == other.sites and one.places == other.places

  has_one_order(one.preference, one.sites, other.sites)
  prove every at in 0..one.sites.size { one.places[at].layer == other.places[at].layer } by {
    input_order_is_ignored(one, other, at, at)
  }
}
