// Peels sites into layers: those that nothing beats, then those that only they beat, and so on.
import ./preference { Preference, Profile, Standing, beats, ties }
import ./preference as order

part proofs/ranking

pub data Site { name: Text, standings: Profile }

// Layer 0 is the top. `beaten_by` is the position of a better site in the layer just above.
pub data Place { layer: Size, beaten_by: Size? }

// `places[i]` is the place of `sites[i]`.
pub type Ranking {
  pub readonly preference: Preference,
  pub readonly sites: List<Site>,
  pub readonly places: List<Place>,
}
  claim is_layered(@preference, @sites, @places) and @places.size == @sites.size

// A site is below all that beat it, and is no lower than it has to be. This is about the sites that
// have a place so far.
spec fn is_layered(preference: Preference, sites: [Site], places: [Place]) -> Bool {
  places.size <= sites.size
    and (every at in 0..places.size { is_below_its_betters(preference, sites, places, at) })
    and (every at in 0..places.size { is_justified(preference, sites, places, at) })
}

spec fn is_below_its_betters(
  preference: Preference,
  sites: [Site],
  places: [Place],
  at: Int,
) -> Bool {
  require 0 <= at < places.size <= sites.size

  every other in 0..places.size {
    if beats(preference, sites[other].standings, sites[at].standings) {
      places[other].layer < places[at].layer
    }
  }
}

spec fn is_justified(preference: Preference, sites: [Site], places: [Place], at: Int) -> Bool {
  require 0 <= at < places.size <= sites.size

  winner = places[at].beaten_by else return places[at].layer == 0
  winner < places.size
    and places[winner].layer + 1 == places[at].layer
    and beats(preference, sites[winner].standings, sites[at].standings)
}

pub fn rank(preference: Preference, take sites: List<Site>) -> Ranking {
  claim is_permutation(result.sites, old sites)
  claim result.preference == preference

  // Sorting by name first settles which winner is named, whatever order the sites came in.
  sites.sort_by(site => site.name[..])
  sort_winners_first(preference, edit sites)
  places = place_all(preference, sites)
  Ranking { preference, sites, places }
}

fn sort_winners_first(preference: Preference, edit sites: List<Site>) {
  claim is_permutation(sites, old sites)
  claim has_winners_first(preference, sites)

  strict = preference.strictly_ranked()
  sites.sort_with((a, b) => strict.compare(a.standings, b.standings) is :wins)
}

// Each site comes after all that beat it, so its place is final as soon as it's found.
fn place_all(preference: Preference, sites: [Site]) -> List<Place> {
  proved require has_winners_first(preference, sites)
  claim is_layered(preference, sites, result) and result.size == sites.size

  var places = List<Place>(), layers = List<List<Size>>()
  for at, site in sites {
    // Sites that tie are next to each other. Only the first needs a search, or has to be searched.
    if at > 0 and preference.compare(sites[at - 1].standings, site.standings) is :tie {
      places.push(places[at - 1])
      continue
    }

    place = find_place(preference, sites, layers, site.standings)
    if place.layer == layers.size { layers.push([]) }
    layers[place.layer].push(at)
    places.push(place)
  }

  places
}

// If a layer has a site that beats the newcomer, so does each layer above it, since beating is
// transitive. So a binary search finds the first layer that has none.
fn find_place(
  preference: Preference,
  sites: [Site],
  layers: [List<Size>],
  newcomer: [Standing],
) -> Place {
  var place = Place { layer: 0, beaten_by: none }, end = layers.size
  while place.layer < end {
    middle = (place.layer + end) / 2
    match layers[middle].first_where(
      at => preference.compare(sites[at].standings, newcomer) is :wins
    ) {
      some(winner) => place = Place { layer: middle + 1, beaten_by: winner }
      none => end = middle
    }
  }

  place
}

// Returns the positions of each layer's sites, in order of name.
pub fn Ranking.layers(self) -> List<List<Size>> {
  var layers = List<List<Size>>()
  for at, place in @places {
    layers.grow_to(place.layer + 1, [])
    layers[place.layer].push(at)
  }

  for edit layer in layers { layer.sort_by(at => @sites[at].name[..]) }
  layers
}
