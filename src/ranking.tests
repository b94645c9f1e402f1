import random

fn site(name: Str, standings: [Standing]) -> Site {
  Site { name, standings: copy standings, cells: [] }
}

fn Ranking.names(self) -> List<List<Text>> {
  @layers().map(layer => layer.map(at => @sites[at].name))
}

// Returns each loser's name with its winner's.
fn Ranking.losses(self) -> Map<Text, Text> {
  var losses = Map<Text, Text>()
  for at, place in @places {
    if place.beaten_by is some(winner) { losses[@sites[at].name] = @sites[winner].name }
  }

  losses
}

test "layers are peeled from the top, and sites that tie share one" {
  ranking = rank(:equal(:wish(0), :wish(1)), [
    site("last", [4, 4]),
    site("twin b", [2, 3]),
    site("cheap", [9, 0]),
    site("near", [1, 2]),
    site("twin a", [2, 3]),
  ])
  expect ranking.names() == [["cheap", "near"], ["twin a", "twin b"], ["last"]]
  expect ranking.losses()
    == Map.of_pairs([("twin a", "near"), ("twin b", "near"), ("last", "twin a")])
}

test "no sites make no layers" { expect rank(:wish(0), []).layers().is_empty() }

fn random_preference(edit rng: random.Rng, depth: Int) -> Preference {
  if depth == 0 or rng.below(5) == 0 { return :wish(rng.below(4)) }
  first = random_preference(edit rng, depth - 1)
  second = random_preference(edit rng, depth - 1)
  if rng.below(3) == 0 { :ranked(first, second) } else { :equal(first, second) }
}

// The slow way, as the spec words it: take off the unbeaten sites, again and again.
fn peel(preference: Preference, sites: [Site]) -> List<List<Text>> {
  var left = copy sites, layers = List<List<Text>>()
  while not left.is_empty() {
    unbeaten = left
      .filter(
        one => not left.any(other => preference.compare(other.standings, one.standings) is :wins)
      )
      .map(one => one.name)
    left.retain(one => not unbeaten.has(one.name))
    layers.push(unbeaten.sorted())
  }

  layers
}

type SiteCount = Int where 0 <= it <= 30

test "agrees with peeling by hand, in any order" (seed: u32, count: SiteCount) {
  var rng = random.new(seed)
  preference = random_preference(edit rng, 3)
  var sites = List<Site>()
  for number in 0..count {
    sites.push(site("{number}", List.filled_by(4, _ => i128(rng.below(3)))))
  }

  ranking = rank(preference, sites)
  expect ranking.names() == peel(preference, sites)

  rng.shuffle(edit sites)
  shuffled = rank(preference, sites)
  expect shuffled.names() == ranking.names()
  expect shuffled.losses() == ranking.losses()
}
