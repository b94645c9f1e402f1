// A slow, plain version of the whole program, written from SPEC.md and README.md. It calls none of
// the program's code. main.tests compares the two on random files.
import random

// A blank price is none.
pub data Lot { name: Text, miles: Int, acres: Int, zone: Text, price: Int? }

pub table Wish | definition: Str {
  near         | "lowest miles"
  size         | "acres around 3"
  room         | "highest acres in steps of 2"
  zone         | "zone is M2 over M1, MX over others"
  cost         | "price at most 1 blanks last"
}

pub type Tree = one(Wish) | equals(List<Tree>) | priorities(List<Tree>)

fn is_better(wish: Wish, a: Lot, b: Lot) -> Bool {
  match wish {
    :near => a.miles < b.miles
    :size => (a.acres - 3).abs() < (b.acres - 3).abs()
    :room => a.acres / 2 > b.acres / 2
    :zone => (a.zone == "M2" and b.zone != "M2") or (a.zone[0] == 'M' and b.zone[0] != 'M')
    :cost => a.price is some(own) and (b.price is none or (b.price else 0) > max(own, 1))
  }
}

fn cell(wish: Wish, lot: Lot) -> Text {
  match wish {
    :near => "{lot.miles}"
    :size | :room => "{lot.acres}"
    :zone => lot.zone
    :cost => if lot.price is some(price) { "{price}" } else { "blank" }
  }
}

fn leaves(tree: Tree) -> List<Wish> {
  match tree {
    :one(wish) => [wish]
    :equals(parts) | :priorities(parts) => parts.flat_map(part => leaves(part))
  }
}

fn first_difference(tree: Tree, a: Lot, b: Lot) -> Wish? {
  for wish in leaves(tree) {
    if is_better(wish, a, b) or is_better(wish, b, a) { return wish }
  }

  none
}

// Returns the wishes by which `a` beats `b`, which are none if it doesn't.
fn wins_by(tree: Tree, a: Lot, b: Lot) -> List<Wish> {
  match tree {
    :one(wish) => if is_better(wish, a, b) { [wish] } else { [] }
    :equals(parts) => {
      differing = parts.filter(part => first_difference(part, a, b) is not none)
      if differing.any(part => wins_by(part, a, b).is_empty()) { return [] }
      Set.of(differing.flat_map(part => wins_by(part, a, b))).keys()
    }
    :priorities(parts) => {
      part = parts.first_where(part => first_difference(part, a, b) is not none) else return []
      wins_by(part, a, b)
    }
  }
}

fn contrast(wishes: [Wish], loser: Lot, winner: Lot) -> Text {
  wishes.map(wish => "{wish.name} ({cell(wish, loser)} vs {cell(wish, winner)})").join(", ")
}

fn used_wishes(tree: Tree) -> List<Wish> { Wish.all.filter(wish => leaves(tree).has(wish)) }

fn loss(tree: Tree, loser: Lot, above: [Lot]) -> Text {
  winners = above.filter(lot => not wins_by(tree, lot, loser).is_empty())
  winner = winners.first_where(lot => winners.all(rival => {
    wish = first_difference(tree, lot, rival) else return true
    is_better(wish, lot, rival)
  })) else panic("something in the layer above beats a loser")

  var text =
    "    loses to {winner.name} on {contrast(wins_by(tree, winner, loser), loser, winner)}\n"
  ahead = used_wishes(tree).filter(wish => is_better(wish, loser, winner))
  if not ahead.is_empty() {
    text += "    is better at a lower priority: {contrast(ahead, loser, winner)}\n"
  }

  text
}

// Returns all of the report but its first line.
pub fn report(tree: Tree, lots: [Lot]) -> Text {
  by_name = lots.sorted_by(lot => lot.name[..])
  var left = by_name.filter(lot => lot.miles < 3), above = List<Lot>(), number = 0
  var text = if left.is_empty() { "\nNo site is eligible.\n" } else { "" }
  while not left.is_empty() {
    layer = left.filter(lot => left.all(rival => wins_by(tree, rival, lot).is_empty()))
    number += 1
    text += if number == 1 { "\nLayer 1 (unbeaten)\n" } else { "\nLayer {number}\n" }
    for lot in layer {
      figures = used_wishes(tree).map(wish => "{wish.name} {cell(wish, lot)}")
      text += "  {lot.name}: {figures.join(", ")}\n"
      if number > 1 { text += loss(tree, lot, above) }
    }

    left.retain(lot => not layer.has(lot))
    above = layer
  }

  far = by_name.filter(lot => lot.miles >= 3)
  if not far.is_empty() { text += "\nNot eligible\n" }
  for lot in far {
    text += "  {lot.name} misses miles below 3 (has {lot.miles})\n"
  }

  text
}

fn written(tree: Tree) -> Text {
  match tree {
    :one(wish) => wish.name
    :equals(parts) => "({parts.map(part => written(part)).join(" and ")})"
    :priorities(parts) => "({parts.map(part => written(part)).join(" then ")})"
  }
}

pub fn wishes_file(tree: Tree) -> Text {
  wishes = used_wishes(tree).map(wish => "wish {wish.name}: {wish.definition}\n")
  "require miles below 3\n{wishes.join("")}prefer {written(tree)}\n"
}

pub fn sites_file(lots: [Lot]) -> Text {
  var text = "site,miles,acres,zone,price\n"
  for lot in lots {
    price = if lot.price is some(known) { "{known}" } else { "" }
    text += "{lot.name},{lot.miles},{lot.acres},{lot.zone},{price}\n"
  }

  text
}

pub fn random_tree(edit rng: random.Rng, depth: Int) -> Tree {
  if depth == 0 or rng.below(5) == 0 { return :one(Wish.all[rng.below(Wish.all.size)]) }
  var parts = List<Tree>()
  for _ in 0..2 + rng.below(2) { parts.push(random_tree(edit rng, depth - 1)) }
  if rng.below(2) == 0 { :equals(parts) } else { :priorities(parts) }
}

// Each column has few values, so that ties are common.
pub fn random_lots(edit rng: random.Rng) -> List<Lot> {
  zones = ["M2", "M1", "MX", "C3", "R1"]
  var lots = List<Lot>()
  for number in 0..rng.below(16) {
    lots.push(Lot {
      name: "Lot {number}",
      miles: rng.below(4),
      acres: rng.below(6),
      zone: zones[rng.below(zones.size)],
      price: if rng.below(5) == 0 { none } else { rng.below(4) },
    })
  }

  lots
}
