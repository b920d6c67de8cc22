// Helpers that put things in a tree by hand.
import ./body { Body }
import ./hold { Hold, hook_at, lodge_in, seat }
import ./item { Item }
import ./things { Thing }
import ./tree { Spot, Tree }
import ./vector { xy }

// The fork at the top of the trunk.
pub const first_fork = 1

// The limbs that end in a fork.
pub fn forks_of(tree: Tree) -> List<Int> {
  List.filled_by(tree.limbs.size, limb => limb).filter(limb => tree.limbs[limb].children.size == 2)
}

pub fn lodged(tree: Tree, thing: Thing) -> (Hold, Body) {
  (
    Hold { perch: :fork(first_fork), grip: 1.0 },
    Body { thing, position: seat(tree, first_fork, thing.radius) },
  )
}

// The twig that's nearest to level.
pub fn level_twig(tree: Tree) -> Int {
  var best = 0
  for index, limb in tree.limbs {
    is_flatter = tree.direction(index).y.abs() < tree.direction(best).y.abs()
    if limb.children.is_empty() and is_flatter { best = index }
  }

  best
}

pub fn hung(tree: Tree, thing: Thing) -> (Hold, Body) {
  spot = Spot { limb: level_twig(tree), along: 0.3 }
  (hook_at(spot), Body { thing, position: tree.position(spot) + xy(0.0, thing.strap else 0.0) })
}

// The thing in each fork that can hold it, and hung from the middle of each limb that can.
pub fn places_for(thing: Thing, tree: Tree) -> List<Item> {
  var places = List<Item>()
  for limb in forks_of(tree) {
    body = Body { thing, position: seat(tree, limb, thing.radius) }
    places.push(Item { place: :in_tree(lodge_in(tree, limb)), body })
  }

  for limb in 0..tree.limbs.size {
    spot = Spot { limb, along: 0.5 }
    body = Body { thing, position: tree.position(spot) + xy(0.0, thing.strap else 0.0) }
    places.push(Item { place: :in_tree(hook_at(spot)), body })
  }

  places.filter(item => item.is_supported_if_up(tree))
}
