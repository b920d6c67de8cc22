// How the first shoe got up there is never explained.
import random

import ./body { Body }
import ./hold { Hold, hook_at }
import ./item { Item }
import ./physics { steps_per_second }
import ./species { Species, TreeNumber, species_of }
import ./tree { Spot, Tree }
import ./vector { Vector, xy }

const widest_twig = 10.0
const lowest_twig = 430.0

// Its laces are wound round far more stubbornly than a throw could manage.
const double_knot = 2.8

// Hangs the left shoe well up in the tree, and lets the branch settle under it.
pub fn hang_first_shoe(number: TreeNumber, edit tree: Tree) -> Item {
  claim result.body.thing == :left_shoe and result.is_perched_in(tree)

  spot = Spot { limb: best_twig_near(wanted_place(number), tree), along: 0.2 }
  var hold = Hold { ..hook_at(spot), stubbornness: double_knot }, body = Body { thing: :left_shoe }
  body.position = tree.position(spot) + xy(0.0, body.thing.strap else 0.0)
  for _ in 0..3 * steps_per_second {
    tree.sway(0.0)
    hold.carry(edit body, edit tree)
  }

  Item { place: :in_tree(hold), body }
}

// A shoe is far harder to get at near the middle of the crown. So it moves inward through the year,
// and the first year's shoes are all on the kid's side of the trunk.
fn wanted_place(number: TreeNumber) -> Vector {
  var rng = random.stream(number, 1)
  side = if number <= Species.all.size or rng.chance(0.5) { -1.0 } else { 1.0 }
  from_trunk = 250 - 45 * Int(species_of(number)) + rng.between(-30, 30)
  xy(side * F64(from_trunk), -F64(rng.between(480, 600)))
}

// The more level a twig is, the better it shows off a shoe.
fn best_twig_near(wanted: Vector, tree: Tree) -> Int {
  var best = 0, best_cost = F64.infinity()
  for index, limb in tree.limbs {
    cost = tree.base(index).distance_to(wanted) + 500.0 * tree.direction(index).y.powi(2)
    is_fit = limb.width <= widest_twig and tree.base(index).y < -lowest_twig
    if is_fit and cost < best_cost { (best, best_cost) = (index, cost) }
  }

  best
}
