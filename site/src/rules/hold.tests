import ./perches { hung, lodged }
import ./physics { steps_per_second }
import ./support { supports }
import ./things { Thing }

fn carry_for(seconds: Int, edit hold: Hold, edit body: Body, edit tree: Tree) {
  for _ in 0..seconds * steps_per_second {
    hold.carry(edit body, edit tree)
    tree.sway(0.0)
  }
}

// How far the twig that a thing hangs from has sunk, once it has settled.
fn sag_under(thing: Thing) -> F64 {
  var tree = Tree(1)
  var (hold, body) = hung(tree, thing)
  before = tree.tip(hold.spot().limb)
  carry_for(6, edit hold, edit body, edit tree)
  expect supports(tree, hold.perch, body)
  tree.tip(hold.spot().limb).y - before.y
}

test "a hanging thing weighs its branch down, and a heavier one does so more" {
  expect sag_under(:left_shoe) > 3.0
  expect sag_under(:lunchbox) > 1.5 * sag_under(:left_shoe)
}

test "what's lodged in a still tree stays lodged, and keeps its whole grip" {
  var tree = Tree(each(1..=4))
  var (hold, body) = lodged(tree, each(Thing.all))
  carry_for(3, edit hold, edit body, edit tree)
  expect supports(tree, hold.perch, body) and hold.grip == 1.0
}

test "shaking the branch that a twig grows from works a strap toward the twig's tip" {
  var tree = Tree(1)
  var (hold, body) = hung(tree, :left_shoe)
  carry_for(6, edit hold, edit body, edit tree)
  before = hold.spot()
  parent = tree.limbs[before.limb].parent else panic("a twig grows from something")
  tree.push(Spot { limb: parent, along: 1.0 }, xy(0.0, -600.0))
  carry_for(3, edit hold, edit body, edit tree)
  expect hold.spot().along > before.along + 0.05
}
