import ./perches { forks_of, hung, lodged }
import ./physics { steps_per_second }
import ./species { TreeNumber }
import ./support { supports }
import ./things { Thing }

fn carry_for(seconds: Int, edit hold: Hold, edit body: Body, edit tree: Tree) {
  for _ in 0..seconds * steps_per_second {
    hold.carry(edit body, edit tree)
    hold.take_shaking(tree)
    tree.sway(0.0)
  }
}

// How far the twig that a thing hangs from has sunk, once it has settled.
fn sag_under(thing: Thing) -> F64 {
  var tree = Tree(1)
  var (hold, body) = hung(tree, thing)
  before = tree.tip(hold.spot().limb)
  carry_for(6, edit hold, edit body, edit tree)
  expect supports(tree, hold.perch, body)
  tree.tip(hold.spot().limb).y - before.y
}

test "a hanging thing weighs its branch down, and a heavier one does so more" {
  expect sag_under(:left_shoe) > 3.0
  expect sag_under(:lunchbox) > 1.5 * sag_under(:left_shoe)
}

test "what's lodged in a still tree stays lodged, and keeps its whole grip" {
  var tree = Tree(each(1..=4))
  var (hold, body) = lodged(tree, each(Thing.all))
  carry_for(3, edit hold, edit body, edit tree)
  expect supports(tree, hold.perch, body) and hold.grip == 1.0
}

// Whether a tree comes to rest within ten seconds of taking a thing's weight in the fork at `limb`.
fn comes_to_rest(take tree: Tree, limb: Int, thing: Thing) -> Bool {
  var hold = lodge_in(tree, limb), body = Body { thing, position: seat(tree, limb, thing.radius) }
  for step in 0..11 * steps_per_second {
    // A fork that tips over lets the thing go.
    if not supports(tree, hold.perch, body) { return true }
    before = tree.tip(limb)
    hold.carry(edit body, edit tree)
    hold.take_shaking(tree)
    tree.sway(0.0)
    speed = tree.tip(limb).distance_to(before) / step_seconds
    if hold.grip < 0.5 or (step >= 10 * steps_per_second and speed > 10.0) { return false }
  }

  true
}

test "every fork of the first four trees comes to rest under the lunchbox" {
  set_time_limit(2m)
  tree = Tree(each(1..=4))
  for limb in forks_of(tree) { expect comes_to_rest(tree, limb, :lunchbox) }
}

test "any fork comes to rest under anything" (number: TreeNumber, thing: Thing, pick: u8) {
  set_time_limit(2m)
  tree = Tree(number)
  forks = forks_of(tree)
  expect comes_to_rest(tree, forks[Int(pick) % forks.size], thing)
}

test "shaking the branch that a twig grows from works a strap toward the twig's tip" {
  var tree = Tree(1)
  var (hold, body) = hung(tree, :left_shoe)
  carry_for(6, edit hold, edit body, edit tree)
  before = hold.spot()
  parent = tree.limbs.find_where(limb => limb.children.has(before.limb))
    else panic("a twig grows from something")
  tree.push(Spot { limb: parent, along: 1.0 }, xy(0.0, -600.0))
  carry_for(3, edit hold, edit body, edit tree)
  expect hold.spot().along > before.along + 0.05
}

test "the forks that are slowest to stop fluttering come to rest too" {
  for (number, limb) in [(82, 79), (106, 76), (438, 77)] {
    expect comes_to_rest(Tree(TreeNumber(number)), limb, :lunchbox)
  }
}
