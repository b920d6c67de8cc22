// How something that's stuck moves with the tree, weighs it down, and works loose.
import ./body { Body }
import ./physics { Spring, one_more, out_of_numbers, step_seconds }
import ./support { Perch }
import ./tree { Spot, Tree }
import ./vector { Vector, xy }

const tie = Spring { stiffness: 30000.0, damping: 250.0 }
const rubbing = Spring { stiffness: 0.0, damping: 4.0 }

// The arms of a thicker fork are too heavy to flutter. Of all the trees' forks, the thickest that
// does so without being rubbed is 15.7 wide.
const widest_rubbed_fork = 17.0

// A branch that moves more slowly than this, as it does in a steady breeze, loosens nothing.
const harmless_speed = 30.0

// Shaking uses up a whole grip once the branch has traveled this far beyond that speed.
const shaking_to_loosen = 170.0

// A knock with this much force does the same.
const force_to_loosen = 800.0

// A thing's own arrival shakes its branch, and for this many steps that only beds it in.
const settling_steps = 260

// A strap with a full grip is this far from the tip of its limb, as a share of the limb.
const deepest_hook = 0.8

// `grip` runs from 1, for stuck fast, down to 0. A strap creeps along its branch as that happens.
// The more stubborn a hold is, the more it takes to wear it.
pub data Hold { perch: Perch, grip: F64 = 1.0, stubbornness: F64 = 1.0, steps: Int = 0 }

// A fork of thin wood pinches what's in it, but one between boughs is only a shelf.
pub fn lodge_in(tree: Tree, limb: Int) -> Hold {
  Hold { perch: :fork(limb), stubbornness: min((11.0 / tree.limbs[limb].width).pow(0.8), 1.0) }
}

// The hold of a strap that has just caught at `spot`.
pub fn hook_at(spot: Spot) -> Hold {
  Hold { perch: :hook(spot.limb), grip: min((1.0 - spot.along) / deepest_hook, 1.0) }
}

// The point on the tree that takes the weight.
pub fn Hold.spot(self) -> Spot {
  claim result.limb == @perch.limb()

  match @perch {
    :fork(limb) => Spot { limb, along: 1.0 }
    :hook(limb) => Spot { limb, along: 1.0 - max(@grip, 0.0) * deepest_hook }
  }
}

// The wood that takes the weight moved at no more than 30 units a second in the last step.
pub spec fn Hold.is_still_in(self, tree: Tree) -> Bool {
  tree.has(@spot().limb) and tree.motion(@spot()).length() <= 30.0
}

pub fn Hold.take_knock(edit self, force: F64) { @wear(force / force_to_loosen) }

// Wears it by as much as its branch shook in the last step.
pub fn Hold.take_shaking(edit self, tree: Tree) {
  require tree.has(@perch.limb())

  claim if (old self).is_still_in(tree) { identical(@grip, old @grip) }

  shaking = tree.motion(@spot()).length() - harmless_speed
  if @steps > settling_steps and shaking > 0.0 { @wear(shaking * step_seconds / shaking_to_loosen) }
}

fn Hold.wear(edit self, amount: F64) { @grip -= amount / @stubbornness }

// Moves a body that's held on by one step.
pub fn Hold.carry(edit self, edit body: Body, edit tree: Tree) {
  require tree.has(@perch.limb())

  claim never panics except [out_of_numbers]
  claim identical(@grip, old @grip)

  spot = @spot()
  @steps = one_more(@steps)
  body.fall()
  if @perch is :hook(_) and body.strap_end() is some(end) {
    tie_to(edit body, end, edit tree, spot, tree.position(spot))
    body.spin *= 1.0 - 3.0 * step_seconds
    body.velocity *= 1.0 - 1.2 * step_seconds
  } else {
    tie_to(edit body, body.position, edit tree, spot, seat(tree, spot.limb, body.thing.radius))
    body.spin *= 1.0 - 14.0 * step_seconds
    is_thin = tree.limbs[spot.limb].width <= widest_rubbed_fork
    if is_thin and @steps > settling_steps { rub_arms(edit tree, spot) }
  }

  body.drift()
}

// Where a circle sits in the fork at the tip of `limb`, touching both of its arms.
pub fn seat(tree: Tree, limb: Int, radius: F64) -> Vector {
  require tree.has(limb)

  [left, right] = tree.limbs[limb].children else return tree.tip(limb)
  (to_left, to_right) = (tree.direction(left), tree.direction(right))
  opening = max(to_left.cross(to_right), 0.3)
  from_left = radius + tree.limbs[left].width / 2.0
  from_right = radius + tree.limbs[right].width / 2.0
  tree.tip(limb) + (to_left * from_right + to_right * from_left) / opening
}

// What's bedded in a thin fork rubs against the arms, and slows their swinging. Its seat moves with
// them, so without this the thing and the arms can drive each other into a growing flutter.
fn rub_arms(edit tree: Tree, fork: Spot) {
  require tree.has(fork.limb)

  [left, right] = tree.limbs[fork.limb].children else return
  for arm in [left, right] {
    end = Spot { limb: arm, along: 1.0 }
    across = tree.direction(arm).quarter_turned()
    rate = (tree.velocity(end) - tree.velocity(fork)).dot(across)
    drag = across * rubbing.impulse(0.0, rate, tree.lightness(end) + tree.lightness(fork))
    tree.push(end, drag)
    tree.push(fork, -drag)
  }
}

// Pulls `point`, which is on the body, toward `anchor`, and pulls the tree back just as hard.
fn tie_to(edit body: Body, point: Vector, edit tree: Tree, spot: Spot, anchor: Vector) {
  require tree.has(spot.limb)

  for axis in [body.up(), body.up().quarter_turned()] {
    stretch = (point - anchor).dot(axis)
    rate = (body.velocity_at(point) - tree.velocity(spot)).dot(axis)
    pull = axis * tie.impulse(stretch, rate, body.lightness(point, axis) + tree.lightness(spot))
    body.push(point, pull)
    tree.push(spot, -pull)
  }
}
