// What it means for branches to support something. This looks only at where the wood and the thing
// are now, and knows nothing of how they got there.
import ./body { Body }
import ./tree { Tree }

// Things and bark are both a little soft, so two that are this close count as touching.
pub const give = 6.0

// Laces and handles don't fit round anything thicker than this.
const widest_hook = 11.0

// A strap slides off a branch that points further down than this. It's the sine of the slope.
const steepest_droop = 0.7

// A thing is either lodged in the fork at the tip of a limb, or hooked over a limb by its strap.
pub type Perch = fork(limb: Int) | hook(limb: Int)

pub fn Perch.limb(self) -> Int {
  match self {
    :fork(limb) | :hook(limb) => limb
  }
}

// The README's rule for a fork. It has its own numbers, so that a slip in the code's won't go
// unnoticed.
spec fn is_lodged(tree: Tree, fork: Int, body: Body) -> Bool {
  if not (0 <= fork < tree.limbs.size) { return false }
  arms = tree.limbs[fork].children
  offset = body.position - tree.tip(fork)
  arms.size == 2
    and is_resting_on(tree, arms[0], body)
    and is_resting_on(tree, arms[1], body)
    and offset.y < 0.0
    and tree.direction(arms[0]).cross(offset) > 0.0
    and tree.direction(arms[1]).cross(offset) < 0.0
}

// The arm slopes upward, and is within 6 units of the body.
spec fn is_resting_on(tree: Tree, arm: Int, body: Body) -> Bool {
  0 <= arm < tree.limbs.size
    and tree.direction(arm).y < 0.0
    and tree.gap(arm, body.position) <= body.thing.radius + 6.0
}

// The README's rule for a hook.
spec fn is_hung(tree: Tree, limb: Int, body: Body) -> Bool {
  0 <= limb < tree.limbs.size
    and tree.limbs[limb].width <= 11.0
    and tree.direction(limb).y <= 0.7
    and body.strap_end() is some(end)
    and tree.gap(limb, end) <= 6.0
}

pub fn supports(tree: Tree, perch: Perch, body: Body) -> Bool {
  claim never panics
  claim result == match perch {
    :fork(limb) => is_lodged(tree, limb, body)
    :hook(limb) => is_hung(tree, limb, body)
  }

  // A ball has nothing to hang by.
  claim if body.thing == :ball and perch is :hook(_) { not result }

  // A fork holds nothing up from above.
  claim if result and perch is :fork(limb) { body.position.y < tree.tip(limb).y }

  // Whatever the perch, nothing is held up by thin air.
  claim if result {
    any limb in 0..tree.limbs.size {
      touches(tree, limb, body) or is_looped_over(tree, limb, body)
    }
  }

  match perch {
    :fork(limb) => tree.has(limb) and cradles(tree, limb, body)
    :hook(limb) => tree.has(limb) and suspends(tree, limb, body)
  }
}

// The body is between the fork's arms and touches both, and it can't roll out along either. It has
// to be above the fork too, since "between" two arms that have crossed is underneath them.
fn cradles(tree: Tree, limb: Int, body: Body) -> Bool {
  [left, right] = tree.limbs[limb].children else return false
  offset = body.position - tree.tip(limb)
  tree.has(left)
    and tree.has(right)
    and touches(tree, left, body)
    and touches(tree, right, body)
    and offset.y < 0.0
    and tree.direction(left).cross(offset) > 0.0
    and tree.direction(right).cross(offset) < 0.0
    and tree.direction(left).y < 0.0
    and tree.direction(right).y < 0.0
}

fn suspends(tree: Tree, limb: Int, body: Body) -> Bool {
  tree.limbs[limb].width <= widest_hook
    and is_looped_over(tree, limb, body)
    and tree.direction(limb).y <= steepest_droop
}

fn touches(tree: Tree, limb: Int, body: Body) -> Bool {
  tree.gap(limb, body.position) <= body.thing.radius + give
}

fn is_looped_over(tree: Tree, limb: Int, body: Body) -> Bool {
  body.strap_end() is some(end) and tree.gap(limb, end) <= give
}
