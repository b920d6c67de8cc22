// What it means for branches to support something. This looks only at where the wood and the thing
// are now, and knows nothing of how they got there.
import ./body { Body }
import ./tree { Tree }

// Things and bark are both a little soft, so two that are this close count as touching.
pub const give = 6.0

// Laces and handles don't fit round anything thicker than this.
const widest_hook = 11.0

// A strap slides off a branch that points further down than this. It's the sine of the slope.
const steepest_droop = 0.7

// A thing is either lodged in the fork at the tip of a limb, or hooked over a limb by its strap.
pub type Perch = fork(limb: Int) | hook(limb: Int)

pub fn supports(tree: Tree, perch: Perch, body: Body) -> Bool {
  // Whatever the perch, nothing is held up by thin air.
  claim if result {
    any limb in 0..tree.limbs.size {
      touches(tree, limb, body) or is_looped_over(tree, limb, body)
    }
  }

  match perch {
    :fork(limb) => tree.has(limb) and cradles(tree, limb, body)
    :hook(limb) => tree.has(limb) and suspends(tree, limb, body)
  }
}

// The body is between the fork's arms and touches both, and it can't roll out along either.
fn cradles(tree: Tree, limb: Int, body: Body) -> Bool {
  [left, right] = tree.limbs[limb].children else return false
  offset = body.position - tree.tip(limb)
  tree.has(left)
    and tree.has(right)
    and touches(tree, left, body)
    and touches(tree, right, body)
    and tree.direction(left).cross(offset) > 0.0
    and tree.direction(right).cross(offset) < 0.0
    and tree.direction(left).y < 0.0
    and tree.direction(right).y < 0.0
}

fn suspends(tree: Tree, limb: Int, body: Body) -> Bool {
  tree.limbs[limb].width <= widest_hook
    and is_looped_over(tree, limb, body)
    and tree.direction(limb).y <= steepest_droop
}

fn touches(tree: Tree, limb: Int, body: Body) -> Bool {
  tree.gap(limb, body.position) <= body.thing.radius + give
}

fn is_looped_over(tree: Tree, limb: Int, body: Body) -> Bool {
  body.strap_end() is some(end) and tree.gap(limb, end) <= give
}
