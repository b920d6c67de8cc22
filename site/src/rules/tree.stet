// A tree that moves. Its wood is a set of limbs between weighted joints. Each limb keeps its
// length, and is sprung against the one that it grows from, so a push anywhere is felt everywhere.
import random

import ./growth { Shoot, grow }
import ./physics { Spring, step_seconds }
import ./species { TreeNumber, species_of }
import ./vector { Vector, xy }

// Two joints never move: one under the ground, and one where the trunk leaves it.
const fixed_joints = 2

// How fast a limb would swing, in radians a second, if all the others were rigid.
const swing_rate = 30.0

// A limb's damping, as a share of its stiffness.
const damping_share = 0.006
const air_drag = 1.2
const wood = Spring { stiffness: 1e8, damping: 0.0 }

// `lightness` is one over the joint's mass, and is zero for a joint that never moves.
data Joint { position: Vector, velocity: Vector = Vector {}, lightness: F64 }

// A limb runs from the joint `base` to the joint `tip`. `behind` is where its parent starts.
pub data Limb {
  children: List<Int> = [],
  behind: Int,
  base: Int,
  tip: Int,
  width: F64,
  length: F64,
  rest_angle: F64,
  hinge: Spring,
}

// A point on a limb. `along` is 0 at its base and 1 at its tip.
pub data Spot { limb: Int, along: F64 }

pub type Tree {
  pub readonly limbs: List<Limb> = [],
  joints: List<Joint>,

  // How fast each joint moved in the last step.
  motions: List<Vector> = [Vector {}, Vector {}],
}
  claim @joints.size == @limbs.size + fixed_joints and @motions.size == @joints.size
  claim every limb in @limbs {
    0 <= limb.base < @joints.size
      and 0 <= limb.tip < @joints.size
      and 0 <= limb.behind < @joints.size
  }
  claim every limb in @limbs {
    every child in limb.children { 0 <= child < @limbs.size }
  }

pub fn Tree.new(number: TreeNumber) -> Tree {
  species = species_of(number)
  shoots = grow(species, random.new(number))
  var tree = Tree {
    joints: [
      Joint { position: xy(0.0, 100.0), lightness: 0.0 },
      Joint { position: Vector {}, lightness: 0.0 },
    ],
  }

  for index, shoot in shoots {
    rate = swing_rate * species.firmness
    tree.add(shoot, inertia_of(shoots, index) * rate * rate)
  }

  tree
}

fn mass_of(shoot: Shoot) -> F64 { 0.08 + shoot.width * shoot.width * 0.0013 }

// How hard it is to swing a shoot, with all that grows from it, about its start.
fn inertia_of(shoots: [Shoot], first: Int) -> F64 {
  var is_carried = List.filled(shoots.size, false), inertia = 0.0
  for index in first..shoots.size {
    shoot = shoots[index]
    is_carried[index] = index == first or (shoot.parent is some(parent) and is_carried[parent])
    arm = shoot.end - shoots[first].start
    if is_carried[index] { inertia += mass_of(shoot) * arm.dot(arm) }
  }

  inertia
}

fn Tree.add(edit self, shoot: Shoot, stiffness: F64) {
  var behind = 0, base = 1
  if shoot.parent is some(parent) {
    behind = @limbs[parent].base
    base = @limbs[parent].tip
    @limbs[parent].children.push(@limbs.size)
  }

  line = shoot.end - shoot.start
  @limbs.push(Limb {
    behind,
    base,
    tip: @joints.size,
    width: shoot.width,
    length: line.length(),
    rest_angle: (shoot.start - @joints[behind].position).angle_to(line),
    hinge: Spring { stiffness, damping: stiffness * damping_share },
  })

  @joints.push(Joint { position: shoot.end, lightness: 1.0 / mass_of(shoot) })
  @motions.push(Vector {})
}

pub fn Tree.has(self, limb: Int) -> Bool { 0 <= limb < @limbs.size }

pub fn Tree.base(self, limb: Int) -> Vector { @joints[@limbs[limb].base].position }
pub fn Tree.tip(self, limb: Int) -> Vector { @joints[@limbs[limb].tip].position }
pub fn Tree.direction(self, limb: Int) -> Vector { (@tip(limb) - @base(limb)).unit() }

pub fn Tree.nearest(self, limb: Int, point: Vector) -> Spot {
  Spot { limb, along: point.share_along(@base(limb), @tip(limb)) }
}

pub fn Tree.position(self, spot: Spot) -> Vector {
  @base(spot.limb).toward(@tip(spot.limb), spot.along)
}

// How far `point` is from the bark of a limb.
pub fn Tree.gap(self, limb: Int, point: Vector) -> F64 {
  point.distance_to_line(@base(limb), @tip(limb)) - @limbs[limb].width / 2.0
}

pub fn Tree.velocity(self, spot: Spot) -> Vector {
  require @has(spot.limb)

  limb = @limbs[spot.limb]
  @joints[limb.base].velocity.toward(@joints[limb.tip].velocity, spot.along)
}

// How fast this spot really moved in the last step. Its velocity also has whatever has pushed it
// since, such as a hanging weight, which the wood will take up without moving at all.
pub fn Tree.motion(self, spot: Spot) -> Vector {
  require @has(spot.limb)

  limb = @limbs[spot.limb]
  @motions[limb.base].toward(@motions[limb.tip], spot.along)
}

// How much speed a unit of impulse gives this spot.
pub fn Tree.lightness(self, spot: Spot) -> F64 {
  require @has(spot.limb)

  limb = @limbs[spot.limb]
  @joints[limb.base].lightness * (1.0 - spot.along).powi(2)
    + @joints[limb.tip].lightness * spot.along.powi(2)
}

pub fn Tree.push(edit self, spot: Spot, impulse: Vector) {
  require @has(spot.limb)

  @joints[@limbs[spot.limb].base].push(impulse * (1.0 - spot.along))
  @joints[@limbs[spot.limb].tip].push(impulse * spot.along)
}

fn Joint.push(edit self, impulse: Vector) { @velocity += impulse * @lightness }

// Moves the tree on by one step. It grew to carry its own weight, so only the wind is applied.
pub fn Tree.sway(edit self, wind: F64) {
  for limb in @limbs {
    straighten(edit @joints, limb)
    keep_length(edit @joints, limb)
  }

  for edit joint in @joints[fixed_joints..] {
    joint.velocity += (xy(wind, 0.0) - joint.velocity) * (air_drag * step_seconds)
    joint.position += joint.velocity * step_seconds
  }

  for index, joint in @joints { @motions[index] = joint.velocity }
}

// Turns a limb back toward the angle that it grew at, and turns its parent the other way.
fn straighten(edit joints: [Joint], limb: Limb) {
  inner = joints[limb.base].position - joints[limb.behind].position
  outer = joints[limb.tip].position - joints[limb.base].position

  // These say how fast the bend grows as each of the three joints moves.
  at_behind = inner.quarter_turned() / inner.dot(inner)
  at_tip = outer.quarter_turned() / outer.dot(outer)
  levers = [(limb.behind, at_behind), (limb.base, -(at_behind + at_tip)), (limb.tip, at_tip)]

  var rate = 0.0, lightness = 0.0
  for (joint, lever) in levers {
    rate += joints[joint].velocity.dot(lever)
    lightness += joints[joint].lightness * lever.dot(lever)
  }

  twist = limb.hinge.impulse(inner.angle_to(outer) - limb.rest_angle, rate, lightness)
  for (joint, lever) in levers { joints[joint].push(lever * twist) }
}

fn keep_length(edit joints: [Joint], limb: Limb) {
  line = joints[limb.tip].position - joints[limb.base].position
  length = line.length()
  along = line / length
  rate = (joints[limb.tip].velocity - joints[limb.base].velocity).dot(along)
  lightness = joints[limb.tip].lightness + joints[limb.base].lightness
  pull = along * wood.impulse((length - limb.length) * 0.5, rate, lightness)
  joints[limb.tip].push(pull)
  joints[limb.base].push(-pull)
}
