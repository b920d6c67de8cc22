import math { pi }

// To the branches, a thing is a rod with round ends. `radius` is its thickness, and `reach` is how
// far it runs each way from its middle, which is zero for all but the rake. `strap` is the distance
// from its middle up to the laces, handle or tines that it can hang by.
pub table Thing | noun: Str    | mass: F64 | radius: F64 | reach: F64 | strap: F64? | bounce: F64 {
  left_shoe     | "left shoe"  | 1.0       | 20.0        | 0.0        | 44.0        | 0.25
  right_shoe    | "right shoe" | 1.0       | 20.0        | 0.0        | 44.0        | 0.25
  ball          | "ball"       | 0.55      | 23.0        | 0.0        | none        | 0.6
  rake          | "rake"       | 1.6       | 11.0        | 62.0       | 66.0        | 0.2
  lunchbox      | "lunchbox"   | 2.1       | 23.0        | 0.0        | 33.0        | 0.15
}

pub const thing_count = 5

// How hard it is to spin.
pub fn Thing.inertia(self) -> F64 { @mass * (@radius * @radius * 0.8 + @reach * @reach / 3.0) }

// The nearest angle to `angle` at which it would lie flat on the ground.
pub fn Thing.resting_angle(self, angle: F64) -> F64 {
  match self {
    :ball => angle
    :rake => ((angle - pi / 2.0) / pi).round() * pi + pi / 2.0
    else => (angle / (2.0 * pi)).round() * 2.0 * pi
  }
}

expect Thing.all.size == thing_count
expect Thing.rake.resting_angle(4.0).is_near(1.5 * pi, 0.001)
expect Thing.lunchbox.resting_angle(-5.0).is_near(-2.0 * pi, 0.001)
