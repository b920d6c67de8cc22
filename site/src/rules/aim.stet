import ./physics { gravity }
import ./vector { Vector, leaning, xy }

const widest_lean = 80
const least_power = 10

// Degrees clockwise from straight up.
pub type Lean = Int where -widest_lean <= it <= widest_lean

// A percentage of the hardest throw.
pub type Power = Int where least_power <= it <= 100

pub data Aim { lean: Lean, power: Power }

pub fn Aim.velocity(self) -> Vector {
  leaning(F64(@lean).to_radians()) * (450.0 + 11.0 * F64(@power))
}

pub fn Aim.nudged(self, lean: Int = 0, power: Int = 0) -> Aim {
  Aim {
    lean: (@lean + lean).clamp(-widest_lean, widest_lean),
    power: (@power + power).clamp(least_power, 100),
  }
}

// How far a throw has gone after `seconds`, if nothing is in its way.
pub fn Aim.travel(self, seconds: F64) -> Vector {
  @velocity() * seconds + xy(0.0, gravity * seconds * seconds / 2.0)
}

// The aim that a drag stands for, where a drag of length 1 is the hardest throw. A throw always
// goes up, so a drag downward pulls back like a slingshot, and a drag upward points the way.
pub fn aim_of_drag(drag: Vector) -> Aim {
  way = if drag.y > 0.0 { -drag } else { drag }
  Aim {
    lean: way.lean().to_degrees().round().to_int_clamped(-widest_lean, widest_lean),
    power: (drag.length() * 100.0).round().to_int_clamped(least_power, 100),
  }
}

expect aim_of_drag(xy(-0.3, 0.4)) == Aim { lean: 37, power: 50 }
expect aim_of_drag(xy(0.3, -0.4)) == Aim { lean: 37, power: 50 }
expect aim_of_drag(xy(0.6, 0.6)) == Aim { lean: -45, power: 85 }
expect aim_of_drag(xy(-5.0, 0.0)) == Aim { lean: -80, power: 100 }
expect Aim { lean: 0, power: 50 }.travel(0.8).y.is_near(-400.0, 0.001)
expect Aim { lean: -79, power: 99 }.nudged(lean: -2, power: 2) == Aim { lean: -80, power: 100 }
