import ./physics { gravity }
import ./vector { Vector, leaning, xy }

const widest_lean = 80
const least_power = 10

// Degrees clockwise from straight up.
pub type Lean = Int where -widest_lean <= it <= widest_lean

// A percentage of the hardest throw.
pub type Power = Int where least_power <= it <= 100

pub data Aim { lean: Lean, power: Power }

pub fn Aim.velocity(self) -> Vector {
  leaning(F64(@lean).to_radians()) * (450.0 + 11.0 * F64(@power))
}

// How far a throw has gone after `seconds`, if nothing is in its way.
pub fn Aim.travel(self, seconds: F64) -> Vector {
  @velocity() * seconds + xy(0.0, gravity * seconds * seconds / 2.0)
}
