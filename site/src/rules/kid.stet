import ./physics { step_seconds, yard_half_width }
import ./things { Thing }
import ./vector { Vector, xy }

const running_speed = 520.0
const arms_reach = 42.0
const throwing_height = 165.0

// She stops this far short of the houses, and can still reach whatever lies against one.
const furthest = yard_half_width - 40.0

pub type Errand = stand | walk(to: F64) | fetch(Thing)

// Whoever owns the shoes. `velocity` is how fast she ran in the last step.
pub data Kid { x: F64, velocity: F64 = 0.0, errand: Errand = :stand }

// Where a throw starts.
pub fn Kid.hand(self) -> Vector { xy(@x, -throwing_height) }

pub fn Kid.can_reach(self, x: F64) -> Bool { (x - @x).abs() <= arms_reach }

// She's short of both houses, with a unit to spare for rounding, unless her place is NaN.
pub spec fn Kid.is_in_yard(self) -> Bool { not (@x.abs() > 501.0) }

// Takes one step toward `x`, or as near to it as the houses allow.
pub fn Kid.run_toward(edit self, x: F64) {
  // Wherever in the yard something lies, she can reach it after this step or has gained on it.
  claim if old @x.abs() <= 501.0 and x.abs() <= 530.0 {
    @can_reach(x) or (@is_running() and (x - @x).abs() <= (x - old @x).abs() - 2.0)
  }

  claim if old @is_in_yard() { @is_in_yard() }

  way = x.clamp(-furthest, furthest) - @x
  @velocity = (way / step_seconds).clamp(-running_speed, running_speed)
  @x += @velocity * step_seconds
}

pub fn Kid.is_running(self) -> Bool { @velocity.abs() > 1.0 }
