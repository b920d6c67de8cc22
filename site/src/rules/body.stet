import ./physics { gravity, step_seconds }
import ./things { Thing }
import ./vector { Vector, leaning }

// A thing as a solid object. At an angle of zero it's upright, with its strap on top.
pub data Body {
  thing: Thing,
  position: Vector = Vector {},
  velocity: Vector = Vector {},
  angle: F64 = 0.0,
  spin: F64 = 0.0,
}

pub fn Body.up(self) -> Vector { leaning(@angle) }

// Where its laces, handle or tines are. A ball has none.
pub fn Body.strap_end(self) -> Vector? { @position + @up() * (try @thing.strap) }

// The point on its middle line that's nearest to `point`.
pub fn Body.core_near(self, point: Vector) -> Vector {
  up = @up()
  @position + up * (point - @position).dot(up).clamp(-@thing.reach, @thing.reach)
}

// How far `point` is outside it, which is zero for a point that's on it.
pub fn Body.gap(self, point: Vector) -> F64 {
  max(@core_near(point).distance_to(point) - @thing.radius, 0.0)
}

// How far its middle is above its lowest point.
pub fn Body.clearance(self) -> F64 { @thing.radius + @thing.reach * @angle.cos().abs() }

pub fn Body.velocity_at(self, point: Vector) -> Vector {
  @velocity + (point - @position).quarter_turned() * @spin
}

// How much speed a unit of impulse along `direction` gives `point`.
pub fn Body.lightness(self, point: Vector, direction: Vector) -> F64 {
  1.0 / @thing.mass + (point - @position).cross(direction).powi(2) / @thing.inertia()
}

pub fn Body.push(edit self, point: Vector, impulse: Vector) {
  @velocity += impulse / @thing.mass
  @spin += (point - @position).cross(impulse) / @thing.inertia()
}

pub fn Body.fall(edit self) { @velocity.y += gravity * step_seconds }

pub fn Body.drift(edit self) {
  @position += @velocity * step_seconds
  @angle += @spin * step_seconds
}

// Its lowest point is on the lawn.
pub spec fn Body.is_on_lawn(self) -> Bool {
  identical(@position.y, -(@thing.radius + @thing.reach * @angle.cos().abs()))
}

// Its numbers haven't blown up. No proof shows that the physics never gives a NaN.
pub spec fn Body.is_sound(self) -> Bool { not @position.x.is_nan() and @angle.sin().abs() <= 1.0 }

// It's short of both houses.
pub spec fn Body.is_in_yard(self) -> Bool {
  if @is_sound() { @position.x.abs() <= 530.0 }
}
