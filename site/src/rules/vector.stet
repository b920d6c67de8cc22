// A position, a velocity or an impulse in the yard. The trunk meets the ground at the origin, and y
// points down, as it does on a canvas. So everything above the ground has a negative y.
pub data Vector { x: F64 = 0.0, y: F64 = 0.0 }
pub Vector is vector

pub fn xy(x: F64, y: F64) -> Vector { Vector { x, y } }

// The unit vector that leans `angle` radians clockwise from straight up.
pub fn leaning(angle: F64) -> Vector { xy(angle.sin(), -angle.cos()) }

// How far this leans clockwise from straight up, in radians.
pub fn Vector.lean(self) -> F64 { @x.atan2(-@y) }

pub fn Vector.dot(self, other: Vector) -> F64 { @x * other.x + @y * other.y }

// This is positive if `other` is clockwise from this vector.
pub fn Vector.cross(self, other: Vector) -> F64 { @x * other.y - @y * other.x }

pub fn Vector.length(self) -> F64 { @dot(self).sqrt() }
pub fn Vector.distance_to(self, other: Vector) -> F64 { (other - self).length() }

// The angle that would turn this vector clockwise to face the same way as `other`.
pub fn Vector.angle_to(self, other: Vector) -> F64 { @cross(other).atan2(@dot(other)) }

// A vector of zero has no direction, and stays zero.
pub fn Vector.unit(self) -> Vector {
  length = @length()
  if length == 0.0 { self } else { self / length }
}

pub fn Vector.quarter_turned(self) -> Vector { xy(-@y, @x) }

pub fn Vector.turned(self, angle: F64) -> Vector {
  self * angle.cos() + @quarter_turned() * angle.sin()
}

pub fn Vector.toward(self, other: Vector, share: F64) -> Vector { self + (other - self) * share }

// How far along the line from `start` to `end` its nearest point to this one is, from 0 to 1.
pub fn Vector.share_along(self, start: Vector, end: Vector) -> F64 {
  line = end - start
  ((self - start).dot(line) / line.dot(line)).clamp(0.0, 1.0)
}

pub fn Vector.distance_to_line(self, start: Vector, end: Vector) -> F64 {
  @distance_to(start.toward(end, @share_along(start, end)))
}

expect leaning(0.0) == xy(0.0, -1.0)
expect xy(1.0, 0.0).lean().is_near(1.5708, 0.001)
expect xy(0.0, -2.0).turned(0.5).lean().is_near(0.5, 0.001)
expect leaning(0.2).angle_to(leaning(-0.3)).is_near(-0.5, 0.001)
expect xy(3.0, 4.0).unit() == xy(0.6, 0.8) and Vector {}.unit() == Vector {}
expect xy(5.0, 3.0).distance_to_line(xy(0.0, 0.0), xy(10.0, 0.0)) == 3.0
expect xy(13.0, 4.0).distance_to_line(xy(0.0, 0.0), xy(10.0, 0.0)) == 5.0
