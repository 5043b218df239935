// A place in millimeters, or a force in newtons. x is 0 down the middle of the shoe, and y grows
// toward the toe.
pub data Vector { x: F64 = 0.0, y: F64 = 0.0 }
pub Vector is vector

pub fn point(x: F64, y: F64) -> Vector { Vector { x, y } }

pub fn Vector.length(self) -> F64 { @dot(self).sqrt() }
pub fn Vector.dot(self, other: Vector) -> F64 { @x * other.x + @y * other.y }
pub fn Vector.distance_to(self, other: Vector) -> F64 { (other - self).length() }

// A vector of zero has no direction, and stays zero.
pub fn Vector.unit(self) -> Vector {
  if @length() < 1e-9 { Vector {} } else { self / @length() }
}

pub fn Vector.direction_to(self, other: Vector) -> Vector { (other - self).unit() }

pub fn Vector.limited_to(self, length: F64) -> Vector { @unit() * min(@length(), length) }

// The place that's this share of the way to `other`.
pub fn Vector.toward(self, other: Vector, share: F64) -> Vector { self + (other - self) * share }

// Turns it a quarter turn clockwise, as it's seen on the screen.
pub fn Vector.perpendicular(self) -> Vector { Vector { x: -@y, y: @x } }
