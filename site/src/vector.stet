import math { pi, tau }

// A position or a velocity, measured in knots. East is +x and south is +y.
pub data Vector { x: F64 = 0.0, y: F64 = 0.0 }
pub Vector is vector

// The vector of length 1 at `angle`, which is in radians clockwise from east.
pub fn Vector.at_angle(angle: F64) -> Vector { Vector { x: angle.cos(), y: angle.sin() } }

pub fn Vector.length(self) -> F64 { @along(self).sqrt() }
pub fn Vector.angle(self) -> F64 { @y.atan2(@x) }
pub fn Vector.distance_to(self, other: Vector) -> F64 { (other - self).length() }

// The dot product, which is how far this goes along a direction of length 1.
pub fn Vector.along(self, direction: Vector) -> F64 { @x * direction.x + @y * direction.y }

pub fn Vector.quarter_turned(self) -> Vector { Vector { x: -@y, y: @x } }

// A vector of zero has no direction, and stays zero.
pub fn Vector.direction(self) -> Vector {
  if @length() == 0.0 { self } else { self / @length() }
}

pub fn Vector.at_most(self, length: F64) -> Vector { @direction() * min(@length(), length) }

// The shorter turn from one angle to another, which is positive if it's clockwise.
pub fn turn_between(from: F64, to: F64) -> F64 { (to - from + pi).floor_mod(tau) - pi }
