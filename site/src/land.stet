// The mud that the flood has left. Places on it have whole-number coordinates, so that the rules
// about distances are exact and can be proved.
import ./vector { Vector }

// How many units of a coordinate there are between two knots of the rope.
pub const knot = 10_000

// The size of the land, in knots.
pub const width = 26
pub const height = 18

pub type X = Int where 0 <= it <= width * knot
pub type Y = Int where 0 <= it <= height * knot

// No two spots are this far apart.
pub type Length = Int where 0 <= it <= (width + height) * knot

pub data Spot { x: X, y: Y }

// The spot on the land that's nearest to a position, which may be in the river or the desert.
pub fn Spot.nearest(position: Vector) -> Spot {
  Spot {
    x: (position.x * F64(knot)).round().to_int_clamped(0, width * knot),
    y: (position.y * F64(knot)).round().to_int_clamped(0, height * knot),
  }
}

pub fn Spot.position(self) -> Vector { Vector { x: F64(@x), y: F64(@y) } / F64(knot) }

// Claims measure with this, so that a slip in the code's own measuring can't fool them.
pub spec fn squared_gap(a: Spot, b: Spot) -> Int {
  (a.x - b.x) * (a.x - b.x) + (a.y - b.y) * (a.y - b.y)
}

pub fn Spot.squared_distance(self, other: Spot) -> Int {
  (@x - other.x) * (@x - other.x) + (@y - other.y) * (@y - other.y)
}

pub fn Spot.is_within(self, length: Length, other: Spot) -> Bool {
  @squared_distance(other) <= length * length
}

pub fn has(position: Vector) -> Bool {
  0.0 <= position.x <= F64(width) and 0.0 <= position.y <= F64(height)
}
