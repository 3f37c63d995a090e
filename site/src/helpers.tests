import ./land { Spot }
import ./vector { Vector }

// The spot that's this many knots east and south of the land's corner.
pub fn at(x: F64, y: F64) -> Spot { Spot.nearest(Vector { x, y }) }
