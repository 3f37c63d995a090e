// The map is drawn in knots, and shows a little of the river and the desert round the land.
import ../vector { Vector }

const west = -3.5
const north = -1.8
const width = 32.0
const height = 21.0

pub const view_box = "{west} {north} {width} {height}"

pub fn pointed_at(event: PointerEvent) -> Vector {
  Vector { x: west, y: north } + Vector { x: event.x, y: event.y } * (width / event.width)
}

pub fn pair(point: Vector) -> Text { "{point.x.to_fixed(3)},{point.y.to_fixed(3)}" }

pub fn points(corners: [Vector]) -> Text { corners.map(pair).join(" ") }

// Stands a figure on the map. Figures are drawn with their feet at the origin, in units of which
// about 28 make a knot.
pub fn stand_at(position: Vector) -> Text { "translate({pair(position)}) scale(0.036)" }
