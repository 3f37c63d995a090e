// A slow, plain way to measure ground, which shares no code with polygon.stet. It cuts the whole
// land along every edge and diagonal, and adds up the offcuts that lie on the right side.
import ./vector { Vector }

// The square knots that are inside one of the quadrilaterals `before`, and none of those `after`.
pub fn ground_lost(before: [List<Vector>], after: [List<Vector>]) -> F64 {
  whole: List<Vector> = [
    Vector {},
    Vector { x: 26.0 },
    Vector { x: 26.0, y: 18.0 },
    Vector { y: 18.0 },
  ]
  var offcuts: List<List<Vector>> = [whole]
  for corners in before + after {
    for (from, to) in [(0, 1), (1, 2), (2, 3), (3, 0), (0, 2)] {
      offcuts = cut_along(offcuts, corners[from], corners[to])
    }
  }

  offcuts.sum(offcut => {
    middle = middle_of(offcut)
    was_owned = before.any(corners => covers(corners, middle))
    if was_owned and not after.any(corners => covers(corners, middle)) {
      area_of(offcut)
    } else {
      0.0
    }
  })
}

fn cut_along(offcuts: [List<Vector>], from: Vector, to: Vector) -> List<List<Vector>> {
  if from == to { return offcuts }
  var pieces = List<List<Vector>>()
  for offcut in offcuts {
    for piece in [right_of(offcut, from, to), right_of(offcut, to, from)] {
      if area_of(piece) > 1e-8 { pieces.push(piece) }
    }
  }

  pieces
}

// The part of a convex shape that's on the right of a line.
fn right_of(shape: [Vector], from: Vector, to: Vector) -> List<Vector> {
  var kept = List<Vector>()
  for i, corner in shape {
    next = shape[(i + 1) % shape.size]
    (here, there) = (side(from, to, corner), side(from, to, next))
    if here >= 0.0 { kept.push(corner) }
    if here * there < 0.0 {
      kept.push(corner + (next - corner) * (here / (here - there)))
    }
  }

  kept
}

fn side(from: Vector, to: Vector, point: Vector) -> F64 {
  (to.x - from.x) * (point.y - from.y) - (to.y - from.y) * (point.x - from.x)
}

// A point is inside if it's in just one of the two triangles that a diagonal makes.
pub fn covers(corners: [Vector], point: Vector) -> Bool {
  [a, b, c, d] = corners else panic("not a quadrilateral")
  is_in_triangle(a, b, c, point) != is_in_triangle(a, c, d, point)
}

fn is_in_triangle(a: Vector, b: Vector, c: Vector, point: Vector) -> Bool {
  sides = [side(a, b, point), side(b, c, point), side(c, a, point)]
  sides.all(value => value > 0.0) or sides.all(value => value < 0.0)
}

pub fn middle_of(corners: [Vector]) -> Vector {
  total = Vector { x: corners.sum(corner => corner.x), y: corners.sum(corner => corner.y) }
  total / F64(corners.size)
}

pub fn area_of(corners: [Vector]) -> F64 {
  var doubled = 0.0
  for i, corner in corners {
    next = corners[(i + 1) % corners.size]
    doubled += corner.x * next.y - next.x * corner.y
  }

  doubled.abs() / 2.0
}

// Whether a figure in tenths of a square knot is this area, rounded to the nearest.
pub fn rounds_to(area: F64, tenths: Int) -> Bool { area.is_near(F64(tenths) / 10.0, 0.0501) }
