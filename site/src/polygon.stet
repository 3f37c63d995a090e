// Lays one set of boundaries over another, and cuts the ground into patches that each lie wholly
// inside or outside both.
import ./vector { Vector }

// A careless surveyor's polygon may be dented, or may even cross itself.
pub data Polygon { corners: List<Vector> }

pub data Patch { outline: Polygon, area: F64, was_owned: Bool, is_owned: Bool }

type Edge { from: Vector, to: Vector }

pub fn Polygon.middle(self) -> Vector {
  var total = Vector {}
  for corner in @corners { total += corner }
  total / F64(@corners.size)
}

// A point is inside if a line going west from it crosses an odd number of edges.
pub fn Polygon.has(self, point: Vector) -> Bool {
  @edges().count(edge => edge.spans(point.y) and edge.at(point.y).x < point.x) % 2 == 1
}

// Cuts the ground into strips from west to east, so narrow that no edge ends or meets another
// inside one. The edges then divide each strip into trapezoids.
pub fn overlay(before: [Polygon], after: [Polygon]) -> List<Patch> {
  claim every patch in result { is_labeled(patch, before, after) }

  edges = (before + after).flat_map(polygon => polygon.edges())
  cuts = strip_borders(edges)
  var patches = List<Patch>()
  for strip in 1..cuts.size {
    for outline in trapezoids(edges, cuts[strip - 1], cuts[strip]) {
      middle = outline.middle()
      patches.push(Patch {
        area: outline.area(),
        was_owned: before.any(polygon => polygon.has(middle)),
        is_owned: after.any(polygon => polygon.has(middle)),
        outline,
      })
    }
  }

  patches
}

// A patch belongs to whoever owns its middle.
pub spec fn is_labeled(patch: Patch, before: [Polygon], after: [Polygon]) -> Bool {
  patch.was_owned == before.any(polygon => polygon.has(patch.outline.middle()))
    and patch.is_owned == after.any(polygon => polygon.has(patch.outline.middle()))
}

fn strip_borders(edges: [Edge]) -> List<F64> {
  var borders = edges.map(edge => edge.from.y)
  for i, edge in edges {
    borders.extend(edges[..i].filter_map(other => edge.meeting(other)?.y))
  }

  borders.sort_with((a, b) => a < b)
  borders
}

fn trapezoids(edges: [Edge], north: F64, south: F64) -> List<Polygon> {
  middle = (north + south) / 2.0
  var sides = edges.filter(edge => north < south and edge.spans(middle))
  sides.sort_with((a, b) => a.at(middle).x < b.at(middle).x)

  var found = List<Polygon>()
  for i in 1..sides.size {
    (west, east) = (sides[i - 1], sides[i])
    outline = Polygon { corners: [west.at(north), east.at(north), east.at(south), west.at(south)] }

    // An edge that two polygons share has only rounding errors between its two copies.
    if outline.area() > 1e-9 { found.push(outline) }
  }

  found
}

// This is right only for a polygon that goes clockwise and doesn't cross itself.
fn Polygon.area(self) -> F64 {
  var doubled = 0.0
  for edge in @edges() { doubled += edge.from.quarter_turned().along(edge.to) }
  doubled / 2.0
}

fn Polygon.edges(self) -> List<Edge> {
  List.filled_by(@corners.size, i => Edge {
    from: @corners[i],
    to: @corners[(i + 1) % @corners.size],
  })
}

fn Edge.spans(self, y: F64) -> Bool { (@from.y <= y) != (@to.y <= y) }

fn Edge.at(self, y: F64) -> Vector {
  Vector { x: @from.x + (@to.x - @from.x) * (y - @from.y) / (@to.y - @from.y), y }
}

fn Edge.meeting(self, other: Edge) -> Vector? {
  (start, end) = (other.side_of(@from), other.side_of(@to))
  if start * end >= 0.0 or @side_of(other.from) * @side_of(other.to) >= 0.0 { return none }
  @from + (@to - @from) * (start / (start - end))
}

// This is positive on the edge's right, and grows with the distance from its line.
fn Edge.side_of(self, point: Vector) -> F64 { (@to - @from).quarter_turned().along(point - @from) }
