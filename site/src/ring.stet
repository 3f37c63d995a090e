import ./vector { Vector }

pub data Ring { center: Vector, radius: F64 }

pub fn Ring.point_at(self, angle: F64) -> Vector { @center + Vector.at_angle(angle) * @radius }

// The two points where the rings meet, or none if they don't.
pub fn Ring.crossings(self, other: Ring) -> List<Vector> {
  gap = @center.distance_to(other.center)
  if gap == 0.0 { return [] }

  to_chord = (gap * gap + @radius * @radius - other.radius * other.radius) / (2.0 * gap)
  if to_chord.abs() > @radius { return [] }

  forward = (other.center - @center) / gap
  middle = @center + forward * to_chord
  aside = forward.quarter_turned() * (@radius * @radius - to_chord * to_chord).sqrt()
  [middle + aside, middle - aside]
}

test "rings cross twice, or not at all" {
  ring = Ring { center: Vector {}, radius: 5.0 }
  east = Vector { x: 8.0 }
  expect ring.crossings(Ring { center: east, radius: 5.0 })
    == [Vector { x: 4.0, y: 3.0 }, Vector { x: 4.0, y: -3.0 }]
  expect ring.crossings(Ring { center: east, radius: each(2.0, 14.0) }).is_empty()
  expect ring.crossings(ring).is_empty()
}
