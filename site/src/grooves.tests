const west = Ring { center: Vector { x: 10.0, y: 9.0 }, radius: 5.0 }
const east = Ring { center: Vector { x: 18.0, y: 9.0 }, radius: 5.0 }

// Carves through each of these bearings in turn, which are in degrees.
fn swing(edit grooves: Grooves, ring: Ring, bearings: [Int]) {
  points = bearings.map(degrees => ring.point_at(F64(degrees).to_radians()))
  for i in 1..points.size { grooves.carve(ring, points[i - 1], points[i]) }
}

fn sweeps(grooves: Grooves) -> List<F64> {
  grooves.all.map(groove => groove.sweep.to_degrees().round())
}

test "swinging to and fro makes one groove, even past due west" {
  var grooves = Grooves {}
  swing(edit grooves, west, [170, 200, 150, 160])
  expect sweeps(grooves) == [50.0]
}

test "grooves join when the gap between them is carved" {
  var grooves = Grooves {}
  swing(edit grooves, west, [0, 20])
  swing(edit grooves, west, [90, 60])
  expect sweeps(grooves) == [20.0, 30.0]
  swing(edit grooves, west, [60, 10])
  expect sweeps(grooves) == [90.0]
  expect grooves.length_on(west).is_near(7.854, 0.001) and grooves.length_on(east) == 0.0
}

test "a second lap adds nothing" {
  var grooves = Grooves {}
  swing(edit grooves, west, [0, 100, 200, 300, 400, 500])
  expect sweeps(grooves) == [360.0]
}

test "rings cross only where both have been carved" {
  var grooves = Grooves {}
  swing(edit grooves, west, [-60, 60])
  swing(edit grooves, east, [180, 150])
  expect grooves.crossings([west, east]).is_empty()
  swing(edit grooves, east, [150, 140])
  expect grooves.crossings([west, east]) == [Vector { x: 14.0, y: 12.0 }]
}
