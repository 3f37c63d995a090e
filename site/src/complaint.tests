import ./offcuts { covers, ground_lost, rounds_to }
import ./polygon { Polygon, overlay }
import ./vector { Vector }

fn shape(corners: [(F64, F64)]) -> Polygon {
  Polygon { corners: corners.map(((x, y)) => Vector { x, y }) }
}

fn field() -> Polygon { shape([(2.0, 2.0), (12.0, 2.0), (12.0, 10.0), (2.0, 10.0)]) }

fn staked_as(corners: [(F64, F64)]) -> (Int, Int, Mood) {
  complaint = Complaint(overlay([field()], [shape(corners)]))
  (complaint.lost, complaint.gained, complaint.mood)
}

test "a field that's staked exactly loses nothing" {
  expect staked_as([(2.0, 2.0), (12.0, 2.0), (12.0, 10.0), (2.0, 10.0)]) == (0, 0, :delighted)
}

test "a field of the right size in the wrong place has still lost ground" {
  expect staked_as([(3.0, 2.0), (13.0, 2.0), (13.0, 10.0), (3.0, 10.0)]) == (80, 80, :angry)
}

test "a farmer who only gains has no complaint" {
  expect staked_as([(2.0, 2.0), (15.0, 2.0), (12.0, 10.0), (2.0, 10.0)]) == (0, 120, :delighted)
}

test "a field staked as a bow tie keeps just its two triangles" {
  expect staked_as([(2.0, 2.0), (12.0, 10.0), (12.0, 2.0), (2.0, 10.0)]) == (400, 0, :furious)
}

test "a field staked somewhere else, or along a line, is all lost" {
  expect staked_as([(14.0, 2.0), (16.0, 2.0), (16.0, 4.0), (14.0, 4.0)]) == (800, 40, :furious)
  expect staked_as([(2.0, 2.0), (4.0, 4.0), (6.0, 6.0), (8.0, 8.0)]) == (800, 0, :furious)
}

// The second triangle cuts the first in two, and leaves 5.76 below it and a tip of 0.07 above.
test "ground that's lost on both sides of a staked field is added up" {
  before = shape([(9.0, 8.0), (0.0, 0.0), (0.0, 0.0), (2.0, 0.0)])
  after = shape([(0.0, 0.0), (11.0, 9.0), (0.0, 2.0), (0.0, 0.0)])
  expect Complaint(overlay([before], [after])).lost == 58
}

test "each mood begins where the README says" {
  expect [9, 10, 24, 25, 59, 60, 149, 150].map(lost => Int(mood_after(lost)))
    == [0, 1, 1, 2, 2, 3, 3, 4]
}

type Offset = Int where 0 <= it <= 12

fn quadrilateral(corners: [(Offset, Offset); 4]) -> Polygon {
  shape(corners.map(((x, y)) => (F64(x), F64(y))))
}

test "the loss agrees with counting grains of barley" (
  first: [(Offset, Offset); 4],
  second: [(Offset, Offset); 4],
) {
  set_time_limit(120s)
  (before, after) = (quadrilateral(first), quadrilateral(second))

  // The golden ratio scatters them evenly, at 400 to the square knot. They lie in rows, so with
  // fewer, an edge that runs along a row can put the count out by more than the 0.3 that's allowed.
  grains = 57_600
  var lost = 0
  for i in 0..grains {
    grain = Vector {
      x: (F64(i) + 0.5) / F64(grains),
      y: (F64(i + 1) * 0.6180339887).floor_mod(1.0),
    } * 12.0

    if covers(before.corners, grain) and not covers(after.corners, grain) { lost += 1 }
  }

  expect (Complaint(overlay([before], [after])).lost * 40 - lost).abs() <= 120
}

// On so small a grid, corners often coincide and edges often run along each other.
test "the loss and the gain are right to the nearest tenth" (
  first: [(Offset, Offset); 4],
  second: [(Offset, Offset); 4],
) {
  (before, after) = (quadrilateral(first), quadrilateral(second))
  complaint = Complaint(overlay([before], [after]))
  expect rounds_to(ground_lost([before.corners], [after.corners]), complaint.lost)
  expect rounds_to(ground_lost([after.corners], [before.corners]), complaint.gained)
}
