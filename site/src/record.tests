import ./helpers { at }

// A corner at `spot`, whose clues are these lengths from the record's first landmarks.
fn corner(record: Record, spot: Spot, lengths: [Knots]) -> Landmark {
  var clues = List<Clue>()
  for from, knots in lengths {
    clues.push(Clue { from, origin: record.landmarks[from].spot, knots })
  }

  Landmark { spot, clues }
}

test "one distance, or none, identifies nothing" {
  var record = Record([at(10.0, 1.0)])
  expect not record.add(corner(record, at(13.0, 5.0), [5]))
  expect not record.add(corner(record, at(13.0, 5.0), []))
  expect record.corner_count() == 0
}

test "two distances are enough if their other crossing is off the land" {
  var record = Record([at(10.0, 1.0), at(16.0, 1.0)])
  expect record.add(corner(record, at(13.0, 5.0), [5, 5]))
  expect record.corner_count() == 1
}

test "two crossings on the land need a third distance" {
  var record = Record([at(10.0, 9.0), at(16.0, 9.0), at(20.0, 13.0)])
  expect not record.add(corner(record, at(13.0, 13.0), [5, 5]))
  expect record.add(corner(record, at(13.0, 13.0), [5, 5, 7]))
}

test "a third stone in line with the others settles nothing" {
  var record = Record([at(10.0, 9.0), at(16.0, 9.0), at(13.0, 9.0)])
  expect not record.add(corner(record, at(13.0, 13.0), [5, 5, 4]))
}

test "rings that only graze each other are too vague" {
  var record = Record([at(5.0, 9.0), at(21.0, 9.0)])
  expect not record.add(corner(record, at(13.0, 9.0), [8, 8]))
}

// Both pairs of rings cross just once on the land. A spot 0.04 inside both of the first pair is
// 0.32 of a knot from the corner, and for the second pair the worst is 0.21.
test "a shallow crossing has to fix its corner to a quarter of a knot" {
  var vague = Record([at(3.0, 0.0), at(22.8, 0.0)])
  expect not vague.add(corner(vague, at(12.9, 1.4107), [10, 10]))
  var sharp = Record([at(3.0, 0.0), at(22.6, 0.0)])
  expect sharp.add(corner(sharp, at(12.8, 1.99), [10, 10]))
}

test "a distance that's wrong is refused" {
  var record = Record([at(10.0, 1.0), at(16.0, 1.0)])
  expect not record.add(corner(record, at(13.0, 5.1), [5, 5]))
}

test "a clue has to start from an earlier landmark" {
  var record = Record([at(10.0, 1.0), at(16.0, 1.0)])
  var lost = corner(record, at(13.0, 5.0), [5, 5])
  lost.clues[1].from = each(0, 2)
  expect not record.add(lost)
}
