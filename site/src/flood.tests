import ./helpers { abu_flood }
import ./offcuts { area_of, ground_lost }

fn is_convex_and_clockwise(corners: [Vector]) -> Bool {
  corners.size.all_below(i => {
    (a, b, c) = (corners[i], corners[(i + 1) % corners.size], corners[(i + 2) % corners.size])
    (b - a).quarter_turned().along(c - b) > 0.0
  })
}

test "every flood leaves a village that can be surveyed" (village: Village, number: FloodNumber) {
  set_time_limit(120s)
  estate = Flood { village, number }.estate()
  landmarks = estate.record.landmarks
  expect landmarks.size == (village.columns + 1) * (village.rows + 1)
  expect estate.record.stone_count == village.stones
  expect estate.fields.size == village.columns * village.rows

  for field in estate.fields {
    expect is_convex_and_clockwise(field.corners.map(i => landmarks[i].spot.position()))
  }

  for corner in landmarks[village.stones..] {
    expect 2 <= corner.clues.size <= 3
    expect Set.of(corner.clues.map(clue => clue.from)).size == corner.clues.size
    for clue in corner.clues {
      distance = landmarks[clue.from].spot.position().distance_to(corner.spot.position())
      expect distance.is_near(F64(clue.knots), 0.0401)
    }
  }
}

fn waset(number: FloodNumber) -> Estate { Flood { village: :waset, number }.estate() }

test "a flood's number decides the estate" {
  expect waset(1) == waset(1)
  expect waset(1) != waset(2)
}

test "the fields fit together, and a stake can go on every corner" (number: FloodNumber) {
  set_time_limit(120s)
  for village in Village.all {
    // The first of these is what every new player gets.
    for flood in [Flood.first(village), Flood { village, number }] {
      estate = flood.estate()
      spots = estate.record.landmarks.map(landmark => landmark.spot.position())
      for i, spot in spots {
        expect estate.fields.any(field => field.corners.has(i))
        expect spots[..i].all(other => other.distance_to(spot) > 2.0)
      }

      outlines = estate.fields.map(field => field.corners.map(i => spots[i]))
      for i, outline in outlines {
        others = outlines[..i]
        expect ground_lost([outline], others).is_near(area_of(outline), 0.001)
      }
    }
  }
}

// A link holds only a flood's number, so other fields for the same number would spoil old links.
test "a flood's number keeps its fields" {
  expect abu_flood.estate().record.landmarks[4..].map(mark => mark.spot)
    == [Spot { x: 50220, y: 138616 }, Spot { x: 130180, y: 136076 }]
  sums = Village.all.map(village => [0, village.first_number, 999_999_999].map(number => {
    Flood { village, number }.estate().record.landmarks.sum(mark => mark.spot.x + 2 * mark.spot.y)
  }))

  expect sums == [
    [1915070, 1830861, 1848758], [2483010, 2438191, 2511698], [2786835, 2825542, 2836121],
    [3836185, 3676755, 3709617], [4541909, 4593629, 4673915],
  ]
}
