import ./helpers { at }

fn hooked() -> Tether {
  var tether = Tether(at(6.0, 5.0))
  tether.hook(at(5.0, 5.0))
  tether
}

test "a running rope pays out and gathers in, a whole knot at a time" {
  var tether = hooked()
  for (x, knots) in [(8.0, 3), (8.01, 4), (11.5, 7), (6.2, 2), (5.0, 1)] {
    tether.move_to(at(x, 5.0))
    expect tether.rope?.knots == knots
  }
}

test "a running rope stops her at its last knot" {
  var tether = hooked()
  tether.move_to(at(26.0, 5.0))
  expect tether.rope?.knots == 14
  expect tether.spot.position().x.is_near(19.0, 0.001)
}

test "locking a shorter rope hauls her straight in" {
  var tether = hooked()
  tether.move_to(at(11.0, 13.0))
  tether.lock_at(5)
  expect tether.spot.is_within(5, at(8.0, 9.0))
}

test "an anchor beyond the whole rope can't be hooked" {
  var tether = Tether(at(0.0, 0.0))
  tether.hook(at(14.1, 0.0))
  expect tether.rope is none
}

test "a rope that holds her back is taut" (wanted: Spot, knots: Knots) {
  var tether = hooked()
  tether.lock_at(knots)
  tether.move_to(wanted)
  anchor = at(5.0, 5.0).position()
  expected = min(wanted.position().distance_to(anchor), F64(knots))
  expect tether.spot.position().distance_to(anchor).is_near(expected, 0.001)
}
