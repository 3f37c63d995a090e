import ./helpers { at }

const stone = Vector { x: 13.0, y: 9.0 }
const east = Steering.along(Vector { x: 1.0 })

fn run(edit runner: Runner, steering: Steering, seconds: Int, grip: F64 = 1.0) {
  for _ in 0..seconds * 100 { runner.step(steering, grip, 0.01) }
}

fn on_five_knots() -> Runner {
  var tether = Tether(at(14.0, 9.0))
  tether.hook(Spot.nearest(stone))
  tether.lock_at(5)
  Runner { tether }
}

fn stopping_distance(steering: Steering, grip: F64) -> F64 {
  var runner = Runner { tether: Tether(at(0.0, 9.0)), velocity: Vector { x: 8.0 } }
  run(edit runner, steering, 8, grip: grip)
  expect runner.speed() == 0.0
  runner.position().x
}

test "she skids on mud, less with her heels in, and more where it's wet" {
  expect 2.0 < stopping_distance(:coast, 1.0) < 4.0
  expect stopping_distance(:dig_in, 1.0) < 1.0
  expect stopping_distance(:coast, 0.25) > 8.0
}

test "she swings round to the target's side on a rope that stays taut" {
  var runner = on_five_knots()
  run(edit runner, east, 2)
  for _ in 0..500 {
    runner.step(:toward(Vector { x: 13.0, y: 5.0 }), 1.0, 0.01)
    expect runner.taut_ring() == Ring { center: stone, radius: 5.0 }
  }

  expect runner.position().distance_to(Vector { x: 13.0, y: 4.0 }) < 0.02
}

test "running back to the stone slackens the rope" {
  var runner = on_five_knots()
  run(edit runner, east, 2)
  run(edit runner, each(Steering.toward(stone), Steering.along(Vector { x: -1.0 })), 1)
  expect runner.taut_ring() is none
}

test "the desert stops her" {
  var runner = Runner { tether: Tether(at(20.0, 9.0)) }
  run(edit runner, east, 3)
  expect runner.tether.spot == at(26.0, 9.0) and runner.speed() == 0.0
}
