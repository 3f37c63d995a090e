// How the runner looks as she moves, and the mess that she makes. None of it affects the game.
import ./runner { Runner }
import ./vector { Vector }

const trail_points = 36
const splash_seconds = 0.45

pub data Splash { position: Vector, velocity: Vector, age: F64 = 0.0 }

pub fn Splash.radius(self) -> F64 { 0.13 * (1.0 - @age / splash_seconds) }

pub data Pose {
  faces_west: Bool = false,
  lean_degrees: F64 = 0.0,
  leg_degrees: F64 = 0.0,
  knots_run: F64 = 0.0,
  trail: List<Vector> = [],
  splashes: List<Splash> = [],
}

pub fn Pose.follow(edit self, runner: Runner, seconds: F64) {
  if runner.velocity.x.abs() > 0.6 { @faces_west = runner.velocity.x < 0.0 }
  @lean_degrees += (lean_of(runner) - @lean_degrees) * min(1.0, seconds * 9.0)
  @knots_run += runner.speed() * seconds

  // Her legs pump while she pushes, and stay braced apart while she skids.
  swing = if runner.push.length() > 0.35 { (@knots_run * 2.6).sin() } else { 0.8 }
  @leg_degrees = swing * min(runner.speed() * 12.0, 38.0)

  @leave_trail(runner.position())
  @throw_mud(runner, seconds)
}

// Where her hands are, from her feet.
pub fn Pose.hands(self) -> Vector { Vector.at_angle((@lean_degrees - 90.0).to_radians()) * 0.9 }

fn lean_of(runner: Runner) -> F64 {
  ring = runner.taut_ring() else return runner.push.x * 26.0 - runner.velocity.x * 1.6
  (runner.position() - ring.center).direction().x * (18.0 + runner.speed() * 2.0)
}

fn Pose.leave_trail(edit self, position: Vector) {
  if @trail.last() is some(last) and last.distance_to(position) < 0.25 { return }
  @trail.push(position)
  if @trail.size > trail_points { _ = @trail.remove(0) }
}

fn Pose.throw_mud(edit self, runner: Runner, seconds: F64) {
  for edit splash in @splashes {
    splash.age += seconds
    splash.velocity.y += 14.0 * seconds
    splash.position += splash.velocity * seconds
  }

  @splashes.retain(splash => splash.age < splash_seconds)
  if runner.speed() > 3.0 {
    scatter = Vector.at_angle(@knots_run * 97.0) * 1.5 + Vector { y: -3.0 }
    @splashes.push(Splash {
      position: runner.position(),
      velocity: runner.velocity * 0.25 + scatter,
    })
  }
}
