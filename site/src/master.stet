// The master surveyor, who plays by herself to show how it's done. She has the same controls and
// the same record as a player, and no more.
import ./advice { best_fit }
import ./flood { Estate }
import ./land
import ./runner { Steering }
import ./survey { Measure, Survey }
import ./vector { Vector, turn_between }

// Her survey after this many seconds, or when she finishes if that's sooner.
pub fn survey_for(take estate: Estate, seconds: F64) -> Survey {
  var survey = Survey(estate)
  for _ in 0..(seconds * 25.0).to_int_clamped() {
    if survey.is_complete() { break }
    steering = act(edit survey)
    survey.advance(steering, 1.0 / 25.0)
  }

  survey
}

// Works the rope or drops a stake if it's time to, and says which way to run.
pub fn act(edit survey: Survey) -> Steering {
  corner = best_fit(survey.rings()) else return :coast
  for measure in survey.measures() {
    ring = measure.ring
    bearing = (corner - ring.center).angle()
    waypoints = [-5.0, 0.0, 2.0].map(knots => ring.point_at(bearing + knots / ring.radius))
    next = waypoints.first_where(point => land.has(point) and not survey.grooves.pass(ring, point))
    if next is some(point) { return carve_to(edit survey, measure, point) }
  }

  // Three rings seldom meet exactly, so the last one may hold her just short of the corner.
  gap = survey.runner.position().distance_to(corner)
  if gap < 1.0 and survey.runner.speed() < 0.1 and survey.runner.ring() is not none {
    survey.work_rope()
  }

  if gap < 0.06 { survey.drop_stake() }
  :toward(corner)
}

fn carve_to(edit survey: Survey, measure: Measure, point: Vector) -> Steering {
  survey.send_to(measure.post)
  if survey.runner.tether.rope?.knots == measure.knots { survey.lock_at(measure.knots) }

  // She aims a little farther round the ring, so that she's sure to carve through the point.
  ring = measure.ring
  bearing = (point - ring.center).angle()
  is_clockwise = turn_between((survey.runner.position() - ring.center).angle(), bearing) > 0.0
  :toward(ring.point_at(bearing + (if is_clockwise { 0.5 } else { -0.5 }) / ring.radius))
}
