import ./flood { Estate }
import ./helpers { two_fields }
import ./survey { Survey }

fn survey_with(hazards: Hazards) -> Survey { Survey(Estate { ..two_fields(), hazards }) }

fn end_of_skid(hazards: Hazards) -> F64 {
  var survey = survey_with(hazards)
  survey.advance(:along(Vector { x: 1.0 }), 1.0)
  survey.advance(:coast, 5.0)
  survey.runner.position().x
}

test "crossing four knots of pool slows her as much as one knot of mud" {
  pool = Ring { center: Vector { x: 9.0, y: 9.0 }, radius: 2.0 }
  expect (end_of_skid(Hazards { pools: [pool] }) - end_of_skid(Hazards {})).is_near(3.0, 0.1)
}

test "a hippo bounces her back only if she touches it" {
  hazards = Hazards { hippo_count: 1 }
  hippo = hazards.hippos_at(3.0)[0]
  running = Vector { x: 5.0, y: 1.0 }
  expect hazards.bounce(hippo - Vector { x: 1.0 }, running, 3.0) == Vector { x: -7.0, y: 1.0 }
  expect hazards.bounce(hippo - Vector { x: 2.0 }, running, 3.0) == running
}

test "she can chase a hippo, but can't run through it" {
  hazards = Hazards { hippo_count: 1 }
  var survey = survey_with(hazards), nearest = 99.0
  for _ in 0..500 {
    hippo = hazards.hippos_at(survey.clock.since_first_move)[0]
    nearest = min(nearest, survey.runner.position().distance_to(hippo))
    survey.advance(:toward(hippo), 0.02)
  }

  expect 1.3 < nearest < 1.6
}
