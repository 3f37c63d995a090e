import ./flood { Estate, Flood }
import ./hazards { Hazards }
import ./helpers { eye_stone, sun_stone, two_fields, water_stone }

fn run_to(edit survey: Survey, x: F64, y: F64) { survey.advance(:toward(Vector { x, y }), 6.0) }

fn hook(edit survey: Survey, post: Size) {
  survey.send_to(post)
  survey.advance(:coast, 5.0)
}

test "the scribe talks her through a corner" {
  var survey = Survey(two_fields())
  for (post, knots) in [(sun_stone, 10), (water_stone, 8), (eye_stone, 6)] {
    expect advise(survey) is :hook(measure) and measure.post == post
    hook(edit survey, post)
    survey.lock_at(knots - 1)
    expect advise(survey) is :lock(wanted) and wanted.knots == knots
    survey.lock_at(knots)
    expect advise(survey) == :swing
    run_to(edit survey, 20.0, 1.0)
    run_to(edit survey, 2.0, if post == eye_stone { 0.0 } else { 17.0 })
  }

  // The last arc is long enough, but on the wrong side of its stone.
  expect advise(survey) == :carve_further
  run_to(edit survey, 12.0, 12.0)
  expect advise(survey) == :stake
}

test "he notices when a bad stake has spoiled the next corner" {
  var survey = Survey(two_fields())
  run_to(edit survey, each(13.0, 25.0), each(10.0, 17.0))
  survey.drop_stake()
  expect advise(survey) == :pull_stake
}

// Swings seven knots to either side of the corner, or as far as the land allows.
fn swing_past(edit survey: Survey, corner: Vector) {
  ring = survey.runner.ring() else panic("her rope isn't locked")
  for knots in [0.0, -7.0, 0.0, 7.0] {
    bearing = (corner - ring.center).angle() + knots / ring.radius
    survey.advance(:toward(ring.point_at(bearing)), 3.0)
  }
}

// Does just as he says, and does it well, which has to get every corner staked.
fn obey_scribe(flood: Flood) {
  var survey = Survey(Estate { ..flood.estate(), hazards: Hazards {} })
  for _ in 0..100 {
    corner =
      (survey.estate.record.landmarks.get(survey.posts.spots.size) else break).spot.position()
    advice = advise(survey)
    expect advice is not :pull_stake | :call_farmers
    match advice {
      :hook(measure) => hook(edit survey, measure.post)
      :lock(measure) => survey.lock_at(measure.knots)
      :stake => {
        if survey.runner.ring() is not none { survey.work_rope() }
        run_to(edit survey, corner.x, corner.y)
        survey.drop_stake()
      }
      :carve_further => for measure in copy survey.measures() {
        hook(edit survey, measure.post)
        survey.lock_at(measure.knots)
        swing_past(edit survey, corner)
      }
      else => swing_past(edit survey, corner)
    }

    if advice != :stake { expect advise(survey) != advice }
  }

  expect advise(survey) == :call_farmers
}

test "he's content with a short arc where the land has no room for more" {
  obey_scribe(Flood { village: :iunu, number: 1 })
}

test "whoever does as he says gets every corner staked" (flood: Flood) {
  set_time_limit(240s)
  obey_scribe(flood)
}
