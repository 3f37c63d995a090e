import ./helpers { two_fields }

fn run_to(edit survey: Survey, x: F64, y: F64) { survey.advance(:toward(Vector { x, y }), 6.0) }

fn hook(edit survey: Survey, post: Size) {
  survey.send_to(post)
  survey.advance(:coast, 5.0)
}

test "the scribe talks her through a corner" {
  var survey = Survey(two_fields())
  for (post, knots) in [(0, 10), (1, 8), (3, 6)] {
    expect advise(survey) is :hook(measure) and measure.post == post
    hook(edit survey, post)
    survey.lock_at(knots - 1)
    expect advise(survey) is :lock(wanted) and wanted.knots == knots
    survey.lock_at(knots)
    expect advise(survey) == :swing
    run_to(edit survey, 20.0, 1.0)
    run_to(edit survey, 2.0, if post == 3 { 0.0 } else { 17.0 })
  }

  // The last arc is long enough, but on the wrong side of its stone.
  expect advise(survey) == :carve_further
  run_to(edit survey, 12.0, 12.0)
  expect advise(survey) == :stake
}

test "he notices when a bad stake has spoiled the next corner" {
  var survey = Survey(two_fields())
  run_to(edit survey, each(13.0, 25.0), each(10.0, 17.0))
  survey.drop_stake()
  expect advise(survey) == :pull_stake
}
