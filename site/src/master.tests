import ./flood
import ./verdict { Verdict }
import ./village { Village }

fn played(village: Village, seed: Int) -> Survey {
  var survey = Survey(flood.recede(village, seed))
  while not survey.is_complete() and survey.seconds < 900.0 {
    steering = act(edit survey)
    survey.advance(steering, 0.04)
  }

  survey
}

test "the record and the rope are enough to survey any village well" (village: Village, seed: u32) {
  set_time_limit(240s)
  survey = played(village, seed)
  expect survey.is_complete()
  expect Verdict(survey.estate, survey.posts).scarabs() == 3
}
