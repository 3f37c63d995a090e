import ./flood
import ./verdict { Verdict }
import ./village { Village }

test "the record and the rope are enough to survey any village well" (village: Village, seed: u32) {
  set_time_limit(240s)
  survey = survey_for(flood.recede(village, seed), 900.0)
  expect survey.is_complete()
  expect Verdict(survey.estate, survey.posts).scarabs() == 3
}
