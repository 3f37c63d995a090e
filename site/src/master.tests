import ./flood
import ./verdict { Verdict }
import ./village { Village }

test "the record and the rope are enough to survey any village well" (village: Village, seed: u32) {
  set_time_limit(240s)
  survey = survey_for(flood.recede(village, seed), 900.0)
  expect survey.is_complete()
  expect Verdict(survey.estate, survey.posts).scarabs() == 3
}

test "she doesn't come to rest a hair short of where she's carving to" {
  set_time_limit(120s)
  (village, seed) = each((Village.abu, 656), (Village.abu, 1368), (Village.nekhen, 1544180030))
  expect survey_for(flood.recede(village, seed), 120.0).is_complete()
}
