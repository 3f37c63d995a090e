import random
import ./flood { Flood }
import ./helpers { two_fields }
import ./verdict { Verdict }

test "the record and the rope are enough to survey any village well" (flood: Flood) {
  set_time_limit(240s)
  survey = survey_for(flood.estate(), 900.0)
  expect survey.is_complete()
  expect Verdict(survey.estate, survey.posts.spots).scarabs() == 3
}

test "she doesn't come to rest a hair short of where she's carving to" {
  set_time_limit(120s)

  // The last was found with a seed that's too large to be a flood's number.
  var rng = random.new(1544180030)
  estate = each(
    Flood { village: :abu, number: 656 }.estate(),
    Flood { village: :abu, number: 1368 }.estate(),
    Estate.invent(:nekhen, edit rng),
  )
  expect survey_for(estate, 120.0).is_complete()
}

// In hundred-thousandths of a knot.
type Gap = Int where -1000 <= it <= 1000

test "from rest, she carves through a point however near it is" (bearing: u8, gap: Gap) {
  var survey = Survey(two_fields())
  measure = survey.measures()[2]
  ring = measure.ring

  // She comes to rest on the ring before she locks the rope, so nothing has been carved.
  survey.work_rope()
  survey.advance(:toward(ring.point_at(F64(bearing) / 128.0 - 1.0)), 6.0)
  survey.lock_at(measure.knots)
  angle = (survey.runner.position() - ring.center).angle()
  point = ring.point_at(angle + F64(gap) / 100_000.0 / ring.radius)
  for _ in 0..50 {
    steering = carve_to(edit survey, measure, point)
    survey.advance(steering, 0.04)
  }

  expect survey.grooves.pass(ring, point)
}
