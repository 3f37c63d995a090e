// What the scribe suggests next. He goes only by what's on the mud, and never by where a corner
// truly was.
import ./land
import ./ring { Ring }
import ./survey { Measure, Survey }
import ./vector { Vector }

// An arc of this many knots is worth leaving for the next.
const good_arc = 6.0

// He paces out the room for an arc in steps of this many knots.
const pace = 0.25

// A ring that passes this near a crossing agrees with it.
const agreement = 0.75

pub type Advice =
  | hook(Measure)
  | lock(Measure)
  | swing
  | carve_further
  | stake
  | pull_stake
  | call_farmers

pub fn advise(survey: Survey) -> Advice {
  if survey.is_complete() { return :call_farmers }
  rings = survey.rings()
  corner = best_fit(rings) else return :pull_stake
  if misfit(rings, corner) > agreement { return :pull_stake }
  if rings.all(ring => survey.grooves.pass(ring, corner)) { return :stake }

  measures = survey.measures()
  undone = measures.filter(
    measure => survey.grooves.length_on(measure.ring) < arc_wanted(measure.ring, corner)
  )
  choices = if undone.is_empty() { measures } else { undone }
  if choices.first_where(measure => measure.post == survey.hooked_post()) is some(hooked) {
    if survey.runner.ring() != hooked.ring { return :lock(hooked) }
    if not undone.is_empty() { return :swing }
  }

  undone.first().map(measure => Advice.hook(measure)) else :carve_further
}

// A long ring may only clip a corner of the land, and then most of that stretch will do.
fn arc_wanted(ring: Ring, corner: Vector) -> F64 {
  bearing = (corner - ring.center).angle()
  var room = 0.0
  for way in [-pace, pace] {
    var knots = way
    while knots.abs() < 2.0 * good_arc and land.has(ring.point_at(bearing + knots / ring.radius)) {
      knots += way
      room += pace
    }
  }

  min(good_arc, 0.75 * room)
}

// Of the places on the land where two rings cross, the one that's nearest to all of them.
pub fn best_fit(rings: [Ring]) -> Vector? {
  var crossings = rings.flat_map(ring => rings.flat_map(other => ring.crossings(other)))
  crossings.sort_with((a, b) => misfit(rings, a) < misfit(rings, b))
  crossings.first_where(point => land.has(point))
}

fn misfit(rings: [Ring], point: Vector) -> F64 {
  var worst = 0.0
  for ring in rings {
    worst = max(worst, (ring.center.distance_to(point) - ring.radius).abs())
  }

  worst
}
