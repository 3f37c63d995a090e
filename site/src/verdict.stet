// What the village makes of a finished survey.
import ./complaint { Complaint, Mood, counts_loss, lost_patches }
import ./flood { Estate }
import ./land { Spot }
import ./polygon { Polygon, overlay }

pub type Scarabs = Int where 0 <= it <= 3

// A farmer is known by the number of their field. The goatherd grazes all the land round the
// fields. Without someone to speak for that, a surveyor could please every farmer by staking far
// too wide.
pub type Person = farmer(field: Size) | goatherd

// `lost_ground` is the very ground that the complaint counts.
pub data Hearing { person: Person, complaint: Complaint, lost_ground: List<Polygon> }

pub type Verdict {
  pub readonly true_fields: List<Polygon>,
  pub readonly staked_fields: List<Polygon>,
  pub readonly hearings: List<Hearing>,
}
  // Everyone is heard once: each field's farmer in turn, and then the goatherd.
  claim @hearings.size == @true_fields.size + 1
  claim every i, hearing in @hearings {
    hearing.person == if i < @true_fields.size { Person.farmer(i) } else { Person.goatherd }
  }

pub fn Verdict.new(estate: Estate, posts: [Spot]) -> Verdict {
  spec count = estate.fields.size
  claim result.true_fields.size == count and result.staked_fields.size == count

  // A true field runs between its own landmarks, and a staked one between the posts for those.
  claim every i, field in estate.fields {
    result.true_fields[i].corners.size == field.corners.size
      and result.staked_fields[i].corners.size == field.corners.size
      and (every k, corner in field.corners {
        identical(result.true_fields[i].corners[k], estate.record.landmarks[corner].spot.position())
          and identical(result.staked_fields[i].corners[k], posts[corner].position())
      })
  }

  // Each farmer is heard about their own field, and the goatherd about all the land outside them.
  claim every i in 0..count {
    is_about(result.hearings[i], [result.true_fields[i]], [result.staked_fields[i]])
  }

  claim is_about(result.hearings[count], result.staked_fields, result.true_fields)

  // Whatever she did to the neighbors, a farmer whose own corners are right has no complaint.
  claim every i, field in estate.fields {
    if field.corners.all(corner => posts[corner] == estate.record.landmarks[corner].spot) {
      result.hearings[i].complaint.mood == :delighted
    }
  }

  true_fields = fields_at(estate, estate.record.landmarks.map(landmark => landmark.spot))
  staked_fields = fields_at(estate, posts)
  var hearings =
    List.filled_by(true_fields.size, i => hear(:farmer(i), [true_fields[i]], [staked_fields[i]]))

  // What the pasture has lost is what the fields have gained, so the two change places.
  hearings.push(hear(:goatherd, staked_fields, true_fields))
  Verdict { true_fields, staked_fields, hearings }
}

// The complaint counts the ground that's inside `before` and outside `after`.
spec fn is_about(hearing: Hearing, before: [Polygon], after: [Polygon]) -> Bool {
  counts_loss(hearing.complaint, overlay(before, after))
}

fn fields_at(estate: Estate, spots: [Spot]) -> List<Polygon> {
  estate.fields.map(field => Polygon { corners: field.corners.map(i => spots[i].position()) })
}

fn hear(person: Person, before: [Polygon], after: [Polygon]) -> Hearing {
  claim result.person == person and is_about(result, before, after)
  claim if identical(before, after) { result.complaint.lost == 0 }

  patches = overlay(before, after)
  Hearing {
    person,
    complaint: Complaint(patches),
    lost_ground: lost_patches(patches).map(patch => patch.outline),
  }
}

pub fn Verdict.total_lost(self) -> Int { @hearings.sum(hearing => hearing.complaint.lost) }

// The most that may be lost, in tenths of a square knot, to earn the first, second and third
// scarab.
pub fn Verdict.allowances(self) -> List<Int> {
  [120, 50, 20].map(for_a_field => for_a_field * @true_fields.size)
}

table most_scarabs(mood: Mood) -> Scarabs {
  :furious => 1
  :angry   => 2
  else     => 3
}

// The place in `hearings` of whoever lost most, and so is in the worst mood. In a tie, that's the
// first.
fn Verdict.worst_off(self) -> Size {
  claim result < @hearings.size and is_first_worst(@hearings, result)

  var worst: Size = 0
  for place in 1..@hearings.size {
    invariant worst < place and is_first_worst(@hearings[..place], worst)

    if @hearings[place].complaint.lost > @hearings[worst].complaint.lost { worst = place }
  }

  worst
}

// Nobody lost more than whoever is in this place, and those before lost less.
spec fn is_first_worst(hearings: [Hearing], place: Int) -> Bool {
  most = hearings[place].complaint.lost
  (every other in hearings { other.complaint.lost <= most })
    and (every earlier in 0..place { hearings[earlier].complaint.lost < most })
}

spec fn is_anyone(verdict: Verdict, mood: Mood) -> Bool {
  any hearing in verdict.hearings { hearing.complaint.mood == mood }
}

pub fn Verdict.scarabs(self) -> Scarabs {
  // These are the figures that README.md gives, in tenths.
  spec lost = @hearings.sum(hearing => hearing.complaint.lost)
  claim (result >= 1) == (lost <= 120 * @true_fields.size)
  claim (result >= 2) == (lost <= 50 * @true_fields.size and not is_anyone(self, :furious))
  claim (result >= 3)
    == (lost <= 20 * @true_fields.size
      and not is_anyone(self, :furious)
      and not is_anyone(self, :angry))

  // However well the rest went, no survey is called true that cost one person 6 square knots.
  claim if result == 3 {
    every hearing in @hearings { hearing.complaint.lost < 60 }
  }

  allowed = @allowances().count(most => @total_lost() <= most)
  min(allowed, most_scarabs(@hearings[@worst_off()].complaint.mood))
}

// What stands between a survey and its next scarab: an allowance that its total is over, and the
// person to name if a mood bars it.
pub data Shortfall { allowance: Int? = none, objector: Objector? = none }
pub data Objector { person: Person, mood: Mood }

pub fn Verdict.shortfall(self) -> Shortfall {
  spec next = @scarabs() + 1
  spec lost = @hearings.sum(hearing => hearing.complaint.lost)
  spec most = @true_fields.size * (if next == 1 { 120 } else if next == 2 { 50 } else { 20 })
  claim (result.allowance is not none) == (next <= 3 and lost > most)
  claim if result.allowance is some(given) { given == most }
  claim (result.objector is not none)
    == ((next == 2 and is_anyone(self, :furious)) or (next == 3 and is_anyone(self, :angry)))

  // The one who's named is in the mood that bars it, and is the first of those who lost most.
  claim if result.objector is some(named) {
    named.mood == (if next == 2 { Mood.furious } else { Mood.angry })
      and (any place, hearing in @hearings {
        hearing.person == named.person
          and hearing.complaint.mood == named.mood
          and is_first_worst(@hearings, place)
      })
  }

  // No scarab is withheld without a reason, and a full set comes with no reproach.
  claim (result == Shortfall {}) == (@scarabs() == 3)

  earned = @scarabs()
  allowance = @allowances().get(earned) else return Shortfall {}
  worst = @hearings[@worst_off()]
  objector = Objector { person: worst.person, mood: worst.complaint.mood }
  Shortfall {
    allowance: if @total_lost() > allowance { allowance } else { none },
    objector: if most_scarabs(objector.mood) <= earned { objector } else { none },
  }
}
