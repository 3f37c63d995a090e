// What the village makes of a finished survey.
import ./complaint { Complaint, Mood, counts_loss, lost_patches }
import ./flood { Estate }
import ./land { Spot }
import ./polygon { Polygon, overlay }

pub type Scarabs = Int where 0 <= it <= 3

// `lost_ground` is the very ground that the complaint counts.
pub data Hearing { complaint: Complaint, lost_ground: List<Polygon> }

// The goatherd grazes all the land round the fields. Without someone to speak for that, a surveyor
// could please every farmer by staking far too wide.
pub type Verdict {
  pub readonly true_fields: List<Polygon>,
  pub readonly staked_fields: List<Polygon>,
  pub readonly farmers: List<Hearing>,
  pub readonly goatherd: Hearing,
}

pub fn Verdict.new(estate: Estate, posts: [Spot]) -> Verdict {
  spec count = estate.fields.size
  claim result.true_fields.size == count and result.staked_fields.size == count
  claim result.farmers.size == count

  // A true field runs between its own landmarks, and a staked one between the posts for those.
  claim every i, field in estate.fields {
    result.true_fields[i].corners.size == field.corners.size
      and result.staked_fields[i].corners.size == field.corners.size
      and (every k, corner in field.corners {
        identical(result.true_fields[i].corners[k], estate.record.landmarks[corner].spot.position())
          and identical(result.staked_fields[i].corners[k], posts[corner].position())
      })
  }

  // Each farmer is heard about their own field, and the goatherd about all the land outside them.
  claim every i, farmer in result.farmers {
    is_about(farmer, [result.true_fields[i]], [result.staked_fields[i]])
  }

  claim is_about(result.goatherd, result.staked_fields, result.true_fields)

  // Whatever she did to the neighbors, a farmer whose own corners are right has no complaint.
  claim every i, field in estate.fields {
    if field.corners.all(corner => posts[corner] == estate.record.landmarks[corner].spot) {
      result.farmers[i].complaint.mood == :delighted
    }
  }

  true_fields = fields_at(estate, estate.record.landmarks.map(landmark => landmark.spot))
  staked_fields = fields_at(estate, posts)
  farmers = List.filled_by(true_fields.size, i => hear([true_fields[i]], [staked_fields[i]]))

  // What the pasture has lost is what the fields have gained, so the two change places.
  goatherd = hear(staked_fields, true_fields)
  Verdict { true_fields, staked_fields, farmers, goatherd }
}

// The complaint counts the ground that's inside `before` and outside `after`.
spec fn is_about(hearing: Hearing, before: [Polygon], after: [Polygon]) -> Bool {
  counts_loss(hearing.complaint, overlay(before, after))
}

fn fields_at(estate: Estate, spots: [Spot]) -> List<Polygon> {
  estate.fields.map(field => Polygon { corners: field.corners.map(i => spots[i].position()) })
}

fn hear(before: [Polygon], after: [Polygon]) -> Hearing {
  claim is_about(result, before, after)
  claim if identical(before, after) { result.complaint.lost == 0 }

  patches = overlay(before, after)
  Hearing {
    complaint: Complaint(patches),
    lost_ground: lost_patches(patches).map(patch => patch.outline),
  }
}

pub fn Verdict.total_lost(self) -> Int {
  @farmers.sum(farmer => farmer.complaint.lost) + @goatherd.complaint.lost
}

// The most that may be lost, in tenths of a square knot, to earn the first, second and third
// scarab.
pub fn Verdict.allowances(self) -> List<Int> {
  [120, 50, 20].map(for_a_field => for_a_field * @farmers.size)
}

table most_scarabs(mood: Mood) -> Scarabs {
  :furious => 1
  :angry   => 2
  else     => 3
}

// People are numbered as the papyrus lists them, with the goatherd after the farmers.
pub fn Verdict.complaint_of(self, person: Size) -> Complaint {
  require person <= @farmers.size

  if person < @farmers.size { @farmers[person].complaint } else { @goatherd.complaint }
}

// Whoever lost most, and so is in the worst mood. In a tie, that's the first.
fn Verdict.worst_off(self) -> Size {
  claim result <= @farmers.size and is_first_worst(self, result, @farmers.size + 1)

  var worst: Size = 0
  for person in 1..=@farmers.size {
    invariant worst < person and is_first_worst(self, worst, person)

    if @complaint_of(person).lost > @complaint_of(worst).lost { worst = person }
  }

  worst
}

// Of the first `count` people, none lost more than this one, and those before lost less.
spec fn is_first_worst(verdict: Verdict, person: Int, count: Int) -> Bool {
  losses = verdict.farmers.map(farmer => farmer.complaint.lost) + [verdict.goatherd.complaint.lost]
  (every other in 0..count { losses[other] <= losses[person] })
    and (every earlier in 0..person { losses[earlier] < losses[person] })
}

spec fn is_anyone(verdict: Verdict, mood: Mood) -> Bool {
  verdict.goatherd.complaint.mood == mood
    or (any farmer in verdict.farmers { farmer.complaint.mood == mood })
}

pub fn Verdict.scarabs(self) -> Scarabs {
  // These are the figures that README.md gives, in tenths.
  spec lost = @farmers.sum(farmer => farmer.complaint.lost) + @goatherd.complaint.lost
  claim (result >= 1) == (lost <= 120 * @farmers.size)
  claim (result >= 2) == (lost <= 50 * @farmers.size and not is_anyone(self, :furious))
  claim (result >= 3)
    == (lost <= 20 * @farmers.size
      and not is_anyone(self, :furious)
      and not is_anyone(self, :angry))

  // However well the rest went, no survey is called true that cost one person 6 square knots.
  claim if result == 3 {
    @goatherd.complaint.lost < 60 and (every farmer in @farmers { farmer.complaint.lost < 60 })
  }

  allowed = @allowances().count(most => @total_lost() <= most)
  min(allowed, most_scarabs(@complaint_of(@worst_off()).mood))
}

// What stands between a survey and its next scarab: an allowance that its total is over, and the
// person to name if a mood bars it.
pub data Shortfall { allowance: Int? = none, objector: Size? = none }

pub fn Verdict.shortfall(self) -> Shortfall {
  spec next = @scarabs() + 1
  spec lost = @farmers.sum(farmer => farmer.complaint.lost) + @goatherd.complaint.lost
  spec most = @farmers.size * (if next == 1 { 120 } else if next == 2 { 50 } else { 20 })
  claim (result.allowance is not none) == (next <= 3 and lost > most)
  claim if result.allowance is some(given) { given == most }
  claim (result.objector is not none)
    == ((next == 2 and is_anyone(self, :furious)) or (next == 3 and is_anyone(self, :angry)))

  // The one who's named is in the mood that bars it, and is the first of those who lost most.
  claim if result.objector is some(named) {
    named <= @farmers.size
      and @complaint_of(named).mood == (if next == 2 { Mood.furious } else { Mood.angry })
      and is_first_worst(self, named, @farmers.size + 1)
  }

  // No scarab is withheld without a reason, and a full set comes with no reproach.
  claim (result == Shortfall {}) == (@scarabs() == 3)

  (earned, worst) = (@scarabs(), @worst_off())
  allowance = @allowances().get(earned) else return Shortfall {}
  Shortfall {
    allowance: if @total_lost() > allowance { allowance } else { none },
    objector: if most_scarabs(@complaint_of(worst).mood) <= earned { worst } else { none },
  }
}
