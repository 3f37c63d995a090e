// What the village makes of a finished survey.
import ./complaint { Complaint, lost_patches }
import ./flood { Estate }
import ./land { Spot }
import ./polygon { Polygon, overlay }

pub type Scarabs = Int where 0 <= it <= 3

// `lost_ground` is the very ground that the complaint counts.
pub data Hearing { complaint: Complaint, lost_ground: List<Polygon> }

// The goatherd grazes all the land round the fields. Without someone to speak for that, a surveyor
// could please every farmer by staking far too wide.
pub data Verdict {
  true_fields: List<Polygon>,
  staked_fields: List<Polygon>,
  farmers: List<Hearing>,
  goatherd: Hearing,
}

pub fn Verdict.new(estate: Estate, posts: [Spot]) -> Verdict {
  true_fields = fields_at(estate, estate.record.landmarks.map(landmark => landmark.spot))
  staked_fields = fields_at(estate, posts)
  farmers = List.filled_by(true_fields.size, i => hear([true_fields[i]], [staked_fields[i]]))

  // What the pasture has lost is what the fields have gained, so the two change places.
  goatherd = hear(staked_fields, true_fields)
  Verdict { true_fields, staked_fields, farmers, goatherd }
}

fn fields_at(estate: Estate, spots: [Spot]) -> List<Polygon> {
  estate.fields.map(field => Polygon { corners: field.corners.map(i => spots[i].position()) })
}

fn hear(before: [Polygon], after: [Polygon]) -> Hearing {
  patches = overlay(before, after)
  Hearing {
    complaint: Complaint(patches),
    lost_ground: lost_patches(patches).map(patch => patch.outline),
  }
}

pub fn Verdict.total_lost(self) -> Int {
  @farmers.sum(farmer => farmer.complaint.lost) + @goatherd.complaint.lost
}

// The most that may be lost, in tenths of a square knot, to earn the first, second and third
// scarab.
pub fn Verdict.allowances(self) -> List<Int> {
  [120, 50, 20].map(for_a_field => for_a_field * @farmers.size)
}

pub fn Verdict.scarabs(self) -> Scarabs { @allowances().count(most => @total_lost() <= most) }
