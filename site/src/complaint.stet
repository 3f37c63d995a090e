// The third rule: farmers complain according to the area that they actually lost.
import ./land
import ./polygon { Patch }

const whole_land = land.width * land.height * 10

// An area, in tenths of a square knot. That's how it's shown, so the figure beside a farmer's face
// is the very one that set their mood.
pub type Area = Int where 0 <= it <= whole_land

pub type Mood = delighted | content | grumbling | angry | furious

pub table mood_after(lost: Area) -> Mood {
  0..=9    => :delighted
  10..=24  => :content
  25..=59  => :grumbling
  60..=149 => :angry
  else     => :furious
}

// These are the figures that README.md gives, in tenths.
claim every lost: Area {
  Int(mood_after(lost)) == [10, 25, 60, 150].count(least => lost >= least)
}

// Nobody complains who has lost nothing, and whoever has lost more is at least as cross.
claim mood_after(0) == :delighted

claim every less: Area {
  every more: Area {
    if less <= more { Int(mood_after(less)) <= Int(mood_after(more)) }
  }
}

pub type Complaint { pub readonly lost: Area, pub readonly gained: Area, pub readonly mood: Mood }
  // However much ground a farmer gains on one side, it doesn't make up for a loss on another.
  claim @mood == mood_after(@lost)

pub fn Complaint.new(patches: [Patch]) -> Complaint {
  claim counts_loss(result, patches)
  claim if patches.all(patch => patch.is_owned or not patch.was_owned) { result.lost == 0 }

  lost = area_of(lost_patches(patches))
  gained = area_of(patches.filter(patch => patch.is_owned and not patch.was_owned))
  Complaint { lost, gained, mood: mood_after(lost) }
}

// The figure is the area of the patches that were owned and no longer are, to the nearest tenth.
pub spec fn counts_loss(complaint: Complaint, patches: [Patch]) -> Bool {
  lost = patches.filter(patch => patch.was_owned and not patch.is_owned)
  complaint.lost == (lost.sum(patch => patch.area) * 10.0).round().to_int_clamped(0, 26 * 18 * 10)
}

pub fn lost_patches(patches: [Patch]) -> List<Patch> {
  patches.filter(patch => patch.was_owned and not patch.is_owned)
}

fn area_of(patches: [Patch]) -> Area {
  (patches.sum(patch => patch.area) * 10.0).round().to_int_clamped(0, whole_land)
}
