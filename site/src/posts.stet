// A post is anything that can anchor the rope: a stone, or a stake that she has dropped. This keeps
// those that are standing, and the stakes that were pulled up and can be put back.
import ./land { Spot, knot }
import ./record { Record }
import ./rope { Rope, reaches }
import ./stopwatch { Seconds }

// Where a stake stands, and the clock's reading when it last went in.
pub data Stake { spot: Spot, seconds: Seconds }

// Where a stake stood before it was pulled up. If her rope was on it, that waits with it until she
// hooks another.
pub data PulledStake { spot: Spot, rope: Rope? }

pub type Posts {
  pub readonly stone_count: Size,
  pub readonly corner_count: Size,

  // Posts are numbered as the record's landmarks are, so the stones come first.
  pub readonly spots: List<Spot>,

  // When each standing stake went in.
  pub readonly stake_times: List<Seconds> = [],

  // In the order that they were pulled up.
  pub readonly pulled: List<PulledStake> = [],
}
  // Each stake has a time, and the times never go backward.
  claim @spots.size == @stone_count + @stake_times.size
  claim every i in 1..@stake_times.size { @stake_times[i - 1] <= @stake_times[i] }
  // There's at most one stake for each lost corner, standing or pulled.
  claim @stake_times.size + @pulled.size <= @corner_count
  // No stake stands within a knot of an earlier post, so a rope's anchor tells which post it's on.
  claim every stake in @stone_count..@spots.size {
    every earlier in 0..stake { not reaches(@spots[earlier], 1, @spots[stake]) }
  }
  // Each pulled stake's place is clear of every other.
  claim every i, stake in @pulled {
    (every post in @spots { not reaches(post, 1, stake.spot) })
      and (every later in i + 1..@pulled.size { not reaches(@pulled[later].spot, 1, stake.spot) })
  }
  // A rope waits with its own stake, and no more than one waits.
  claim every i, stake in @pulled {
    if stake.rope is some(rope) {
      rope.anchor == stake.spot
        and (every other in 0..@pulled.size { other == i or @pulled[other].rope is none })
    }
  }

pub fn Posts.new(record: Record) -> Posts {
  Posts {
    stone_count: record.stone_count,
    corner_count: record.corner_count(),
    spots: record.landmarks[..record.stone_count].map(stone => stone.spot),
  }
}

pub fn Posts.stake_count(self) -> Size { @stake_times.size }
pub fn Posts.is_complete(self) -> Bool { @stake_count() == @corner_count }

pub fn Posts.stakes(self) -> List<Stake> {
  List.filled_by(@stake_count(), i => Stake {
    spot: @spots[@stone_count + i],
    seconds: @stake_times[i],
  })
}

// No two corners are within a knot of each other, so a stake there would be a slip of the finger.
pub fn Posts.has_room_at(self, spot: Spot) -> Bool {
  not @is_complete() and not @spots.any(post => spot.is_within(knot, post))
}

pub fn Posts.drop(edit self, spot: Spot, now: Seconds) {
  proved require @has_room_at(spot) and is_up_to(self, now)

  @spots.push(spot)
  @stake_times.push(now)
  @pulled = []
}

// Pulls up the last stake. `rope` is hers, if it was on that stake.
pub fn Posts.pull(edit self, rope: Rope?) {
  proved require @stake_count() > 0
  proved require if rope is some(held) { @spots.last() == held.anchor and has_no_rope(self) }

  last = @spots.size - 1
  @pulled.push(PulledStake { spot: @spots[last], rope })
  @spots.truncate(last)
  _ = @stake_times.pop()
}

// Stands the last stake that was pulled up, if there is one, and returns any rope that it had.
pub fn Posts.put_back(edit self, now: Seconds) -> Rope? {
  proved require is_up_to(self, now)

  stake = try @pulled.pop()
  @spots.push(stake.spot)
  @stake_times.push(now)
  stake.rope
}

pub fn Posts.forget_rope(edit self) {
  for edit stake in @pulled { stake.rope = none }
}

// The rest are the words in which claims speak of posts.

// The stones are where the record has them, and there's room for a stake at each lost corner.
pub spec fn are_for(posts: Posts, record: Record) -> Bool {
  posts.stone_count == record.stone_count
    and posts.stone_count + posts.corner_count == record.landmarks.size
    and (every i in 0..record.stone_count { posts.spots[i] == record.landmarks[i].spot })
}

// No stake went in later than this.
pub spec fn is_up_to(posts: Posts, now: Int) -> Bool {
  if posts.stake_times.last() is some(latest) { latest <= now }
}

// No rope is waiting with a pulled stake.
pub spec fn has_no_rope(posts: Posts) -> Bool {
  every stake in posts.pulled { stake.rope is none }
}

// No stake has moved, whether it's standing or waiting to be put back. A rope that was waiting with
// one is forgotten just if she now holds another.
pub spec fn are_kept(before: Posts, after: Posts, held: Rope?) -> Bool {
  after.spots == before.spots
    and after.stake_times == before.stake_times
    and after.pulled.size == before.pulled.size
    and (every i, stake in before.pulled {
      after.pulled[i].spot == stake.spot
        and after.pulled[i].rope == if held is none { stake.rope } else { none }
    })
}

// There's one more stake, at this place and time, and nothing is left to put back.
pub spec fn is_dropped(before: Posts, after: Posts, spot: Spot, now: Int) -> Bool {
  after.spots == before.spots + [spot]
    and after.stake_times == before.stake_times + [now]
    and after.pulled.is_empty()
}

// The last stake is gone. It's remembered after any others, with her rope just if that was on it.
pub spec fn is_pulled(before: Posts, after: Posts, held: Rope?) -> Bool {
  spot = before.spots[before.spots.size - 1]
  rope = if held?.anchor == spot { held } else { none }
  after.spots == before.spots[..before.spots.size - 1]
    and after.stake_times == before.stake_times[..before.stake_times.size - 1]
    and after.pulled == before.pulled + [PulledStake { spot, rope }]
}

// The stake that was last pulled up stands where it stood, with this time.
pub spec fn is_put_back(before: Posts, after: Posts, now: Int) -> Bool {
  after.spots == before.spots + [before.pulled[before.pulled.size - 1].spot]
    and after.stake_times == before.stake_times + [now]
    and after.pulled == before.pulled[..before.pulled.size - 1]
}

// There's a stake for each lost corner, none is within a knot of a stone or an earlier stake, and
// their times never go backward.
pub spec fn is_finished(record: Record, stakes: [Stake]) -> Bool {
  stakes.size == record.landmarks.size - record.stone_count
    and (every i, stake in stakes {
      (every stone in 0..record.stone_count {
        not reaches(record.landmarks[stone].spot, 1, stake.spot)
      })
        and (every earlier in 0..i { not reaches(stakes[earlier].spot, 1, stake.spot) })
        and (i == 0 or stakes[i - 1].seconds <= stake.seconds)
    })
}
