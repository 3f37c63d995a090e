// One village's survey, from the first hook to the last stake. A post is anything that can anchor
// the rope: a stone, or a stake that she has dropped. Posts are numbered as the landmarks are.
import ./flood { Estate }
import ./grooves { Grooves }
import ./land { Spot, knot }
import ./record { Record }
import ./ring { Ring }
import ./rope { Knots, Rope, Tether, is_given_back, is_same_hold, reaches }
import ./runner { Runner, Steering }
import ./stopwatch { Seconds, Stopwatch, whole }
import ./vector { Vector }

const start = Spot { x: knot, y: land.height * knot / 2 }

// How far she can throw the rope's loop, in knots.
const throw = 2.5

// Longer steps would make her skid differently on a slow screen.
const longest_step = 0.01

// A recorded distance as she has to measure it, which is from her own stake, right or wrong.
pub data Measure { key post: Size, knots: Knots, ring: Ring }

// Where a stake stands, and when it last went in.
pub data Stake { spot: Spot, seconds: Seconds }

// Where a stake stood before it was pulled up. If her rope was on it, that waits with it until she
// hooks another.
pub data PulledStake { spot: Spot, rope: Rope? }

pub type Survey {
  pub readonly estate: Frozen<Estate>,
  pub readonly runner: Runner,
  pub readonly posts: List<Spot>,
  pub readonly grooves: Grooves = Grooves {},
  pub readonly clock: Stopwatch = Stopwatch(),

  // When each standing stake went in.
  pub readonly stake_times: List<Seconds> = [],

  // The stakes that can be put back, in the order that they were pulled up.
  pub readonly pulled: List<PulledStake> = [],

  // The post that she has been sent to hook, until she gets there.
  pub readonly errand: Size? = none,
}
  // The stones stay where the record has them, and there's at most one stake for each lost corner.
  claim @estate.record.stone_count <= @posts.size <= @estate.record.landmarks.size
  claim every i in 0..@estate.record.stone_count { @posts[i] == @estate.record.landmarks[i].spot }
  // No stake stands within a knot of an earlier post, so a rope's anchor tells which post it's on.
  claim every stake in @estate.record.stone_count..@posts.size {
    every earlier in 0..stake { not reaches(@posts[earlier], 1, @posts[stake]) }
  }
  // Each pulled stake has a corner to go back to, and its place is clear of every other.
  claim @posts.size + @pulled.size <= @estate.record.landmarks.size
  claim every i, stake in @pulled {
    (every post in @posts { not reaches(post, 1, stake.spot) })
      and (every later in i + 1..@pulled.size { not reaches(@pulled[later].spot, 1, stake.spot) })
  }
  // A rope waits with its own stake, and only while she has no other, so it's the last that she
  // had.
  claim every i, stake in @pulled {
    if stake.rope is some(rope) {
      rope.anchor == stake.spot
        and @runner.tether.rope is none
        and (every other in 0..@pulled.size { other == i or @pulled[other].rope is none })
    }
  }
  // A rope is always on a post that's standing, and she carries none on an errand.
  claim if @runner.tether.rope is some(rope) { @posts.has(rope.anchor) }
  claim if @errand is some(post) { post < @posts.size and @runner.tether.rope is none }
  // While there's a corner to stake, the clock has every second since her first move.
  claim if @posts.size < @estate.record.landmarks.size {
    identical(@clock.counted, @clock.since_first_move)
  }
  // Each stake has a time. The times never go backward, and the last stake's is the survey's.
  claim @stake_times.size == @posts.size - @estate.record.stone_count
  claim every i in 1..@stake_times.size { @stake_times[i - 1] <= @stake_times[i] }
  claim if @stake_times.last() is some(latest) {
    latest <= whole(@clock.counted)
      and (if @posts.size == @estate.record.landmarks.size { latest == whole(@clock.counted) })
  }

// No stake has moved, whether it's standing or waiting to be put back. A rope that was waiting with
// one is forgotten just if she has hooked another.
spec fn keeps_stakes(before: Survey, after: Survey) -> Bool {
  after.posts == before.posts
    and after.stake_times == before.stake_times
    and after.pulled.size == before.pulled.size
    and (every i, stake in before.pulled {
      after.pulled[i].spot == stake.spot
        and after.pulled[i].rope == if after.runner.tether.rope is none { stake.rope } else { none }
    })
}

// There's a stake for each lost corner, none is within a knot of a stone or an earlier stake, and
// their times never go backward.
pub spec fn is_finished(record: Record, stakes: [Stake]) -> Bool {
  stakes.size == record.landmarks.size - record.stone_count
    and (every i, stake in stakes {
      (every stone in 0..record.stone_count {
        not reaches(record.landmarks[stone].spot, 1, stake.spot)
      })
        and (every earlier in 0..i { not reaches(stakes[earlier].spot, 1, stake.spot) })
        and (i == 0 or stakes[i - 1].seconds <= stake.seconds)
    })
}

pub fn Survey.new(take estate: Estate) -> Survey {
  claim result.pulled.is_empty()

  Survey {
    posts: estate.record.landmarks[..estate.record.stone_count].map(stone => stone.spot),
    estate: Frozen.of(estate),
    runner: Runner { tether: Tether(start) },
  }
}

pub fn Survey.stake_count(self) -> Int { @posts.size - @estate.record.stone_count }
pub fn Survey.is_complete(self) -> Bool { @posts.size == @estate.record.landmarks.size }
pub fn Survey.hooked_post(self) -> Size? { @posts.find(try @runner.tether.rope?.anchor) }

// Whether leaving now would lose anything that she has made.
pub fn Survey.has_work(self) -> Bool {
  @stake_count() > 0 or not @pulled.is_empty() or not @grooves.all.is_empty()
}

pub fn Survey.stakes(self) -> List<Stake> {
  claim result.map(stake => stake.spot) == @posts[@estate.record.stone_count..]
  claim result.map(stake => stake.seconds) == @stake_times
  claim if @is_complete() { is_finished(@estate.record, result) }

  List.filled_by(@stake_times.size, i => Stake {
    spot: @posts[@estate.record.stone_count + i],
    seconds: @stake_times[i],
  })
}

// The distances that identify the next corner.
pub fn Survey.measures(self) -> List<Measure> {
  // She's given all of that corner's distances, each from the post that stands for its landmark.
  claim if @estate.record.landmarks.get(@posts.size) is some(next) {
    result.size == next.clues.size
      and (every i, clue in next.clues {
        result[i].post == clue.from
          and result[i].knots == clue.knots
          and clue.from < @posts.size
          and identical(result[i].ring.center, @posts[clue.from].position())
          and identical(result[i].ring.radius, F64(clue.knots))
      })
  } else {
    result.is_empty()
  }

  corner = @estate.record.landmarks.get(@posts.size) else return []
  corner.clues.map(clue => {
    ring = Ring { center: @posts[clue.from].position(), radius: F64(clue.knots) }
    Measure { post: clue.from, knots: clue.knots, ring }
  })
}

pub fn Survey.rings(self) -> List<Ring> { @measures().map(measure => measure.ring) }
pub fn Survey.crossings(self) -> List<Vector> { @grooves.crossings(@rings()) }

pub fn Survey.post_in_reach(self) -> Size? {
  nearest = try @posts.min_by(post => post.squared_distance(@runner.tether.spot))
  gap = nearest.position().distance_to(@runner.position())
  if gap <= throw { @posts.find(nearest) } else { none }
}

// One control hooks the rope, locks it and lets it go, in turn.
pub fn Survey.work_rope(edit self) {
  claim keeps_stakes(old self, self)

  match @runner.tether.rope {
    none => if @post_in_reach() is some(post) { @hook(post) }
    some(rope) if rope.is_locked => @runner.tether.let_go()
    some(rope) => @lock_at(rope.knots)
  }
}

// Does nothing if the rope has no such knot.
pub fn Survey.lock_at(edit self, knots: Int) {
  claim keeps_stakes(old self, self)
  claim if old @runner.tether.rope is some(before) and 1 <= knots <= 14 {
    @runner.tether.rope == Rope { ..before, knots, is_locked: true }
  } else {
    identical(self, old self)
  }

  @runner.tether.lock_at(Knots.of(knots) else return)
}

pub fn Survey.send_to(edit self, post: Size) {
  require post < @posts.size
  claim keeps_stakes(old self, self)

  if @hooked_post() == post { return }
  @runner.tether.let_go()
  @errand = post
}

pub fn Survey.cancel_errand(edit self) {
  claim keeps_stakes(old self, self)

  @errand = none
}

fn Survey.hook(edit self, post: Size) {
  @runner.tether.hook(@posts[post])
  if @runner.tether.rope is not none {
    for edit stake in @pulled { stake.rope = none }
  }

  @errand = none
}

// No two corners are within a knot of each other, so a stake there would be a slip of the finger.
pub fn Survey.can_stake(self) -> Bool {
  spec is_clear = every post in @posts { not reaches(post, 1, @runner.tether.spot) }
  claim result == (@posts.size < @estate.record.landmarks.size and is_clear)

  not @is_complete() and not @posts.any(post => @runner.tether.spot.is_within(knot, post))
}

// The stake goes in at her feet. She stops there, and lets go of any rope that she had.
pub fn Survey.drop_stake(edit self) {
  claim @posts == if old @can_stake() { old @posts + [old @runner.tether.spot] } else { old @posts }
  claim @stake_times
    == if old @can_stake() { old @stake_times + [old @clock.reading()] } else { old @stake_times }
  claim if old @can_stake() { @pulled.is_empty() } else { keeps_stakes(old self, self) }
  claim identical(@clock.since_first_move, old @clock.since_first_move)

  if not @can_stake() { return }
  @stake_times.push(@clock.reading())
  @posts.push(@runner.tether.spot)
  @pulled = []
  @runner = Runner { tether: Tether(@runner.tether.spot) }
  @errand = none
}

pub fn Survey.pull_stake(edit self) {
  claim @posts == (old @posts)[..max(old @posts.size - 1, @estate.record.stone_count)]
  claim @stake_times == (old @stake_times)[..max(old @stake_times.size - 1, 0)]
  claim identical(@clock.since_first_move, old @clock.since_first_move)

  // It's still hers to lose.
  claim @has_work() == old @has_work()

  // The stake is remembered after any others, with her rope just if that was on it.
  spec spot = old @posts[@posts.size - 1]
  spec held = old @runner.tether.rope
  claim if old @stake_count() == 0 {
    identical(self, old self)
  } else {
    @pulled
      == old @pulled + [PulledStake { spot, rope: if held?.anchor == spot { held } else { none } }]
  }

  if @stake_count() == 0 { return }
  last = @posts.size - 1
  rope = if @hooked_post() == last { @runner.tether.rope } else { none }
  if rope is not none { @runner.tether.let_go() }
  if @errand == last { @errand = none }
  @pulled.push(PulledStake { spot: @posts[last], rope })
  @posts.truncate(last)
  _ = @stake_times.pop()
  @clock.count_the_wait()
}

// The stake that was last pulled up goes in again, where it stood but at the present time.
pub fn Survey.put_back(edit self) {
  claim if old @pulled.last() is some(latest) {
    @posts == old @posts + [latest.spot]
      and @stake_times == old @stake_times + [whole(old @clock.since_first_move)]
      and @pulled == (old @pulled)[..old @pulled.size - 1]
  } else {
    identical(self, old self)
  }

  // She, the arcs and the clock stay as they are.
  claim @runner.tether.spot == old @runner.tether.spot and identical(@grooves, old @grooves)
  claim identical(@clock, old @clock)

  // She only gets a rope that's waiting with this stake, and an errand ends just if one goes back
  // on.
  claim if old @pulled.last()?.rope is some(former) {
    is_given_back(@runner.tether.rope, former, @runner.tether.spot)
      and @errand
        == if reaches(former.anchor, 14, @runner.tether.spot) { none } else { old @errand }
  } else {
    @runner.tether.rope == old @runner.tether.rope and @errand == old @errand
  }

  // It never takes a rope from her.
  claim if old @runner.tether.rope is some(held) { @runner.tether.rope == held }

  now = @clock.reading()
  stake = @pulled.pop() else return
  @stake_times.push(now)
  @posts.push(stake.spot)
  if stake.rope is some(rope) { @runner.tether.hook_again(rope) }
  if @runner.tether.rope is not none { @errand = none }
}

// Whichever way she runs between pulling up a stake and putting it back, every post ends up where
// it was, no stake's time gets earlier, and the clock has all the time that has passed.
pub proof fn gains_nothing(before: Survey, steering: Steering, wait: F64) {
  require before.stake_count() > 0 and wait >= 0.0

  claim if pulled_and_put_back(before, steering, wait) returns after {
    after.posts == before.posts
      and after.pulled.map(stake => stake.spot) == before.pulled.map(stake => stake.spot)
      and (every i, time in before.stake_times { after.stake_times[i] >= time })
      and after.clock.counted >= before.clock.counted
      and (if before.clock.since_first_move > 0.0 {
        identical(after.clock.counted, before.clock.since_first_move + wait)
      })
  }
}

fn pulled_and_put_back(before: Survey, steering: Steering, wait: F64) -> Survey {
  require wait >= 0.0

  var survey = before
  survey.pull_stake()
  survey.advance(steering, wait)
  survey.put_back()
  survey
}

pub fn Survey.advance(edit self, steering: Steering, seconds: F64) {
  require seconds >= 0.0

  // No skid, pool or hippo moves a post, takes her off her rope, or makes a locked one slip.
  claim keeps_stakes(old self, self)
  claim if old @errand is none { is_same_hold(old @runner.tether.rope, @runner.tether.rope) }

  // Once she has begun, nothing stops time.
  claim if old @clock.since_first_move > 0.0 {
    identical(@clock.since_first_move, old @clock.since_first_move + seconds)
  }

  if steering is :along(_) | :dig_in { @errand = none }
  steps = (seconds / longest_step).ceil().to_int_clamped(1, 1000)
  for _ in 0..steps { @step(steering, seconds / F64(steps)) }

  if @clock.has_started() or @runner.tether.spot != start {
    @clock.run(seconds, counts: not @is_complete())
  }
}

fn Survey.step(edit self, steering: Steering, seconds: F64) {
  claim keeps_stakes(old self, self)
    and identical(@clock.since_first_move, old @clock.since_first_move)
  claim if old @runner.tether.rope is not none { @runner.tether.rope is not none }
  claim if old @errand is none {
    @errand is none and is_same_hold(old @runner.tether.rope, @runner.tether.rope)
  }

  (from, ring_before) = (@runner.position(), @runner.taut_ring())
  if @errand is some(post) and from.distance_to(@posts[post].position()) <= throw { @hook(post) }
  heading = @errand.map(post => Steering.toward(@posts[post].position())) else steering
  @runner.velocity = @estate.hazards.bounce(from, @runner.velocity, @clock.since_first_move)
  @runner.step(heading, @estate.hazards.grip_at(from), seconds)
  if @runner.taut_ring() is some(ring) and ring_before == ring and from != @runner.position() {
    @grooves.carve(ring, from, @runner.position())
    @grooves.silt_up(@rings())
  }
}
