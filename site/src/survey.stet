// One village's survey, from the first hook to the last stake. It joins the runner and her rope to
// the posts and the clock, which keep their own rules in posts.stet and stopwatch.stet.
import ./flood { Estate }
import ./grooves { Grooves }
import ./land { Spot, knot }
import ./posts {
  Posts, Stake, are_for, are_kept, has_no_rope, is_dropped, is_finished, is_pulled, is_put_back,
  is_up_to,
}
import ./ring { Ring }
import ./rope { Knots, Rope, Tether, is_given_back, is_same_hold, reaches }
import ./runner { Runner, Steering }
import ./stopwatch { Stopwatch, whole }
import ./vector { Vector }

const start = Spot { x: knot, y: land.height * knot / 2 }

// How far she can throw the rope's loop, in knots.
const throw = 2.5

// Longer steps would make her skid differently on a slow screen.
const longest_step = 0.01

// A recorded distance as she has to measure it, which is from her own stake, right or wrong.
pub data Measure { key post: Size, knots: Knots, ring: Ring }

pub type Survey {
  pub readonly estate: Frozen<Estate>,
  pub readonly runner: Runner,
  pub readonly posts: Posts,
  pub readonly grooves: Grooves = Grooves {},
  pub readonly clock: Stopwatch = Stopwatch(),

  // The post that she has been sent to hook, until she gets there.
  pub readonly errand: Size? = none,
}
  // The posts are those of this estate's record.
  claim are_for(@posts, @estate.record)
  // Her rope is on a post that's standing. While she has one, no other waits to be put back, so one
  // that comes back was her last.
  claim if @runner.tether.rope is some(rope) {
    @posts.spots.has(rope.anchor) and has_no_rope(@posts)
  }
  // She carries no rope on an errand.
  claim if @errand is some(post) { post < @posts.spots.size and @runner.tether.rope is none }
  // The clock counts every second until the last stake, whose time is then the survey's.
  claim is_up_to(@posts, whole(@clock.counted))
  claim if @posts.stake_times.size < @posts.corner_count {
    identical(@clock.counted, @clock.since_first_move)
  } else {
    if @posts.stake_times.last() is some(latest) { latest == whole(@clock.counted) }
  }

pub fn Survey.new(take estate: Estate) -> Survey {
  claim result.posts.pulled.is_empty()

  Survey {
    posts: Posts(estate.record),
    estate: Frozen.of(estate),
    runner: Runner { tether: Tether(start) },
  }
}

pub fn Survey.stake_count(self) -> Int { @posts.stake_count() }
pub fn Survey.is_complete(self) -> Bool { @posts.is_complete() }
pub fn Survey.hooked_post(self) -> Size? { @posts.spots.find(try @runner.tether.rope?.anchor) }

// Whether leaving now would lose anything that she has made.
pub fn Survey.has_work(self) -> Bool {
  @stake_count() > 0 or not @posts.pulled.is_empty() or not @grooves.all.is_empty()
}

pub fn Survey.stakes(self) -> List<Stake> {
  claim result.map(stake => stake.spot) == @posts.spots[@estate.record.stone_count..]
  claim result.map(stake => stake.seconds) == @posts.stake_times
  claim if @is_complete() { is_finished(@estate.record, result) }

  @posts.stakes()
}

// The distances that identify the next corner.
pub fn Survey.measures(self) -> List<Measure> {
  // She's given all of that corner's distances, each from the post that stands for its landmark.
  claim if @estate.record.landmarks.get(@posts.spots.size) is some(next) {
    result.size == next.clues.size
      and (every i, clue in next.clues {
        result[i].post == clue.from
          and result[i].knots == clue.knots
          and clue.from < @posts.spots.size
          and identical(result[i].ring.center, @posts.spots[clue.from].position())
          and identical(result[i].ring.radius, F64(clue.knots))
      })
  } else {
    result.is_empty()
  }

  corner = @estate.record.landmarks.get(@posts.spots.size) else return []
  corner.clues.map(clue => {
    ring = Ring { center: @posts.spots[clue.from].position(), radius: F64(clue.knots) }
    Measure { post: clue.from, knots: clue.knots, ring }
  })
}

pub fn Survey.rings(self) -> List<Ring> { @measures().map(measure => measure.ring) }
pub fn Survey.crossings(self) -> List<Vector> { @grooves.crossings(@rings()) }

pub fn Survey.post_in_reach(self) -> Size? {
  nearest = try @posts.spots.min_by(post => post.squared_distance(@runner.tether.spot))
  gap = nearest.position().distance_to(@runner.position())
  if gap <= throw { @posts.spots.find(nearest) } else { none }
}

// Working the rope and running move no stake.
spec fn keeps_stakes(before: Survey, after: Survey) -> Bool {
  are_kept(before.posts, after.posts, after.runner.tether.rope)
}

// One control hooks the rope, locks it and lets it go, in turn.
pub fn Survey.work_rope(edit self) {
  claim keeps_stakes(old self, self)

  match @runner.tether.rope {
    none => if @post_in_reach() is some(post) { @hook(post) }
    some(rope) if rope.is_locked => @runner.tether.let_go()
    some(rope) => @lock_at(rope.knots)
  }
}

// Does nothing if the rope has no such knot.
pub fn Survey.lock_at(edit self, knots: Int) {
  claim keeps_stakes(old self, self)
  claim if old @runner.tether.rope is some(before) and 1 <= knots <= 14 {
    @runner.tether.rope == Rope { ..before, knots, is_locked: true }
  } else {
    identical(self, old self)
  }

  @runner.tether.lock_at(Knots.of(knots) else return)
}

pub fn Survey.send_to(edit self, post: Size) {
  require post < @posts.spots.size
  claim keeps_stakes(old self, self)

  if @hooked_post() == post { return }
  @runner.tether.let_go()
  @errand = post
}

pub fn Survey.cancel_errand(edit self) {
  claim keeps_stakes(old self, self)

  @errand = none
}

fn Survey.hook(edit self, post: Size) {
  @runner.tether.hook(@posts.spots[post])
  if @runner.tether.rope is not none { @posts.forget_rope() }
  @errand = none
}

pub fn Survey.can_stake(self) -> Bool {
  spec is_clear = every post in @posts.spots { not reaches(post, 1, @runner.tether.spot) }
  claim result == (@posts.spots.size < @estate.record.landmarks.size and is_clear)

  @posts.has_room_at(@runner.tether.spot)
}

// The stake goes in at her feet. She stops there, and lets go of any rope that she had.
pub fn Survey.drop_stake(edit self) {
  claim if old @can_stake() {
    is_dropped(old @posts, @posts, old @runner.tether.spot, whole(old @clock.counted))
  } else {
    identical(self, old self)
  }

  claim identical(@clock, old @clock)

  if not @can_stake() { return }
  @posts.drop(@runner.tether.spot, @clock.reading())
  @runner = Runner { tether: Tether(@runner.tether.spot) }
  @errand = none
}

pub fn Survey.pull_stake(edit self) {
  claim if old @posts.spots.size > @estate.record.stone_count {
    is_pulled(old @posts, @posts, old @runner.tether.rope)
  } else {
    identical(self, old self)
  }

  claim identical(@clock.since_first_move, old @clock.since_first_move)

  // It's still hers to lose.
  claim @has_work() == old @has_work()

  if @stake_count() == 0 { return }
  last = @posts.spots.size - 1
  rope = if @hooked_post() == last { @runner.tether.rope } else { none }
  if rope is not none { @runner.tether.let_go() }
  if @errand == last { @errand = none }
  @posts.pull(rope)
  @clock.count_the_wait()
}

// The stake that was last pulled up goes in again, where it stood but at the present time.
pub fn Survey.put_back(edit self) {
  claim if old @posts.pulled.is_empty() {
    identical(self, old self)
  } else {
    is_put_back(old @posts, @posts, whole(old @clock.since_first_move))
  }

  // She, the arcs and the clock stay as they are.
  claim @runner.tether.spot == old @runner.tether.spot and identical(@grooves, old @grooves)
  claim identical(@clock, old @clock)

  // She only gets a rope that's waiting with this stake, and an errand ends just if one goes back
  // on.
  claim if old @posts.pulled.last()?.rope is some(former) {
    is_given_back(@runner.tether.rope, former, @runner.tether.spot)
      and @errand
        == if reaches(former.anchor, 14, @runner.tether.spot) { none } else { old @errand }
  } else {
    @runner.tether.rope == old @runner.tether.rope and @errand == old @errand
  }

  // It never takes a rope from her.
  claim if old @runner.tether.rope is some(held) { @runner.tether.rope == held }

  rope = @posts.put_back(@clock.reading()) else return
  @runner.tether.hook_again(rope)
  if @runner.tether.rope is not none { @errand = none }
}

pub fn Survey.advance(edit self, steering: Steering, seconds: F64) {
  require seconds >= 0.0

  // No skid, pool or hippo moves a post, takes her off her rope, or makes a locked one slip.
  claim keeps_stakes(old self, self)
  claim if old @errand is none { is_same_hold(old @runner.tether.rope, @runner.tether.rope) }

  // Once she has begun, nothing stops time.
  claim if old @clock.since_first_move > 0.0 {
    identical(@clock.since_first_move, old @clock.since_first_move + seconds)
  }

  if steering is :along(_) | :dig_in { @errand = none }
  steps = (seconds / longest_step).ceil().to_int_clamped(1, 1000)
  for _ in 0..steps { @step(steering, seconds / F64(steps)) }

  if @clock.has_started() or @runner.tether.spot != start {
    @clock.run(seconds, counts: not @is_complete())
  }
}

fn Survey.step(edit self, steering: Steering, seconds: F64) {
  claim keeps_stakes(old self, self)
    and identical(@clock.since_first_move, old @clock.since_first_move)
  claim if old @runner.tether.rope is not none { @runner.tether.rope is not none }
  claim if old @errand is none {
    @errand is none and is_same_hold(old @runner.tether.rope, @runner.tether.rope)
  }

  (from, ring_before) = (@runner.position(), @runner.taut_ring())
  if @errand is some(post) and from.distance_to(@posts.spots[post].position()) <= throw {
    @hook(post)
  }

  heading = @errand.map(post => Steering.toward(@posts.spots[post].position())) else steering
  @runner.velocity = @estate.hazards.bounce(from, @runner.velocity, @clock.since_first_move)
  @runner.step(heading, @estate.hazards.grip_at(from), seconds)
  if @runner.taut_ring() is some(ring) and ring_before == ring and from != @runner.position() {
    @grooves.carve(ring, from, @runner.position())
    @grooves.silt_up(@rings())
  }
}

// Whichever way she runs between pulling up a stake and putting it back, every post ends up where
// it was, no stake's time gets earlier, and the clock has all the time that has passed.
pub proof fn gains_nothing(before: Survey, steering: Steering, wait: F64) {
  require before.stake_count() > 0 and wait >= 0.0

  claim if pulled_and_put_back(before, steering, wait) returns after {
    after.posts.spots == before.posts.spots
      and after.posts.pulled.map(stake => stake.spot)
        == before.posts.pulled.map(stake => stake.spot)
      and (every i, time in before.posts.stake_times { after.posts.stake_times[i] >= time })
      and after.clock.counted >= before.clock.counted
      and (if before.clock.since_first_move > 0.0 {
        identical(after.clock.counted, before.clock.since_first_move + wait)
      })
  }
}

fn pulled_and_put_back(before: Survey, steering: Steering, wait: F64) -> Survey {
  require wait >= 0.0

  var survey = before
  survey.pull_stake()
  survey.advance(steering, wait)
  survey.put_back()
  survey
}
