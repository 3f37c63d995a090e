// The game that's being played, and the loop that moves it on.
import ./flood
import ./master
import ./pose { Pose }
import ./steering
import ./survey { Survey }
import ./verdict { Verdict }

pub type Phase = watching | surveying | judged(Verdict)

pub var phase = Phase.watching
pub var survey = Survey(flood.recede(:abu, 3))
pub var pose = Pose {}

pub live held_rope = @survey.runner.tether.rope

pub fn start() {
  lay_out_land()
  steering.release_all()
  @phase = :surveying
  Window.focus("map")
}

fn lay_out_land() {
  @survey = Survey(flood.recede(:abu, 3))
  @pose = Pose {}
}

pub fn work_rope() { @survey.work_rope() }
pub fn lock_at(knots: Int) { @survey.lock_at(knots) }
pub fn pay_out(knots: Int) { lock_at((@held_rope?.knots else return) + knots) }
pub fn pull_stake() { @survey.pull_stake() }
pub fn send_to(post: Size) { @survey.send_to(post) }
pub fn cancel_errand() { @survey.cancel_errand() }

// Once the last stake is in, the same control calls the farmers.
pub fn stake_or_finish() {
  if not @survey.is_complete() { return @survey.drop_stake() }
  @phase = :judged(Verdict(@survey.estate, @survey.posts))
}

task play {
  run while @phase is not :judged(_)

  var last_frame = await Window.next_frame()
  loop {
    now = await Window.next_frame()

    // A hidden tab gets no frames, so a long gap counts as a short one.
    advance(min(now - last_frame, 100.0) / 1000.0)
    last_frame = now
  }
}

fn advance(seconds: F64) {
  heading = if @phase == :watching { master.act(edit @survey) } else { steering.wanted }
  @survey.advance(heading, seconds)
  @pose.follow(@survey.runner, seconds)
}

task repeat_demonstration {
  run while @phase == :watching and @survey.is_complete()

  await sleep(3s)
  lay_out_land()
}
