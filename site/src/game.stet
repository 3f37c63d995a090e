// The survey that's on the screen, and what the controls do to it. To start one, see travel.stet.
import ./bests
import ./demonstration { opening_flood, opening_scene }
import ./finish { Finish }
import ./flood { Flood }
import ./master
import ./pose { Pose }
import ./race { Race }
import ./steering
import ./survey { Survey }
import ./verdict { Verdict }

pub type Phase = watching | surveying | judged(Finish)

pub var phase = Phase.watching
pub var current_flood = opening_flood
pub var survey = opening_scene()
pub var pose = Pose {}
pub var is_friendly = false
pub var rival: Finish? = none

pub live village = @current_flood.village
pub live seconds_taken = @survey.clock.reading()
pub live held_rope = @survey.runner.tether.rope

pub live race_so_far =
  @rival.map(against => Race(against, @survey.posts.stake_times, @seconds_taken))

// The master's fields are shown as soon as she has finished, and the player's once they're judged.
pub live shown_verdict: Verdict? = match @phase {
  :judged(finished) => finished.verdict
  :watching if @is_complete => Verdict(@estate, @posts)
  else => none
}

// These change far less often than the survey does, so a verdict isn't worked out on every frame.
live estate = @survey.estate
live posts = @survey.posts.spots
live is_complete = @survey.is_complete()

// Hands the player the rope at once, and asks nothing first.
pub fn start_survey(chosen: Flood, friendly: Bool = false, take against: Finish? = none) {
  show_clean_mud(chosen)
  @is_friendly = friendly
  @rival = against
  steering.release_all()
  @phase = :surveying
  Window.focus("map")
}

// Swaps the land for this flood's, and leaves the rope with whoever has it.
pub fn show_clean_mud(chosen: Flood) {
  @current_flood = chosen
  @survey = Survey(chosen.estate())
  @pose = Pose {}
}

pub fn advance(seconds: F64) {
  heading = if @phase == :watching { master.act(edit @survey) } else { steering.wanted }
  @survey.advance(heading, seconds)
  @pose.follow(@survey.runner, seconds)
}

pub fn work_rope() { @survey.work_rope() }
pub fn lock_at(knots: Int) { @survey.lock_at(knots) }
pub fn pay_out(knots: Int) { lock_at((@held_rope?.knots else return) + knots) }
pub fn pull_stake() { @survey.pull_stake() }
pub fn put_back() { @survey.put_back() }
pub fn send_to(post: Size) { @survey.send_to(post) }
pub fn cancel_errand() { @survey.cancel_errand() }

// Once the last stake is in, the same control calls the farmers.
pub fn stake_or_finish() {
  if @is_complete {
    if not settle.running { call_farmers() }
  } else {
    @survey.drop_stake()
    settle()
  }
}

// A verdict is final, so a double press on the last stake mustn't ask for one.
action settle() {
  restart if running

  await sleep(500ms)
}

fn call_farmers() {
  finished = Finish(@survey.estate, @survey.stakes())
  @phase = :judged(finished)
  bests.note_verdict(@current_flood, finished.score)
}
