// The game that's being played, and the loop that moves it on.
import router
import storage
import widgets/dialog
import ./finish { Finish }
import ./flood { Flood, FloodNumber }
import ./link
import ./master
import ./pose { Pose }
import ./progress { Progress, Revealed, Score }
import ./race { Race }
import ./steering
import ./survey { Survey }
import ./verdict { Verdict }
import ./village { Village }

const leaving_question = "Leave this survey unfinished?"

// The master shows her skill on other fields than the player will get.
const opening_flood = Flood { village: :abu, number: 144 }

pub type Phase = watching | surveying | judged(Finish)

pub var phase = Phase.watching
pub var current_flood = opening_flood
pub var survey = opening_scene()
pub var pose = Pose {}
pub var is_friendly = false
pub var rival: Finish? = none
pub var is_link_damaged = false

live saved = storage.slot("progress", Progress {})
live revealed = storage.slot("revealed", Revealed {})

pub live village = @current_flood.village
pub live progress = @saved.value
pub live seconds_taken = @survey.clock.reading()
pub live held_rope = @survey.runner.tether.rope

pub live race_so_far =
  @rival.map(against => Race(against, @survey.posts.stake_times, @seconds_taken))

// The master's fields are shown as soon as she has finished, and the player's once they're judged.
pub live shown_verdict: Verdict? = match @phase {
  :judged(finished) => finished.verdict
  :watching if @is_complete => Verdict(@estate, @posts)
  else => none
}

// These change far less often than the survey does, so a verdict isn't worked out on every frame.
live estate = @survey.estate
live posts = @survey.posts.spots
live is_complete = @survey.is_complete()

// A survey isn't saved, so each way of leaving one asks first if this is true.
live has_work = @phase == :surveying and @survey.has_work()

// The page opens with the master in mid-swing.
fn opening_scene() -> Survey { master.survey_for(opening_flood.estate(), 9.0) }

pub fn take_the_rope() { start(@progress.next_village()) }

pub action travel(to: Village) {
  skip if running

  if @has_work {
    steering.release_all()
    if not await dialog.confirm(leaving_question, accept: "Leave", decline: "Stay") {
      return Window.focus("map")
    }
  }

  start(to)
}

task guard_work {
  run while @has_work

  await router.ask_before_leaving(leaving_question)
}

fn has_link() -> Bool {
  router.query("flood") is not none or router.query("rival") is not none
}

task follow_link {
  if not has_link() { return }
  if link.read(router.query("flood"), router.query("rival")) is some(found) {
    against = found.rival.map(stakes => Finish(found.flood.estate(), stakes))
    begin(found.flood, friendly: true, against)
  } else {
    @is_link_damaged = true
  }
}

// Starts an ordinary survey. Once a verdict has given the first flood's corners away, each visit
// brings a new one.
pub fn start(chosen: Village) {
  if has_link() { router.replace("/") }
  is_first = @progress.best(chosen) is none and not @revealed.value.has(chosen)
  begin(Flood { village: chosen, number: if is_first { chosen.seed } else { random_number() } })
}

pub fn rematch() {
  :judged(finished) = @phase else return
  begin(@current_flood, friendly: true, @rival else finished)
}

fn begin(chosen: Flood, friendly: Bool = false, take against: Finish? = none) {
  lay_out_land(chosen)
  @is_friendly = friendly
  @rival = against
  steering.release_all()
  @phase = :surveying
  Window.focus("map")
}

fn random_number() -> FloodNumber { Random.below(1_000_000_000) }

fn lay_out_land(chosen: Flood) {
  @current_flood = chosen
  @survey = Survey(chosen.estate())
  @pose = Pose {}
}

pub fn work_rope() { @survey.work_rope() }
pub fn lock_at(knots: Int) { @survey.lock_at(knots) }
pub fn pay_out(knots: Int) { lock_at((@held_rope?.knots else return) + knots) }
pub fn pull_stake() { @survey.pull_stake() }
pub fn put_back() { @survey.put_back() }
pub fn send_to(post: Size) { @survey.send_to(post) }
pub fn cancel_errand() { @survey.cancel_errand() }

// Once the last stake is in, the same control calls the farmers.
pub fn stake_or_finish() {
  if @is_complete {
    if not settle.running { call_farmers() }
  } else {
    @survey.drop_stake()
    settle()
  }
}

// A verdict is final, so a double press on the last stake mustn't ask for one.
action settle() {
  restart if running

  await sleep(500ms)
}

fn call_farmers() {
  finished = Finish(@survey.estate, @survey.stakes())
  surveyed = @current_flood
  @phase = :judged(finished)
  if @is_friendly {
    @revealed.change(it => it.add(surveyed))
  } else {
    save_best(surveyed.village, finished.score)
  }
}

// app.stet claims that nothing else adds to the bests.
pub fn save_best(surveyed: Village, score: Score) {
  proved require not @is_friendly

  @saved.change(it => it.add(surveyed, score))
}

task play {
  run while @phase is not :judged(_) and not travel.running

  var last_frame = await Window.next_frame()
  loop {
    now = await Window.next_frame()

    // A hidden tab gets no frames, so a long gap counts as a short one.
    advance(min(now - last_frame, 100.0) / 1000.0)
    last_frame = now
  }
}

fn advance(seconds: F64) {
  if @phase == :watching and Window.matches_media("(prefers-reduced-motion: reduce)") { return }
  heading = if @phase == :watching { master.act(edit @survey) } else { steering.wanted }
  @survey.advance(heading, seconds)
  @pose.follow(@survey.runner, seconds)
}

task repeat_demonstration {
  run while @phase == :watching and @survey.is_complete()

  await sleep(6s)
  lay_out_land(Flood { village: :abu, number: random_number() })
}
