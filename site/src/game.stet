// The game that's being played, and the loop that moves it on.
import ./flood
import ./pose { Pose }
import ./steering
import ./survey { Survey }

pub var survey = Survey(flood.recede(:abu, 3))
pub var pose = Pose {}

task play {
  var last_frame = await Window.next_frame()
  loop {
    now = await Window.next_frame()

    // A hidden tab gets no frames, so a long gap counts as a short one.
    advance(min(now - last_frame, 100.0) / 1000.0)
    last_frame = now
  }
}

fn advance(seconds: F64) {
  @survey.advance(steering.wanted, seconds)
  @pose.follow(@survey.runner, seconds)
}
