// The loop that moves the game on, once for each frame.
import ./demonstration
import ./game
import ./travel

task play {
  run while game.phase is not :judged(_) and not travel.visit.running

  var last_frame = await Window.next_frame()
  loop {
    now = await Window.next_frame()

    // A hidden tab gets no frames, so a long gap counts as a short one.
    if not demonstration.is_paused() { game.advance(min(now - last_frame, 100.0) / 1000.0) }
    last_frame = now
  }
}
