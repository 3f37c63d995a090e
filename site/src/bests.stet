// What the browser keeps of finished surveys.
import storage
import ./flood { Flood }
import ./game
import ./progress { Progress, Revealed, Score }
import ./village { Village }

live saved = storage.slot("progress", Progress {})
live revealed = storage.slot("revealed", Revealed {})

pub live progress = @saved.value

// A verdict gives a flood's corners away, whether it was a friendly's or not.
pub fn is_first_flood_used(village: Village) -> Bool {
  @progress.best(village) is not none or @revealed.value.has(village)
}

pub fn note_verdict(surveyed: Flood, score: Score) {
  if game.is_friendly {
    @revealed.change(it => it.add(surveyed))
  } else {
    save_best(surveyed.village, score)
  }
}

// app.stet claims that nothing else adds to the bests.
pub fn save_best(surveyed: Village, score: Score) {
  proved require not game.is_friendly

  @saved.change(it => it.add(surveyed, score))
}
