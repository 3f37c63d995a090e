// What a view calls to start a survey: `visit` for an ordinary one, or `rematch` for a friendly.
import ./address
import ./bests
import ./flood { Flood }
import ./game
import ./leaving
import ./village { Village }

// It's only left running while it asks whether to leave a survey that's half done.
pub action visit(village: Village) {
  skip if running

  if leaving.has_work and not await leaving.confirm() { return }
  address.remove_link()
  is_used = bests.is_first_flood_used(village)
  game.start_survey(if is_used { random_flood(village) } else { Flood.first(village) })
}

pub fn visit_next_village() { visit(bests.progress.next_village()) }

pub fn rematch() {
  :judged(finished) = game.phase else return
  game.start_survey(game.current_flood, friendly: true, game.rival else finished)
}

pub fn random_flood(village: Village) -> Flood {
  Flood { village, number: Random.below(1_000_000_000) }
}
