// The first screen, on which the master surveys one flood of Abu after another.
import ./flood { Flood }
import ./game
import ./master
import ./survey { Survey }
import ./travel

// The master shows her skill on other fields than the player will get.
pub const opening_flood = Flood { village: :abu, number: 144 }

// The page opens with the master in mid-swing.
pub fn opening_scene() -> Survey { master.survey_for(opening_flood.estate(), 9.0) }

pub fn is_paused() -> Bool {
  game.phase == :watching and Window.matches_media("(prefers-reduced-motion: reduce)")
}

task repeat {
  run while game.phase == :watching and game.survey.is_complete()

  await sleep(6s)
  game.show_clean_mud(travel.random_flood(:abu))
}
