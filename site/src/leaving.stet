// A survey isn't saved, so each way of leaving one asks first if there's work to lose.
import router
import widgets/dialog
import ./game
import ./steering

const question = "Leave this survey unfinished?"

pub live has_work = game.phase == :surveying and game.survey.has_work()

// Returns false, and gives the keys back to the map, if she chooses to stay.
pub fn confirm() -> Bool {
  steering.release_all()
  leaves = await dialog.confirm(question, accept: "Leave", decline: "Stay")
  if not leaves { Window.focus("map") }
  leaves
}

// The browser does the asking for a reload, or for another page.
task guard_work {
  run while @has_work

  await router.ask_before_leaving(question)
}
