// Follows the link in the page's address, if it has one.
import router
import ./finish { Finish }
import ./game
import ./link

pub var is_link_damaged = false

fn has_link() -> Bool {
  router.query("flood") is not none or router.query("rival") is not none
}

task follow_link {
  if not has_link() { return }
  if link.read(router.query("flood"), router.query("rival")) is some(found) {
    rival = found.rival.map(stakes => Finish(found.flood.estate(), stakes))
    game.start_survey(found.flood, friendly: true, rival)
  } else {
    @is_link_damaged = true
  }
}

pub fn remove_link() {
  if has_link() { router.replace("/") }
}
