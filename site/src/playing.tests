// What page tests do to play the game.
import test_tabs { BrowserTab, becomes_true, open_blank_tab, open_tab, role, wait }
import ./helpers { abu_flood, iunu_stakes, lost_corners, true_spots }
import ./land { Spot }
import ./reading { map, position_of_post }
import ./vector { Vector }

// Where the four stones and two lost corners of Abu's first flood truly are.
pub fn abu_landmarks() -> List<Vector> {
  true_spots(abu_flood.estate()).map(spot => spot.position())
}

pub fn in_abu(post: Int) -> Vector { abu_landmarks()[post] }

pub fn abu_corners() -> List<Vector> {
  lost_corners(abu_flood.estate()).map(corner => corner.spot.position())
}

// A rival of two scarabs in 0:31, with stakes at (5, 14) and (13, 12.6).
pub const the_link = "/?flood=abu-3&rival=50000-140000-12-130000-126000-31"

// She skids the same at any frame rate, and fewer frames are quicker to test.
pub fn open(address: Str) -> BrowserTab {
  tab = open_tab(address)
  tab.set_frame_rate(10)
  tab
}

// The window has this size before the page loads.
pub fn open_in_window(address: Str, width: Int, height: Int) -> BrowserTab {
  tab = open_blank_tab()
  tab.resize(width, height)
  tab.visit(address)
  tab.set_frame_rate(10)
  tab
}

pub fn start() -> BrowserTab {
  tab = open("/")
  tab.click("Take the rope")
  tab
}

pub fn open_iunu() -> BrowserTab {
  tab = start()
  tab.click("Survey Iunu")
  tab
}

pub fn run_to(tab: BrowserTab, x: F64, y: F64) {
  tab.point_at(map(), x, y)
  tab.pointer_down()
  wait(6s)
  tab.pointer_up()
}

// Starts the clock, and leaves it halfway through its first second.
pub fn set_off(tab: BrowserTab) {
  wait(1s)
  tab.key_down("right")
  wait(500ms)
  tab.key_up("right")
}

pub fn hook(tab: BrowserTab, post: Int) {
  foot = position_of_post(tab, post)
  tab.point_at(map(), foot.x, foot.y - 0.5)
  tab.pointer_down()
  tab.pointer_up()
  wait(4s)
}

pub fn stake_and_finish(tab: BrowserTab, stakes: [Vector]) {
  for stake in stakes {
    run_to(tab, stake.x, stake.y)
    tab.click("Drop stake")
  }

  wait(1s)
  tab.click("Call farmers")
}

// Runs east, and drops a stake as soon as there's room for one.
pub fn stake_on_the_run(tab: BrowserTab) {
  tab.key_down("right")
  expect becomes_true(5s, () => tab.is_enabled("Drop stake"))
  tab.press("enter")
  tab.key_up("right")
}

// Leaves her ready to call the farmers.
pub fn stake_all_on_the_run(tab: BrowserTab) {
  while not tab.is_visible("Call farmers") { stake_on_the_run(tab) }
  wait(1s)
}

// Stakes Abu's two corners by the river, which earns nothing.
pub fn botch(tab: BrowserTab) {
  tab.press("enter")
  tab.key_down("down")
  wait(1s)
  tab.key_up("down")
  tab.press("enter")
  wait(1s)
}

// Surveys Iunu so unevenly that its eight farmers lose different amounts, and feel every mood.
pub fn upset_iunu() -> BrowserTab {
  tab = open_iunu()
  stakes = [
    (18.7, 16.5), (7.1, 15.0), (2.6, 8.5), (7.7, 2.8), (17.7, 3.3),
    (19.5, 6.5), (7.2, 9.1), (13.8, 4.5), (18.4, 9.4), (3.5, 13.5),
  ]
  stake_and_finish(tab, stakes.map(((x, y)) => Vector { x, y }))
  tab
}

// Presses the button, and gives the path and query of the link that's copied.
pub fn challenge_from(tab: BrowserTab) -> Text {
  expect tab.count(role(:field)) == 0
  tab.click("Challenge a friend")
  copied = tab.copied() else panic("nothing was copied")
  expect tab.value("Your link") == copied and tab.is_visible("The link is copied.")
  (origin, some(rest)) = copied.cut_text("/?") else panic("it has no query")
  expect origin.starts_with("http")
  "/?{rest}"
}

pub fn stake_iunu_with(tab: BrowserTab, slips: [(Int, Spot)]) {
  stake_and_finish(tab, iunu_stakes(slips).map(spot => spot.position()))
}
