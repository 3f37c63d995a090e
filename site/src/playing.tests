// What page tests do to play the game, and to read its map back.
import test_tabs { BrowserTab, css, open_tab, wait }
import ./flood
import ./vector { Vector }

pub fn map() -> Text { css("#map") }

// Where the first village's four stones and two lost corners truly are.
pub fn abu() -> List<Vector> {
  flood.recede(:abu, 3).record.landmarks.map(landmark => landmark.spot.position())
}

// A rival of two scarabs in 0:31, with stakes at (5, 14) and (13, 12.6).
pub const the_link = "/?flood=abu-3&rival=50000-140000-12-130000-126000-31"

// She skids the same at any frame rate, and fewer frames are quicker to test.
pub fn open(address: Str) -> BrowserTab {
  tab = open_tab(address)
  tab.set_frame_rate(10)
  tab
}

pub fn start() -> BrowserTab {
  tab = open("/")
  tab.click("Take the rope")
  tab
}

// Reads back where a figure is drawn.
pub fn position_of(tab: BrowserTab, selector: Str) -> Vector {
  transform = tab.attribute(css(selector), "transform") else panic("it isn't placed")
  read_pair(transform.replace("translate(", "").cut(')').0)
}

pub fn read_pair(text: Str) -> Vector {
  numbers = text.split(',').list().filter_map(number => number.to_float())
  Vector { x: numbers[0], y: numbers[1] }
}

pub fn surveyor(tab: BrowserTab) -> Vector { position_of(tab, ".surveyor") }

pub fn run_to(tab: BrowserTab, x: F64, y: F64) {
  tab.point_at(map(), x, y)
  tab.pointer_down()
  wait(6s)
  tab.pointer_up()
}

// Starts the clock, and leaves it halfway through its first second.
pub fn set_off(tab: BrowserTab) {
  wait(1s)
  tab.key_down("right")
  wait(500ms)
  tab.key_up("right")
}

pub fn is_at_rest(tab: BrowserTab) -> Bool {
  before = surveyor(tab)
  wait(200ms)
  surveyor(tab) == before
}

pub fn hook(tab: BrowserTab, post: Int) {
  foot = position_of(tab, ".post-{post}")
  tab.point_at(map(), foot.x, foot.y - 0.5)
  tab.pointer_down()
  tab.pointer_up()
  wait(4s)
}

// The corners in a polygon's points, or in one piece of a path.
pub fn corners_in(text: Str) -> List<Vector> {
  text.split(' ').list().filter(word => word.has(',')).map(read_pair)
}

pub fn drawn(tab: BrowserTab, selector: Str, attribute: Str) -> Text {
  tab.attribute(css(selector), attribute) else panic("it isn't drawn")
}

// The arguments of one step of a transform, such as the one that begins "rotate(".
pub fn numbers_after(opening: Str, transform: Str) -> List<F64> {
  rest = transform.cut_text(opening).1 else panic("it has no such step")
  rest.cut(')').0.split(' ').list().filter_map(number => number.to_float())
}

// Where on the map the middle of each match really shows, after every transform and style.
pub fn seen_at(tab: BrowserTab, selector: Str) -> List<Vector> {
  frame = tab.bounding_box(map())
  view_box = drawn(tab, "#map", "viewBox").split(' ').list().filter_map(word => word.to_float())
  tab.bounding_boxes(css(selector)).map(box => {
    pixels = Vector { x: box.x + box.width / 2.0 - frame.x, y: box.y + box.height / 2.0 - frame.y }
    Vector { x: view_box[0], y: view_box[1] } + pixels * (view_box[2] / frame.width)
  })
}

pub fn stake_and_finish(tab: BrowserTab, stakes: [Vector]) {
  for stake in stakes {
    run_to(tab, stake.x, stake.y)
    tab.click("Drop stake")
  }

  wait(1s)
  tab.click("Call farmers")
}

// Stakes Abu's two corners by the river, which earns nothing.
pub fn botch(tab: BrowserTab) {
  tab.press("enter")
  tab.key_down("down")
  wait(1s)
  tab.key_up("down")
  tab.press("enter")
  wait(1s)
}

// Surveys Iunu so unevenly that its eight farmers lose different amounts, and feel every mood.
pub fn upset_iunu() -> BrowserTab {
  tab = start()
  tab.click("Survey Iunu")
  stakes = [
    (18.7, 16.5), (7.1, 15.0), (2.6, 8.5), (7.7, 2.8), (17.7, 3.3),
    (19.5, 6.5), (7.2, 9.1), (13.8, 4.5), (18.4, 9.4), (3.5, 13.5),
  ]
  stake_and_finish(tab, stakes.map(((x, y)) => Vector { x, y }))
  tab
}
