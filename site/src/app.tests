import test_tabs { BrowserTab, becomes_true, css, open_tab, wait }
import ./flood
import ./vector { Vector }

with test_tabs

fn map() -> Text { css("#map") }

// Where the first village's four stones and two lost corners truly are.
fn abu() -> List<Vector> {
  flood.recede(:abu, 3).record.landmarks.map(landmark => landmark.spot.position())
}

// She skids the same at any frame rate, and fewer frames are quicker to test.
fn start() -> BrowserTab {
  tab = open_tab("/")
  tab.set_frame_rate(10)
  tab.click("Take the rope")
  tab
}

// Reads back where a figure is drawn.
fn position_of(tab: BrowserTab, selector: Str) -> Vector {
  transform = tab.attribute(css(selector), "transform") else panic("it isn't placed")
  read_pair(transform.replace("translate(", "").cut(')').0)
}

fn read_pair(text: Str) -> Vector {
  numbers = text.split(',').list().filter_map(number => number.to_float())
  Vector { x: numbers[0], y: numbers[1] }
}

fn surveyor(tab: BrowserTab) -> Vector { position_of(tab, ".surveyor") }

fn run_to(tab: BrowserTab, x: F64, y: F64) {
  tab.point_at(map(), x, y)
  tab.pointer_down()
  wait(6s)
  tab.pointer_up()
}

fn is_at_rest(tab: BrowserTab) -> Bool {
  before = surveyor(tab)
  wait(200ms)
  surveyor(tab) == before
}

test "she runs to where the pointer is held, and ignores one that only hovers" {
  tab = start()
  run_to(tab, 9.0, 8.0)
  tab.point_at(map(), 20.0, 2.0)
  wait(1s)
  expect surveyor(tab).distance_to(Vector { x: 9.0, y: 8.0 }) < 0.05
}

test "she skids on after a key is let go, until she digs her heels in" {
  tab = start()
  key = each("right", "d")
  tab.key_down(key)
  wait(1s)
  tab.key_up(key)
  expect not is_at_rest(tab)
  tab.key_down("shift")
  wait(250ms)
  expect is_at_rest(tab) and surveyor(tab).x > 6.0 and surveyor(tab).y == 9.0
}

test "an interrupted touch stops steering her" {
  tab = start()
  tab.finger_down(map(), 25.0, 9.0)
  wait(300ms)
  tab.cancel_touch()
  wait(1500ms)
  expect is_at_rest(tab) and surveyor(tab).x < 8.0
}

fn hook(tab: BrowserTab, post: Int) {
  foot = position_of(tab, ".post-{post}")
  tab.point_at(map(), foot.x, foot.y - 0.5)
  tab.pointer_down()
  tab.pointer_up()
  wait(4s)
}

// The points that the drawn groove passes through.
fn groove_points(tab: BrowserTab) -> List<Vector> { corners_in(drawn(tab, ".groove", "d")) }

test "the rope is hooked, paid out, locked and let go from the keyboard" {
  tab = start()
  expect tab.is_disabled("Hook")
  stone = position_of(tab, ".post-3")
  run_to(tab, stone.x + 2.0, stone.y)
  tab.press("space")
  run_to(tab, stone.x + 5.5, stone.y)
  expect tab.texts(css(".count")) == ["6"] and tab.count(css(".rope-knot")) == 6

  tab.key_down("space")
  tab.key_repeat("space")
  tab.key_up("space")
  for key in ["e", "q", "q"] { tab.press(key) }
  run_to(tab, stone.x + 8.0, stone.y)
  expect surveyor(tab).distance_to(stone).is_near(5.0, 0.002)
  expect tab.texts(css(".knot[aria-pressed=true]")) == ["5"] and tab.count(css(".knot.out")) == 5

  tab.press("space")
  expect tab.count(css(".rope-knot")) == 0
}

test "a swing carves an arc, which is colored only at the recorded length" {
  tab = start()
  stone = position_of(tab, ".post-3")
  hook(tab, 3)
  expect tab.texts(css(".knot.recorded")) == ["11"]
    and tab.texts(css(".post-3 .distance")) == ["11"]
  tab.click("Lock at knot 10")
  run_to(tab, 17.0, stone.y)
  expect tab.count(css(".furrow")) == 1 and tab.count(css(".groove")) == 0

  tab.click("Lock at knot 11")
  run_to(tab, 17.0, stone.y)
  run_to(tab, stone.x, 17.0)
  points = groove_points(tab)
  expect points.all(point => point.distance_to(stone).is_near(11.0, 0.002))
  expect points[0].distance_to(stone + Vector { x: 11.0 }) < 0.1
  expect stone.x - 2.5 < points[3].x < stone.x
}

test "the rope has no knot before its first or after its last" {
  tab = start()
  hook(tab, 3)
  for (knots, key) in [(1, "q"), (14, "e")] {
    tab.click("Lock at knot {knots}")
    tab.press(key)
    expect tab.count(css(".rope-knot")) == knots
  }
}

test "a second finger works the rope once, while the first steers" {
  tab = start()
  hook(tab, 3)
  tab.finger_down(map(), 10.0, 12.0)
  wait(500ms)
  tab.finger_down("Lock", 20.0, 20.0, finger: 2)
  tab.finger_up(finger: 2)
  expect tab.is_enabled("Let go")
}

test "a stake goes in once at her feet, and can be pulled up" {
  tab = start()
  tab.press("enter")
  tab.press("enter")
  expect tab.count(css(".post")) == 5 and position_of(tab, ".post-4") == surveyor(tab)
  tab.press_in("Pull up the last stake", "enter")
  expect tab.count(css(".post")) == 4 and tab.is_disabled("Pull up the last stake")
}

test "the record shows each corner's distances in turn" {
  tab = start()
  expect tab.texts(css(".measures span"))
    == ["11 knots from the Eye stone", "12 knots from the Ankh stone"]
  expect tab.has_text(css(".advice"), "Hook the rope on the Eye stone.")
  tab.click("Drop stake")
  expect tab.is_visible("Corner 2 of 2")
  expect tab.texts(css(".measures span")) == ["8 knots from stake 1", "14 knots from the Eye stone"]
  tab.click("Hook")
  expect tab.texts(css(".hooked span")) == ["8 knots from stake 1"]
  expect tab.has_text(css(".advice"), "lock the rope at 8 knots")
}

// The corners in a polygon's points, or in one piece of a path.
fn corners_in(text: Str) -> List<Vector> {
  text.split(' ').list().filter(word => word.has(',')).map(read_pair)
}

fn area_of(corners: [Vector]) -> F64 {
  var doubled = 0.0
  for i, corner in corners {
    next = corners[(i + 1) % corners.size]
    doubled += corner.x * next.y - next.x * corner.y
  }

  doubled.abs() / 2.0
}

fn drawn(tab: BrowserTab, selector: Str, attribute: Str) -> Text {
  tab.attribute(css(selector), attribute) else panic("it isn't drawn")
}

fn stake_and_finish(tab: BrowserTab, stakes: [Vector]) {
  for stake in stakes {
    run_to(tab, stake.x, stake.y)
    tab.click("Drop stake")
  }

  tab.click("Call farmers")
}

test "stakes on the true corners delight everyone" {
  tab = start()
  stake_and_finish(tab, abu()[4..])
  expect tab.texts(css(".mood"))
    == ["Nebet is delighted", "Paneb is delighted", "The goatherd is delighted"]
  expect tab.texts(css(".total")) == ["0.0 square knots lost in all."]
  expect tab.name_of(css("aside .scarabs")) == "3 of 3 scarabs, and the sun"

  // The verdict is final.
  tab.press("z")
  expect tab.count(css(".post")) == 6
}

test "a corner that's staked short costs its farmer a triangle" {
  tab = start()
  [_, _, ankh, eye, west, middle] = abu() else panic("Abu has six landmarks")
  short = west + (eye - west) * 0.25
  stake_and_finish(tab, [short, middle])

  lost = area_of([west, short, middle])
  figure = lost.to_fixed(1)
  expect tab.texts(css(".areas"))
    == ["Lost {figure}, gained 0.0", "Lost 0.0, gained 0.0", "Lost 0.0, gained {figure}"]
  expect tab.texts(css(".mood"))
    == ["Nebet is angry", "Paneb is delighted", "The goatherd is delighted"]
  expect tab.texts(css("q"))[0] == "That was a whole winter's barley!"
  expect tab.texts(css(".villager text"))[..4] == ["Nebet", "lost {figure}", "Paneb", "lost 0.0"]
  expect tab.texts(css(".total"))
    == ["{figure} square knots lost in all. The next scarab takes 10.0 or less."]
  expect tab.count(css("aside .earned")) == 1

  var red = 0.0
  for piece in drawn(tab, ".lost-0", "d").split('Z') { red += area_of(corners_in(piece)) }
  expect red.is_near(lost, 0.05)

  for (selector, corner) in [("#crop-0 + .true-field", west), (".lost-2 + .staked-field", short)] {
    outline = corners_in(drawn(tab, selector, "points"))
    for i, expected in [eye, ankh, middle, corner] {
      expect outline[i].distance_to(expected) < 0.02
    }
  }
}

test "the master demonstrates until the player takes over, on fresh mud" {
  set_time_limit(120s)
  tab = open_tab("/")
  tab.set_frame_rate(20)
  expect becomes_true(60s, () => tab.count(css(".post")) == 6)
  expect becomes_true(20s, () => tab.count(css(".post")) == 5)
  tab.press("z")
  expect tab.count(css(".post")) == 5 and tab.count(css(".furrow")) > 0
  tab.press("enter")
  expect tab.is_visible("Corner 1 of 2") and tab.count(css(".furrow")) == 0 and is_at_rest(tab)
  expect tab.is_focused(map())
}

test "a best survey is remembered, and play resumes at the next village" {
  tab = start()
  hook(tab, 3)
  wait(500ms)
  stake_and_finish(tab, abu()[4..])
  expect tab.texts(css(".time")) == ["It took 0:16. You beat the sun!"]
  tab.click("On to Nekhen")
  expect tab.is_visible("Corner 1 of 4")
  tab.reload()
  expect tab.name_of(css("#best-abu")) == "3 of 3 scarabs, and the sun"
  expect tab.name_of(css("#best-nekhen")) == "0 of 3 scarabs"
  tab.click("Take the rope")
  expect tab.is_visible("Corner 1 of 4")
}

test "the sun waits for her first move, and a survey after dark still counts" {
  tab = start()
  wait(5s)
  expect tab.is_visible("1:15 to sunset")
  hook(tab, 3)
  wait(10.5s)
  expect tab.is_visible("1:01 to sunset")
  wait(61s)
  expect tab.is_visible("The sun has set")
  stake_and_finish(tab, abu()[4..])
  expect tab.name_of(css("aside .scarabs")) == "3 of 3 scarabs"
  expect tab.has_text(css(".time"), "Beat 1:15 for the sun.")
}

test "leaving a survey half done asks first" {
  tab = start()
  tab.click("Drop stake")
  tab.click("Survey Iunu")
  tab.click("Stay")
  expect tab.is_visible("Corner 2 of 2") and tab.is_focused(map())
  tab.click("Survey Iunu")
  tab.click("Leave")
  expect tab.is_visible("Corner 1 of 10")
}

test "another flood brings other fields, even if the score couldn't be saved" {
  tab = start()
  tab.set_storage_full(each(false, true))
  stake_and_finish(tab, [Vector { x: 20.0, y: 1.0 }, Vector { x: 1.0, y: 17.0 }])
  expect tab.is_visible("Uproar in the village")
  tab.click("Flood it again")
  expect tab.is_visible("Corner 1 of 2")
    and position_of(tab, ".post-0").distance_to(abu()[0]) > 0.01
}

test "turning the sound off lasts, and leaves Space to the rope" {
  tab = start()
  tab.click("Drop stake")
  tab.click("Sound")
  tab.press("space")
  expect tab.is_enabled("Lock")
  tab.reload()
  expect tab.attribute("Sound", "aria-pressed") == "false"
}
