import test_tabs { BrowserTab, css, wait }
import ../helpers { eye_stone, stake_1 }
import ../playing { botch, hook, open_in_window, run_to, start }
import ../reading {
  corners_in, drawn, map, position_of_post, post_selector, stakes_in_abu, surveyor,
}
import ../vector { Vector }

with test_tabs

// The points that the drawn groove passes through.
fn groove_points(tab: BrowserTab) -> List<Vector> { corners_in(drawn(tab, ".groove", "d")) }

test "the rope is hooked, paid out, locked and let go from the keyboard" {
  set_time_limit(3m)
  tab = start()
  expect tab.is_disabled("Hook")
  stone = position_of_post(tab, eye_stone)
  run_to(tab, stone.x + 2.0, stone.y)
  tab.press("space")
  run_to(tab, stone.x + 5.5, stone.y)
  expect tab.texts(css(".count")) == ["6"] and tab.count(css(".rope-knot")) == 6

  tab.key_down("space")
  tab.key_repeat("space")
  tab.key_up("space")
  for key in ["e", "q", "q"] { tab.press(key) }
  run_to(tab, stone.x + 8.0, stone.y)
  expect surveyor(tab).distance_to(stone).is_near(5.0, 0.002)
  expect tab.texts(css(".knot[aria-pressed=true]")) == ["5"] and tab.count(css(".knot.out")) == 5

  tab.press("space")
  expect tab.count(css(".rope-knot")) == 0
}

test "a swing carves an arc, which is colored only at the recorded length" {
  set_time_limit(3m)
  tab = start()
  stone = position_of_post(tab, eye_stone)
  hook(tab, eye_stone)
  expect tab.texts(css(".knot.recorded")) == ["11"]
    and tab.texts(css("{post_selector(eye_stone)} .distance")) == ["11"]
  tab.click("Lock at knot 10")
  run_to(tab, 17.0, stone.y)
  expect tab.count(css(".furrow")) == 1 and tab.count(css(".groove")) == 0

  tab.click("Lock at knot 11")
  run_to(tab, 17.0, stone.y)
  run_to(tab, stone.x, 17.0)
  expect drawn(tab, ".groove", "d").contains(" A 11 11 0 0 1 ")
  points = groove_points(tab)
  expect points.all(point => point.distance_to(stone).is_near(11.0, 0.002))
  expect points[0].distance_to(stone + Vector { x: 11.0 }) < 0.1
  expect stone.x - 2.5 < points[3].x < stone.x
}

test "the rope has no knot before its first or after its last" {
  set_time_limit(3m)
  tab = start()
  hook(tab, eye_stone)
  for (knots, key) in [(1, "q"), (14, "e")] {
    tab.click("Lock at knot {knots}")
    tab.press(key)
    expect tab.count(css(".rope-knot")) == knots
  }
}

// What the other hand does while a finger presses a control.
type OtherHand = nothing | holds_mouse | holds_map | leaves_map | lands_on_map | rests_on_title

test "a finger works a control just once, whatever the other hand does" {
  set_time_limit(6m)
  other = each(OtherHand.all)
  tab = start()
  if each(false, true) {
    hook(tab, eye_stone)
  } else {
    tab.press("enter")
    tab.press("space")
  }

  match other {
    :holds_mouse => {
      tab.point_at(map(), 3.0, 12.0)
      tab.pointer_down()
    }
    :holds_map | :leaves_map => tab.finger_down(map(), 3.0, 12.0, finger: 2)
    :rests_on_title => tab.finger_down(css("h1"), 5.0, 5.0, finger: 2)
    :nothing | :lands_on_map => {}
  }

  wait(each(0ms, 500ms))
  tab.finger_down("Lock", 20.0, 20.0)
  if other == :leaves_map { tab.finger_up(finger: 2) }
  if other == :lands_on_map { tab.finger_down(map(), 3.0, 12.0, finger: 2) }
  tab.finger_up()
  expect tab.is_enabled("Let go")
  wait(500ms)
  expect tab.name_of(css(".work")) == "Let go"

  // The mouse still works it afterward.
  if other == :holds_mouse { tab.pointer_up() }
  tab.click("Let go")
  expect tab.name_of(css(".work")) == "Hook"
}

test "a finger that slides off a control, or scrolls the page from it, doesn't work it" {
  tab = start()
  tab.resize(360, 640)
  (x, y) = each((20.0, -200.0), (-100.0, 20.0))
  tab.finger_down("Drop stake", 20.0, 20.0)
  tab.finger_move("Drop stake", x, y)
  tab.finger_up()
  expect stakes_in_abu(tab) == 0
}

test "a stake goes in once at her feet, and can be pulled up" {
  tab = start()
  tab.press("enter")
  tab.press("enter")
  expect stakes_in_abu(tab) == 1 and position_of_post(tab, stake_1) == surveyor(tab)
  tab.press_in("Pull up the last stake", "enter")
  expect stakes_in_abu(tab) == 0 and tab.is_disabled("Pull up the last stake")
}

test "a double press on the last stake doesn't call the farmers" {
  tab = start()
  tab.press("enter")
  tab.key_down("right")
  wait(1s)
  tab.double_click("Drop stake")
  expect tab.is_visible("Every corner is staked")
  wait(1s)
  tab.press("enter")
  expect tab.is_visible("Uproar in the village")
}

test "a tap that calls the farmers leaves the focus on the verdict's heading" {
  tab = start()
  tab.resize(390, 844)
  botch(tab)
  tab.tap("Call farmers")
  wait(1s)
  expect tab.is_visible("Uproar in the village") and tab.is_focused(css("aside hgroup"))
  expect not tab.is_visible(css(".dock"))
  tab.tap("Rematch")
  expect tab.is_visible(css(".dock")) and tab.is_focused(map())
}

test "on a phone, each control shows whole, and none covers another" {
  (width, height) = each((320, 568), (667, 375))
  tab = open_in_window("/", width, height)
  tab.click("Take the rope")
  if each(false, true) { botch(tab) }
  controls = tab.bounding_boxes(css(".dock > *"))
  expect controls.size == 5 and not tab.overflows_horizontally(css("html, .dock, .dock > button"))
  for i, box in controls {
    expect box.x >= 0.0 and box.x + box.width <= F64(width) and box.width >= 44.0
    expect box.y >= 0.0 and box.y + box.height <= F64(height) and box.height >= 44.0
    expect not controls[..i].any(other => other.overlaps(box))
  }
}
