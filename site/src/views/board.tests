import test_tabs { css, wait }
import ../helpers { ankh_stone, eye_stone, sun_stone, water_stone }
import ../playing { abu_landmarks, run_to, stake_on_the_run, start }
import ../reading { corners_in, drawn, is_at_rest, map, position_of, post_selector, surveyor }
import ../vector { Vector }

with test_tabs

test "she runs to where the pointer is held, and ignores one that only hovers" {
  set_time_limit(3m)
  tab = start()
  run_to(tab, 9.0, 8.0)
  tab.point_at(map(), 20.0, 2.0)
  wait(1s)
  expect surveyor(tab).distance_to(Vector { x: 9.0, y: 8.0 }) < 0.05
}

test "she skids on after a key is let go, until she digs her heels in" {
  tab = start()
  key = each("right", "d")
  tab.key_down(key)
  wait(1s)
  tab.key_up(key)
  expect not is_at_rest(tab)
  tab.key_down("shift")
  wait(250ms)
  expect is_at_rest(tab) and surveyor(tab).x > 6.0 and surveyor(tab).y == 9.0
}

test "each arrow, and each of WASD, runs her its own way" {
  set_time_limit(3m)
  keys = each(["right", "down", "left", "up"], ["d", "s", "a", "w"])
  tab = start()
  for i, way in [Vector { x: 1.0 }, Vector { y: 1.0 }, Vector { x: -1.0 }, Vector { y: -1.0 }] {
    before = surveyor(tab)
    tab.key_down(keys[i])
    wait(500ms)
    tab.key_up(keys[i])
    wait(1500ms)
    expect (surveyor(tab) - before).direction().distance_to(way) < 0.001
  }
}

test "an interrupted touch stops steering her" {
  tab = start()
  tab.finger_down(map(), 25.0, 9.0)
  wait(300ms)
  tab.cancel_touch()
  wait(1500ms)
  expect is_at_rest(tab) and surveyor(tab).x < 8.0
}

test "a finger goes on steering after another has brushed the map" {
  tab = start()
  tab.finger_down(map(), 5.0, 12.0)
  tab.finger_down(map(), 20.0, 12.0, finger: 2)
  tab.finger_up(finger: 2)
  tab.finger_move(map(), 10.0, 10.0)
  wait(5s)
  expect surveyor(tab).distance_to(Vector { x: 10.0, y: 10.0 }) < 0.05
}

test "she follows the latest finger that's still down, in whatever order they lift" {
  set_time_limit(3m)
  lifts = each([1, 2, 3], [3, 2, 1], [2, 3, 1], [3, 1, 2])
  tab = start()
  var down: List<Int> = [1, 2, 3]
  for finger in down {
    tab.finger_down(map(), 5.0 * F64(finger), 16.0, finger: finger)
  }

  for i, lifted in lifts {
    // The oldest moves last, which mustn't make it the one that she follows.
    y = 13.0 - F64(i)
    for finger in reverse down { tab.finger_move(map(), 5.0 * F64(finger), y, finger: finger) }
    wait(4s)
    expect surveyor(tab).distance_to(Vector { x: 5.0 * F64(down[down.size - 1]), y }) < 0.1
    tab.finger_up(finger: lifted)
    down.retain(finger => finger != lifted)
  }

  stopped = surveyor(tab)
  wait(1s)
  expect surveyor(tab).distance_to(stopped) < 0.1
}

test "a finger stops steering when it lifts off the map, even if its stake has gone" {
  set_time_limit(3m)
  tab = start()
  run_to(tab, 9.0, 8.0)
  tab.click("Drop stake")
  tab.finger_down(map(), 20.0, 12.0)
  tab.finger_down(map(), 9.0, 7.5, finger: 2)
  tab.press("z")
  tab.finger_move(map(), 9.0, 20.5, finger: 2)
  tab.finger_up(finger: 2)
  wait(5s)
  expect surveyor(tab).distance_to(Vector { x: 20.0, y: 12.0 }) < 0.05
}

test "a press on the mud, or a key, calls her back from running to a stone" {
  set_time_limit(3m)
  tab = start()
  tab.click(css(post_selector(sun_stone)))
  wait(500ms)
  expect not is_at_rest(tab)
  if each(true, false) {
    run_to(tab, 3.0, 15.0)
  } else {
    tab.key_down("left")
    wait(4s)
  }

  expect surveyor(tab).x < 4.0 and tab.count(css(".rope")) == 0
}

test "a boundary is drawn only where both its ends are known" {
  ends = corners_in(drawn(start(), ".boundaries", "d"))
  stones = abu_landmarks()
  expect ends.size == 6
  expect ends.filter_map(end => stones.find_where(stone => stone.distance_to(end) < 0.01))
    == [eye_stone, ankh_stone, ankh_stone, sun_stone, sun_stone, water_stone]
}

test "Waset has two pools, and a hippo that sets off when she does" {
  tab = start()
  expect tab.count(css(".pool, .hippo")) == 0
  tab.click("Survey Waset")
  wait(1s)
  expect tab.count(css(".pool")) == 2 and position_of(tab, ".hippo") == Vector { x: 23.4, y: 9.0 }
  tab.key_down("up")
  wait(5s)
  expect position_of(tab, ".hippo").distance_to(Vector { x: 21.87, y: 13.87 }) < 0.15
}

test "the hippo walks on once every corner is staked" {
  tab = start()
  tab.click("Survey Waset")
  for _ in 0..5 { stake_on_the_run(tab) }
  expect tab.is_visible("Every corner is staked")
  before = position_of(tab, ".hippo")
  wait(2s)
  expect position_of(tab, ".hippo").distance_to(before) > 1.0
}
