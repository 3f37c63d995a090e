import test_tabs { wait }
import ../playing { is_at_rest, map, run_to, start, surveyor }
import ../vector { Vector }

with test_tabs

test "she runs to where the pointer is held, and ignores one that only hovers" {
  set_time_limit(3m)
  tab = start()
  run_to(tab, 9.0, 8.0)
  tab.point_at(map(), 20.0, 2.0)
  wait(1s)
  expect surveyor(tab).distance_to(Vector { x: 9.0, y: 8.0 }) < 0.05
}

test "she skids on after a key is let go, until she digs her heels in" {
  tab = start()
  key = each("right", "d")
  tab.key_down(key)
  wait(1s)
  tab.key_up(key)
  expect not is_at_rest(tab)
  tab.key_down("shift")
  wait(250ms)
  expect is_at_rest(tab) and surveyor(tab).x > 6.0 and surveyor(tab).y == 9.0
}

test "an interrupted touch stops steering her" {
  tab = start()
  tab.finger_down(map(), 25.0, 9.0)
  wait(300ms)
  tab.cancel_touch()
  wait(1500ms)
  expect is_at_rest(tab) and surveyor(tab).x < 8.0
}
