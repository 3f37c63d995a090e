// The master on the first screen.
import test_tabs { becomes_true, css, open_blank_tab, open_tab, wait }
import ./playing { set_off }
import ./reading { is_at_rest, map, stakes_in_abu, surveyor }

with test_tabs

test "the master demonstrates until the player takes over, on fresh mud" {
  set_time_limit(3m)
  tab = open_tab("/")
  tab.set_frame_rate(20)
  expect becomes_true(60s, () => stakes_in_abu(tab) == 2)
  expect tab.count(css(".true-field")) == 2 and tab.name_of(css("#best-abu")) == "0 of 3 scarabs"
  expect becomes_true(30s, () => stakes_in_abu(tab) == 1)
  tab.press("z")
  expect stakes_in_abu(tab) == 1 and tab.count(css(".furrow")) > 0
  tab.press("enter")
  expect tab.is_visible("Corner 1 of 2") and tab.count(css(".furrow")) == 0 and is_at_rest(tab)
  expect tab.is_focused(map())
}

test "a press on the demonstration starts the game, and does nothing else" {
  tab = open_tab("/")
  tab.set_frame_rate(10)
  (stage, button) = (tab.bounding_box(css("main")), tab.bounding_box(css(".drop")))
  tab.finger_down(css("main"), button.x - stage.x + 20.0, button.y - stage.y + 20.0)
  tab.finger_up()
  expect tab.is_visible("Corner 1 of 2")
}

test "with reduced motion the master keeps still, and the player's surveyor doesn't" {
  tab = open_blank_tab()
  tab.set_reduced_motion(true)
  tab.visit("/")
  tab.set_frame_rate(10)
  master = surveyor(tab)
  wait(3s)
  expect surveyor(tab) == master
  tab.click("Take the rope")
  set_off(tab)
  expect surveyor(tab).x > 2.0 and surveyor(tab).y == 9.0
}
