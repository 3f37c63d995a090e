import test_tabs { css, wait }
import ./playing { open, start }
import ./reading { is_at_rest, surveyor }

with test_tabs

test "a key that's held as the window loses the focus stops steering her" {
  tab = open("/?flood=abu-3")
  tab.key_down("right")
  wait(500ms)
  tab.hide()  // This takes the focus, and the key never lifts.
  tab.show()
  wait(2s)
  expect is_at_rest(tab) and 2.0 < surveyor(tab).x < 10.0
}

test "Z and X are left to the browser while Ctrl, Alt or Meta is held" {
  held = each("ctrl", "alt", "meta")
  tab = start()
  tab.click("Drop stake")
  for (key, posts) in [("{held}+z", 5), ("z", 4), ("{held}+x", 4), ("x", 5)] {
    tab.press(key)
    expect tab.count(css(".post")) == posts
  }
}
