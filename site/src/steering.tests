import test_tabs { wait }
import ./playing { open, start }
import ./reading { is_at_rest, stakes_in_abu, surveyor }

with test_tabs

test "a key that's held as the window loses the focus stops steering her" {
  tab = open("/?flood=abu-3")
  tab.key_down("right")
  wait(500ms)
  tab.hide()  // This takes the focus, and the key never lifts.
  tab.show()
  wait(2s)
  expect is_at_rest(tab) and 2.0 < surveyor(tab).x < 10.0
}

test "Z and X are left to the browser while Ctrl, Alt or Meta is held" {
  held = each("ctrl", "alt", "meta")
  tab = start()
  tab.click("Drop stake")
  for (key, stakes) in [("{held}+z", 1), ("z", 0), ("{held}+x", 0), ("x", 1)] {
    tab.press(key)
    expect stakes_in_abu(tab) == stakes
  }
}
