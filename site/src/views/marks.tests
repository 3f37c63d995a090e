import test_tabs { css, wait }
import ../helpers { eye_stone }
import ../playing { hook, in_abu, run_to, start }
import ../reading { drawn_hands, expect_ring, expect_rope, map, surveyor }

with test_tabs

test "the rope runs from its stone to her hands, and the dotted ring is where it stops her" {
  set_time_limit(3m)
  tab = start()
  stone = in_abu(eye_stone)
  hook(tab, eye_stone)
  run_to(tab, stone.x + 4.4, stone.y + 3.3)
  _ = expect_rope(tab, stone, 6)
  expect tab.count(css(".reach")) == 0

  // It sags while it has a knot or two to spare, and is straight once she leans on it.
  tab.click("Lock at knot 7")
  expect expect_rope(tab, stone, 7) > 0.5
  expect_ring(tab, stone, 7)
  run_to(tab, stone.x + 8.0, stone.y + 6.0)
  expect expect_rope(tab, stone, 7).abs() < 0.01
  expect_ring(tab, stone, 7)
  expect surveyor(tab).distance_to(stone).is_near(7.0, 0.002)

  tab.click("Let go")
  expect tab.count(css(".rope, .twist, .rope-shadow, .rope-knot, .reach")) == 0
}

test "a rope on a stake starts where she put it, and goes when it's pulled up" {
  set_time_limit(3m)
  tab = start()
  run_to(tab, 15.0, 8.0)
  stake = surveyor(tab)
  tab.click("Drop stake")
  tab.click("Hook")
  tab.click("Lock at knot 3")
  run_to(tab, 11.0, 5.0)
  expect expect_rope(tab, stake, 3).abs() < 0.01
  expect_ring(tab, stake, 3)

  tab.press("z")
  expect tab.count(css(".rope, .reach")) == 0
}

test "on a phone, where she's drawn larger, the rope still ends in her hands" {
  set_time_limit(3m)
  tab = start()
  tab.resize(390, 800)
  hook(tab, eye_stone)
  run_to(tab, in_abu(eye_stone).x + 4.4, in_abu(eye_stone).y + 3.3)
  _ = expect_rope(tab, in_abu(eye_stone), 6)
  expect drawn_hands(tab).distance_to(surveyor(tab)).is_near(0.9 * 1.5, 0.005)
}

test "at any size, wherever she is, she holds the rope and its count is on the map" {
  set_time_limit(4m)
  tab = start()
  hook(tab, eye_stone)
  tab.click("Lock at knot 9")
  for y in [0.0, 2.6, 3.0, 9.0] {
    run_to(tab, 12.0, y)

    // The map is just under 560 pixels wide in the second, and just over in the third.
    for width in [360, 575, 578, 1280] {
      tab.resize(width, 800)
      wait(200ms)
      _ = expect_rope(tab, in_abu(eye_stone), 9)
      expect tab.bounding_box(css(".count")).y >= tab.bounding_box(map()).y
    }
  }
}
