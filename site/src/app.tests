import test_tabs { css }
import ./playing { open_in_window, start }
import ./reading { map }

with test_tabs

test "the map and its controls fit in the window together" {
  (width, height) = each((360, 640), (1024, 600), (1920, 950))
  tab = start()
  tab.resize(width, height)
  (top, dock) = (tab.bounding_box(css("header")).y, tab.bounding_box(css(".dock")))
  expect not tab.overflows_horizontally(css("html")) and dock.y + dock.height - top <= F64(height)
}

test "in a window of any shape, the map and its controls fit, and nothing spills sideways" {
  set_time_limit(3m)
  tab = start()

  // These include each size at which the layout changes.
  for width in [320, 480, 559, 560, 700, 701, 844, 1366] {
    for height in [320, 375, 520, 590, 591, 700, 1024] {
      tab.resize(width, height)
      (frame, dock) = (tab.bounding_box(map()), tab.bounding_box(css(".dock")))
      expect dock.y + dock.height - frame.y <= F64(height)
      expect frame.width >= 280.0 and not tab.overflows_horizontally(css("html, header, .dock"))
    }
  }
}

test "a phone on its side shows the whole map and its controls at once" {
  (width, height) = each((667, 375), (844, 340))
  tab = open_in_window("/", width, height)
  tab.click("Take the rope")
  dock = tab.bounding_box(css(".dock"))
  expect tab.bounding_box(map()).y >= 0.0 and dock.y + dock.height <= F64(height)
}

test "nothing that's pressed at random breaks the page" {
  set_time_limit(3m)
  start().run_random_steps(40)
}
