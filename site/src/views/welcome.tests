import test_tabs { css }
import ../playing { open_in_window }

test "a small phone opens with the title and the start button both in view" with test_tabs {
  tab = open_in_window("/", 360, 640)
  button = tab.bounding_box("Take the rope")
  expect tab.bounding_box(css("h1")).y >= 0.0 and button.y + button.height <= 640.0
}
