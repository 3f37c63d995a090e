import test_tabs { css, open_blank_tab }

test "a small phone opens with the title and the start button both in view" with test_tabs {
  tab = open_blank_tab()
  tab.resize(360, 640)
  tab.visit("/")
  button = tab.bounding_box("Take the rope")
  expect tab.bounding_box(css("h1")).y >= 0.0 and button.y + button.height <= 640.0
}
