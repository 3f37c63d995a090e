import test_tabs { css }
import ../playing { abu, drawn, hook, position_of, run_to, start }

test "two arcs cross on the lost corner, and a close-up shows her feet there" with test_tabs {
  set_time_limit(3m)
  tab = start()
  corner = abu()[4]
  for (post, knots) in [(3, 11), (2, 12)] {
    hook(tab, post)
    tab.click("Lock at knot {knots}")
    run_to(tab, 12.0, 17.5)
    run_to(tab, 0.0, 13.0)
  }

  expect position_of(tab, ".crossing").distance_to(corner) < 0.01
  expect tab.has_text(css(".advice"), "The arcs meet!") and tab.count(css(".closeup")) == 0
  run_to(tab, corner.x, corner.y)
  expect drawn(tab, ".closeup .feet", "cx").to_float() is some(x) and x.is_near(corner.x, 0.05)
  tab.press("enter")
  expect tab.count(css(".closeup")) == 0 and tab.count(css(".crossing")) == 0
}
